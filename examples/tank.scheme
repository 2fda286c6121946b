# A cylindrical tank is 31.4 m around and 12 m tall, and holds 750 tonnes of oil.
given circumference = 31.4
given height = 12
given mass = 750e3

part radius = circumference / (2 * pi)
  within 0.05
  marks 2

part area = pi * radius^2
  uses radius
  to 3 sf
  marks 2

part volume = area * height
  uses area
  to 3 sf
  marks 1

part density = mass / volume
  uses volume
  within 1%
  marks 3
