Ann: 8 of 8
  radius   5.0   2/2  correct  matches 4.99747 (within 0.05)
  area     78.5  2/2  correct  matches 78.4602 (to 3 sf)
  volume   942   1/1  correct  matches 941.522 (to 3 sf)
  density  796   3/3  correct  matches 796.582 (within 1%)

Ben: 6 of 8
  radius   4     0/2  wrong           expected 4.99747 (within 0.05)
  area     50.3  2/2  follow-through  matches 50.2655 from their radius = 4 (to 3 sf)
  volume   603   1/1  follow-through  matches 603.186 from their area = 50.3, before rounding (to 3 sf)
  density  1244  3/3  follow-through  matches 1243.78 from their volume = 603 (within 1%)

Cho: 1 of 8, with 4 marks flagged for review
  radius         ?/2  FLAGGED         left blank; the true value is 4.99747
  area     80    ?/2  FLAGGED         needs radius, which is blank; the true value is 78.4602
  volume   960   1/1  follow-through  matches 960 from their area = 80 (to 3 sf)
  density  78.1  0/3  wrong           expected 796.582, or 781.25 from their volume = 960 (within 1%)

Dee: 4 of 8, with 3 marks flagged for review
  radius   5     2/2  correct  matches 4.99747 (within 0.05)
  area     78.5  2/2  correct  matches 78.4602 (to 3 sf)
  volume   0     0/1  wrong    expected 941.522, or 942 from their area = 78.5 (to 3 sf)
  density  750   ?/3  FLAGGED  can't be worked out from their volume = 0, as it divides by zero; the true value is 796.582

4 candidates marked, 2 to review
