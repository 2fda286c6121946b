import ./helpers { exactly, written }
import ./syntax { tolerance_of }

fn accepted(tolerance: Str, target: Number, answers: Str) -> Text {
  rule = tolerance_of(tolerance)
  answers.words().filter(answer => rule.accepts(written(answer), target)).join(" ")
}

test "a distance includes both of its ends" {
  expect accepted("within 0.1", exactly("2.5"), "2.3999 2.4 2.6 2.6001 -2.5") == "2.4 2.6"
  expect accepted("within 2%", exactly("-50"), "-51.001 -51 -49 -48.999 50") == "-51 -49"
  expect accepted("within 2%", exactly("0"), "0 1e-30") == "0"
}

test "a distance matches whole-number arithmetic" (target: i16, offset: i8, allowed: u8) {
  answer = written("{Int(target) + offset}e-2")
  expect tolerance_of("within {allowed}e-2").accepts(answer, exactly("{target}e-2"))
    == (Int(offset).abs() <= allowed)
}

test "an answer has to round to the same value" {
  expect accepted("to 2 dp", exactly("2.675"), "2.67 2.675 2.68 2.684 2.685 2.7")
    == "2.675 2.68 2.684"
  expect accepted("to 3 sf", exactly("78539.8"), "78000 78500 78540 78600") == "78500 78540"
  expect accepted("to 3 sf", exactly("9.996"), "9.99 10 10.04 10.1") == "10 10.04"
}

test "giving more digits than were asked for is never punished" (
  digits: i32,
  asked: u8,
  extra: u8,
) {
  value = written("{digits}e-6")
  (n, more) = (Int(asked % 5) + 1, Int(extra % 5))
  expect Tolerance.places(n).accepts(value.to_places(n + more), number.exact(value))
  expect Tolerance.figures(n).accepts(value.to_figures(n + more), number.exact(value))
}

test "exact means exact, as far as the value is known" {
  expect accepted("exact", exactly("1/3"), "0.333333333333333333 2/6") == "2/6"
  expect accepted("exact", number.approximate(written("0.49999999999999994")), "0.5 0.5000000001")
    == "0.5"
  expect accepted("to 0 dp", number.approximate(written("0.49999999999999994")), "0 1") == "0"
  expect accepted("to 0 dp", number.approximate(written("0.49999999999999999994")), "0 1") == "1"
}

test "a tolerance that's finer than an approximate value's figures accepts the right answer" {
  target = number.approximate(written("31415926535.89793"))
  expect accepted("to 6 dp", target, "31415926535.897932 31415926536") == "31415926535.897932"
}

test "a tolerance is described as it's written" {
  text = each("exact", "within 0.05", "within 2.5%", "to 0 dp", "to 3 sf")
  expect tolerance_of(text).description() == text
}

type Hundredths = Int where -130 <= it <= 130
type Reach = Int where 0 <= it <= 40

test "an answer is near just when it matches some value in the range" (
  answer: Hundredths,
  center: Hundredths,
  spread: Reach,
) {
  given = written("{answer}e-2")
  values = List.filled_by(4 * spread + 1, at => exactly("{10 * (center - spread) + 5 * at}e-3"))
  for text in ["exact", "within 0.1", "within 10%", "within 300%", "to 1 dp", "to 1 sf"] {
    rule = tolerance_of(text)
    expect rule.accepts_near(given, exactly("{center}e-2"), exactly("{spread}e-2"))
      == values.any(value => rule.accepts(given, value))
  }
}

test "a share of over 100% can match only the far end of a range" {
  expect tolerance_of("within 300%").accepts_near(written("1"), exactly("-0.3"), exactly("0.2"))
}

test "the end of an approximate range isn't lost to the computer's rounding" {
  center = number.approximate(written("0.29999999999999993"))
  expect tolerance_of("exact").accepts_near(written("0.4"), center, exactly("0.1"))
  expect not tolerance_of("exact").accepts_near(written("0.4000000001"), center, exactly("0.1"))
}

type Digits = Int where 1 <= it <= 99_999_999_999
type Depth = Int where 1 <= it <= 16

// A value that's just under or over a half is the one that a second rounding moves. This one is out
// by 1 in its figure `depth`, so it's never nearer than 1 part in 1e16 unless it's on the half.
test "a value near a half rounds the same way, whether it's exact or approximate" (
  digits: Digits,
  places: Places,
  depth: Depth,
) {
  half = written("{each("", "-")}{digits}.5e-{places}")
  figures = Figures("{digits}".size)
  value = half.plus(written("{each(-1, 0, 1)}e{figures - places - depth}"))
  computed = number.approximate(value.plus(value.times(written("{each(-1, 1)}e-19"))))
  unit = ratio.power_of_ten(-places)
  nearest = value.to_places(places)
  for rule in [Tolerance.places(places), Tolerance.figures(figures)] {
    for answer in [nearest.minus(unit), nearest, nearest.plus(unit)] {
      expect rule.accepts(answer, computed) == rule.accepts(answer, number.exact(value))
    }
  }
}

type Top = i16 where it != 0
type Bottom = Int where 1 <= it <= 999
type Allowance = Int where 1 <= it <= 400

test "an edge is in the same place, whether the value is exact or approximate" (
  top: Top,
  bottom: Bottom,
  size: Allowance,
  depth: Depth,
) {
  center = written("{top}/{bottom}")
  (rule, reach) = each(
    (Tolerance.within(written("{size}e-2")), written("{size}e-2")),
    (Tolerance.percent(ratio.whole(size)), center.times(written("{size}e-2"))),
  )
  value = center.plus(center.times(written("{each(-1, 0, 1)}e-{depth}")))
  computed = number.approximate(value.plus(value.times(written("{each(-1, 1)}e-19"))))
  for answer in [center.minus(reach), center.plus(reach)] {
    expect rule.accepts(answer, computed) == rule.accepts(answer, number.exact(value))
  }
}

test "a close answer can be on the edge of an approximate range's end" {
  center = number.approximate(written("23/3"))
  expect tolerance_of("within 1%").accepts_near(written("6.6"), center, exactly("1"))
  expect not tolerance_of("within 1%")
    .accepts_near(written("6.599999999999999"), center, exactly("1"))
}
