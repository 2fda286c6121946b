import ./helpers { fraction_of, written }

type Denominator = i16 where it != 0

test "a number can be written in several ways" {
  expect written(each("0.5", ".5", "+0.50", "5e-1", "0.05E+1", "1/2", "-2 / -4")).text() == "0.5"
  expect written(each("0", "-0", "0.", "0e9")) == whole(0)
}

test "anything else isn't a number" {
  expect read(each("", ".", "-", "e5", "1e", "1.2.3", "1,000", "1 2", "12 cm", "--1", "-+1"))
    is none
  expect read(each("1.-2", "1/0", "1/2/3", "1 1/2", "NaN", "inf", "1e999999999")) is none
}

test "a number is written exactly" {
  text = each("1200", "-12.05", "0.000001", "1e-7", "6.02e23", "100000000000000", "-1/3", "0")
  expect written(text).text() == text
}

test "what's written reads back the same" (top: i32, bottom: Denominator, exponent: i8) {
  value = fraction_of(top, bottom).times(power_of_ten(exponent))
  expect read(value.text()) == value
}

test "arithmetic matches the school rules" (a: i16, b: Denominator, c: i16, d: Denominator) {
  (x, y) = (fraction_of(a, b), fraction_of(c, d))
  (ad, bc, bd) = (Int(a) * d, Int(b) * c, Int(b) * d)
  expect x.plus(y) == fraction_of(ad + bc, bd)
  expect x.minus(y) == fraction_of(ad - bc, bd)
  expect x.times(y) == fraction_of(Int(a) * c, bd)
  expect x.divided_by(y) == read("{ad}/{bc}")
  expect x.equals(y) == (ad == bc) and (x == y) == (ad == bc)
  expect x.is_at_most(y) == (F64(a) / F64(b) <= F64(c) / F64(d))
}

test "halves round away from zero" {
  expect written("2.675").to_places(2) == written("2.68")
  expect written("-2.675").to_places(2) == written("-2.68")
  expect written("2.67499").to_places(2) == written("2.67")
}

test "significant figures count from the first digit that isn't 0" {
  expect written("1234.5").to_figures(2) == written("1200")
  expect written("-0.0012345").to_figures(4) == written("-0.001235")
  expect written("9.995").to_figures(3) == written("10")
  expect written("1000").to_figures(1) == written("1000")
  expect written("2/3").to_figures(2) == written("0.67")
  expect written("0").to_figures(3) == written("0")
}
