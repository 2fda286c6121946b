import ./helpers { exactly, written }

type Finite = F64 where it.is_finite()

test "decimal arithmetic is exact" {
  expect exactly("0.1").plus(exactly("0.2")).minus(exactly("0.3")) == exactly("0")
  expect exactly("1").divided_by(exactly("3")).times(exactly("3")) == exactly("1")
  expect exactly("1.1").power(exactly("2")) == exactly("1.21")
  expect exactly("-2").power(exactly("-3")) == exactly("-1/8")
}

test "a root's rounding error doesn't show" {
  two = exactly("2").power(exactly("0.5")).power(exactly("2"))
  expect two.value != written("2")
  expect two.exact_or_13_figures() == written("2")
  expect two.agrees_with(written("2")) and not two.agrees_with(written("2.00000000001"))
  expect exactly("1").divided_by(two.minus(exactly("2"))) fails :division_by_zero
}

test "a value agrees with its own first 13 figures" (x: Finite) {
  value = approximate(written("{x}"))
  expect value.agrees_with(value.exact_or_13_figures())
}

test "impossible arithmetic says why" {
  expect exactly("1").divided_by(exactly("0")) fails :division_by_zero
  expect exactly("0").power(exactly("-1")) fails :division_by_zero
  expect exactly("0").power(exactly("0")) fails :zero_to_the_zero
  expect exactly("-8").power(exactly("1/3")) fails :negative_base
  expect exactly("9").power(exactly(each("1e9", "1e400"))) fails :out_of_range
  expect exactly("1e1000").plus(exactly("1e1000")) fails :out_of_range
}

test "a long exponent keeps its sign" {
  expect exactly("-1").power(exactly("100000000000000000001")).exact_or_13_figures()
    == written("-1")
  expect exactly("-1").power(exactly("100000000000000000000")).exact_or_13_figures() == written("1")
}

test "a fraction that keeps growing is rounded, and stays accurate" {
  var value = exactly("1.000000000001")
  for _ in 0..40 { value = value.times(value) }
  expect not value.is_exact
  expect value.exact_or_13_figures() == written("3.002699230902")
}

test "a result that's too small to keep is zero" {
  expect exactly("9").power(exactly("-1e9")).exact_or_13_figures() == written("0")
}
