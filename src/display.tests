import ./helpers { exactly, written }
import ./syntax { tolerance_of }

fn shown_beside(answer: Str, text: Str, target: Number) -> Text {
  rule = tolerance_of(text)
  alike(rule, target, value => rule.accepts(written(answer), value))
}

test "a target is shown with as many figures as its tolerance needs" {
  expect alone(tolerance_of("within 1%"), exactly("2/3")) == "0.666667"
  expect alone(tolerance_of("within 0.05"), exactly("1234567.891")) == "1234567.891"
  expect alone(tolerance_of("to 2 dp"), exactly("2.34499996")) == "2.34499996"
  expect alone(tolerance_of("exact"), exactly("2/3")) == "2/3"
}

test "the fewest figures are added for an amount, and none if 15 aren't enough" {
  expect alone(tolerance_of("within 0.1"), exactly("1234567.891")) == "1234567.89"
  expect alone(tolerance_of("within 0.099"), exactly("1234567.891")) == "1234567.891"
  expect alone(tolerance_of("within 1e-12"), exactly("2/3")) == "0.66666666666667"
  expect alone(tolerance_of("within 1e-13"), exactly("2/3")) == "0.666666666666667"
  expect alone(tolerance_of("within 1e-14"), exactly("2/3")) == "0.66666666666667"
  expect alone(tolerance_of("within 0"), number.approximate(written("2/3"))) == "0.6666666666667"
}

test "the fewest figures are added for an answer, and none if 15 aren't enough" {
  expect shown_beside("2", "to 0 dp", number.approximate(written("2.49999999999999")))
    == "2.49999999999999"
  expect shown_beside("2", "to 0 dp", number.approximate(written("2.499999999999999"))) == "2.5"

  // The figures that were added for the amount stay.
  expect shown_beside("1999.997/3", "within 0.001", exactly("2000/3")) == "666.66667"
}

test "a value that's shown for an approximate one is matched within 1 part in 1e12" {
  root = number.approximate(written("1.41421356237309504880"))
  expect shown_beside("1.4142135623731", "exact", root) == "1.414213562373"
  expect shown_beside("1.4142135623716", "exact", root) == "1.4142135623731"
}
