import ./ratio

fn parse_all(text: Str) -> Formula {
  var input = tokens.scanner(text)
  formula = parse(edit input)
  input.expect_end()
  formula
}

fn value_of(text: Str, values: [Int] = []) -> Text {
  parse_all(text)
    .evaluate(values.map(n => number.exact(ratio.whole(n))))
    .exact_or_13_figures()
    .text()
}

fn mistake_in(text: Str) -> Text {
  _ = parse_all(text) catch e { return "{e.column}: {e.message}" }
  "no mistake"
}

test "operators bind as they do in mathematics" {
  expect value_of("1 + 2 * 3") == "7"
  expect value_of("(1 + 2) * 3") == "9"
  expect value_of("10 - 3 - 2") == "5"
  expect value_of("12 / 2 * 3") == "18"
  expect value_of("-3^2") == "-9"
  expect value_of("2^3^2") == "512"
  expect value_of("2^-2 * 3") == "0.75"
  expect value_of("1.5e-3--.5 # a comment") == "0.5015"
}

test "each name is listed once, and takes its own value" {
  expect parse_all("θ * b_2 - θ").names == ["θ", "b_2"]
  expect value_of("θ * b_2 - θ", [3, 5]) == "12"
}

test "a mistake is reported with its column" {
  expect mistake_in("1 +") == "4: expected a number, a name or a bracket"
  expect mistake_in("2 * 1.2.3") == "5: expected a number"
  expect mistake_in("(1 + 2").starts_with("7: expected")
  expect mistake_in("1 + sqr(4)") == "5: there's no function called sqr"
  expect mistake_in("sqrt(4, 2)") == "1: sqrt takes 1 value"
  expect mistake_in("max(4)") == "1: max takes 2 values"
  expect mistake_in("2 x").starts_with("3: ")
}

test "a long formula is worked out, and a bottomless one is refused" {
  expect value_of("0" + " + 1".repeat(50_000)) == "50000"
  expect mistake_in(each("(", "abs(", "-", "2^").repeat(50_000)).ends_with("nested too deeply")
}

test "each function gives its value" {
  (text, expected) = each(
    ("sqrt(2)", "1.414213562373"),
    ("cbrt(-27)", "-3"),
    ("exp(1)", "2.718281828459"),
    ("ln(10)", "2.302585092994"),
    ("ln(1 + 1e-20)", "1e-20"),
    ("log10(0.001)", "-3"),
    ("sin(radians(30))", "0.5"),
    ("cos(radians(120))", "-0.5"),
    ("tan(radians(60))", "1.732050807569"),
    ("degrees(asin(-0.5))", "-30"),
    ("degrees(acos(-0.5))", "120"),
    ("4 * atan(1)", "3.14159265359"),
    ("abs(-1/3)", "1/3"),
    ("floor(-2.5)", "-3"),
    ("ceil(2.1)", "3"),
    ("round(2.5)", "3"),
    ("min(3, 2) + 10 * min(2, 3)", "22"),
    ("max(3, 2) + 10 * max(2, 3)", "33"),
  )
  expect value_of(text) == expected
}

test "rounding error doesn't push a value over an edge" {
  expect value_of(each("sin(radians(180))", "cos(radians(90))", "sqrt(2 - sqrt(2)^2)")) == "0"
  expect value_of(each("acos(sqrt(2)^2 / 2)", "acos(sqrt(3)^2 / 3)", "ln(sqrt(3)^2 / 3)")) == "0"
  expect value_of(each("floor(sqrt(3)^2)", "ceil(sqrt(2)^2) + 1")) == "3"
}

test "a huge power of a base that's near 1 is accurate" {
  expect value_of(each("(1 + 1e-20)^1e20", "(1 + 1e-15)^(1e15 + 0.5)")) == "2.718281828459"
}

test "a negative base can have an exponent that's whole but for rounding error" {
  expect value_of("(-2)^(sqrt(3)^2)") == "-8"
}

test "a result is approximate just if an operand is, even a tidy one" {
  (left, right) = (each(-2, 0, 1, 3), each(-2, 0, 1, 3))
  (has_left_root, has_right_root) = (each(false, true), each(false, true))
  (a, b) = (
    if has_left_root { "a * sqrt(1)" } else { "a" },
    if has_right_root { "b * sqrt(1)" } else { "b" },
  )
  operator = each("+", "-", "*", "/", "^")
  value = parse_all("({a}) {operator} ({b})")
      .evaluate([left, right].map(n => number.exact(ratio.whole(n)))) catch _ {
    expect (operator == "/" and right == 0) or (operator == "^" and left == 0 and right <= 0)
    return
  }

  expect value.is_exact == not (has_left_root or has_right_root)
}

test "functions reach from 1e-308 to 1e308, and a result below that is zero" {
  expect value_of("sqrt(1e308) * sqrt(1e-308)") == "1"
  expect value_of("exp(709) * exp(-709)") == "1"
  expect value_of(each("exp(-709.2)", "exp(-1e300)", "0.5^1e30", "0^0.5", "cbrt(0)")) == "0"
  expect value_of(each("exp(709.2)", "exp(1e300)", "ln(2e308)", "ln(9e-309)")) fails :out_of_range
}

test "a function outside its domain says why" {
  expect value_of("sqrt(-1e-30)") fails :negative_root
  expect value_of(each("ln(0)", "log10(-1)")) fails :bad_logarithm
  expect value_of(each("asin(1.0001)", "acos(-2)")) fails :not_a_sine
  expect value_of("tan(radians(270))") fails :right_angle
  expect value_of(each("exp(1000)", "sin(1e20)", "sqrt(1e400)", "sqrt(1e-400)")) fails :out_of_range
}
