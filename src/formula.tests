import ./ratio

fn parse_all(text: Str) -> Formula {
  var input = line.scanner(text)
  formula = parse(edit input)
  input.expect_end()
  formula
}

fn value_of(text: Str, values: [Int] = []) -> Text {
  parse_all(text).evaluate(values.map(n => number.exact(ratio.whole(n)))).settled().text()
}

fn mistake_in(text: Str) -> Text {
  _ = parse_all(text) catch e { return "{e.column}: {e.message}" }
  "no mistake"
}

test "operators bind as they do in mathematics" {
  expect value_of("1 + 2 * 3") == "7"
  expect value_of("(1 + 2) * 3") == "9"
  expect value_of("10 - 3 - 2") == "5"
  expect value_of("12 / 2 * 3") == "18"
  expect value_of("-3^2") == "-9"
  expect value_of("2^3^2") == "512"
  expect value_of("2^-2 * 3") == "0.75"
  expect value_of("1.5e-3--.5 # a comment") == "0.5015"
}

test "each name is listed once, and takes its own value" {
  expect parse_all("θ * b_2 - θ").names == ["θ", "b_2"]
  expect value_of("θ * b_2 - θ", [3, 5]) == "12"
}

test "a mistake is reported with its column" {
  expect mistake_in("1 +") == "4: expected a number, a name or a bracket"
  expect mistake_in("2 * 1.2.3") == "5: expected a number"
  expect mistake_in("(1 + 2").starts_with("7: expected")
  expect mistake_in("2 x").starts_with("3: ")
}

test "a long formula is worked out, and a bottomless one is refused" {
  expect value_of("0" + " + 1".repeat(50_000)) == "50000"
  expect mistake_in(each("(", "-", "2^").repeat(50_000)).ends_with("nested too deeply")
}
