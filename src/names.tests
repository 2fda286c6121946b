fn refusal_of(lines: [Str]) -> Text {
  check(syntax.parse(lines.join("\n"))) catch e { return "{e.line}: {e.message}" }
  "accepted"
}

test "names that are defined above are accepted" {
  expect refusal_of(["given r = 2", "part a = pi * r^2", "part e = a * r"]) == "accepted"
  expect refusal_of(["given pi = 3.14", "part a = pi"]) == "accepted"
}

test "an unknown name is refused" {
  expect refusal_of(["given r = 2", "part a = R^2"]) == "2: a mentions R, which isn't defined"
}

test "a name can't be defined twice" {
  expect refusal_of(["given a = 2", "", "part a = 3"]) == "3: a is already defined on line 1"
}

test "a circle is refused, and spelled out" {
  expect refusal_of(["part a = a + 1"]) == "1: circular dependency: a -> a"
  expect refusal_of(["given pi = pi"]) == "1: circular dependency: pi -> pi"
  expect refusal_of(["given x = 1", "part a = c + x", "given b = a", "part c = b"])
    == "2: circular dependency: a -> c -> b -> a"
}

test "a name that's only defined later is refused" {
  expect refusal_of(["part a = b", "part b = 1"])
    == "1: a mentions b, which isn't defined until line 2"
  expect refusal_of(["part a = pi", "given pi = 3"]).starts_with("1: a mentions pi")
}
