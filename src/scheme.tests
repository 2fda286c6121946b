// Reads a scheme whose lines are separated by semicolons.
pub fn scheme_of(lines: Str) -> Scheme { read(lines.replace(";", "\n")) }

fn refusal_of(lines: Str) -> Text {
  _ = scheme_of(lines) catch e { return "{e.line}: {e.message}" }
  "accepted"
}

test "true values follow from the givens" {
  scheme = scheme_of(
    "given d = 10; given r = d / 2; part a = r^2; exact; marks 1;"
      + "given pi = 3.14; part b = pi * a; uses a; exact; marks 2;"
      + "part c = b - a; uses a; uses b; exact; marks 4"
  )
  expect scheme.parts.map(part => part.true_value.settled().text()) == ["25", "78.5", "53.5"]
  expect scheme.parts[2].method.used_parts() == [1, 0]
  expect scheme.total_marks() == 7
}

test "pi is built in" {
  expect scheme_of("part a = pi; exact; marks 1").parts[0].true_value == functions.pi()
}

test "unknown names and circles are refused" {
  expect refusal_of("part a = x; exact; marks 1") == "1: a mentions x, which isn't defined"
  expect refusal_of("part a = b; uses b; exact; marks 1; part b = a; uses a; exact; marks 1")
    == "1: circular dependency: a -> b -> a"
}

test "`uses` has to match the formula" {
  start = "given g = 1; part a = g; exact; marks 1;"
  expect refusal_of(start + "part b = a; exact; marks 1")
    == "5: b mentions the part a, so it needs the line `uses a`"
  used = each("a", "b", "g", "unknown")
  expect refusal_of(start + "part b = g; uses {used}; exact; marks 1")
    == "5: b says that it uses {used}, which isn't a part in its formula"
}

test "a given can't hide a use of a part" {
  expect refusal_of("part a = 1; exact; marks 1; given g = a")
    == "4: g is a given, so it can't depend on the part a"
}

test "a scheme that's incomplete or has no true values is refused" {
  expect refusal_of(each("", "given g = 1")) == "1: the scheme has no parts"
  expect refusal_of("part a = 1; marks 1").starts_with("1: a needs a tolerance")
  expect refusal_of("part a = 1; exact").starts_with("1: a needs its marks")
  expect refusal_of("given g = 0; part a = 1 / g; exact; marks 1")
    == "2: a can't be worked out, as it divides by zero"
}
