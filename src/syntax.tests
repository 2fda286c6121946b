pub fn tolerance_of(text: Str) -> Tolerance {
  var input = tokens.scanner(text)
  if input.eat("within") { return parse_within(edit input) }
  if input.eat("to") { parse_rounding(edit input) } else { :exact }
}

fn mistake_in(text: Str) -> Text {
  _ = parse(text) catch e { return "{e.line}:{e.column else 0}: {e.message}" }
  "no mistake"
}

test "givens and parts are read, with their clauses in any order" {
  definitions = parse("""
    # A comment, and then a blank line.

    given h = 12  # metres
    part v = a * b * h
      marks 3
      uses a, b
      to 2 dp
    """)
  expect definitions.map(it => (it.name, it.line)) == [("h", 3), ("v", 4)]
  expect definitions[0].kind is :given
  expect definitions[1].formula.names == ["a", "b", "h"]
  expect definitions[1].kind == :part(Clauses { used: ["a", "b"], tolerance: :places(2), marks: 3 })
}

test "a file from a Windows editor is read" {
  expect parse("\u{feff}part a = 1\r\nexact\r\nmarks 1\r\n") == parse("part a = 1\nexact\nmarks 1")
}

test "a mistake is reported with its line and column" {
  (text, expected) = each(
    ("\nlet x = 1", "2:1: expected given, part, uses, exact, within, to or marks"),
    ("given 2x = 1", "1:7: expected a name"),
    ("given x = 2 pi", "1:13: expected the end of the line"),
    ("marks 2", "1:1: `marks` belongs below a part"),
    ("part a = 1\ngiven x = 1\n  exact", "3:3: `exact` belongs below a part"),
    ("part a = 1\nuses b,", "2:8: expected a name"),
    ("part a = 1\nmarks 1\nmarks 2", "3:1: this part already has its marks"),
    ("part a = 1\nexact\nwithin 1", "3:1: this part already has a tolerance"),
    ("part a = 1\nmarks 1.5", "2:10: expected a whole number of marks, up to 4294967295"),
    ("part a = 1\nmarks -1", "2:7: expected a number"),
  )
  expect mistake_in(text) == expected
}

test "a tolerance that makes no sense is refused" {
  expect tolerance_of(
    each("within -1", "within", "to 0 sf", "to 1.5 dp", "to 101 dp", "to 2")
  ) fails scan.ParseError { .. }
}
