// Reads a scheme's text into definitions. Whether their names make sense is for names.stet, and
// scheme.stet checks the rest.
import scan { Scanner }
import ./formula { Formula }
import ./refusal { Refusal }
import ./tokens
import ./tolerance { Figures, Places, Tolerance, max_digits }

pub type Marks = u32

// What the lines below a part say. A line that's missing leaves its field empty.
pub data Clauses { used: List<Text> = [], tolerance: Tolerance? = none, marks: Marks? = none }

pub type Kind = given | part(Clauses)
pub data Definition { name: Text, line: Int, formula: Formula, kind: Kind }

pub fn Definition.refusal(self, take message: Text) -> Refusal { Refusal { line: @line, message } }

pub fn parse(text: Str) -> List<Definition> {
  var definitions = List<Definition>()
  for index, content in text.trim_prefix("\u{feff}").lines() {
    var input = tokens.scanner(content)
    parse_line(edit input, index + 1, edit definitions) catch e {
      fail Refusal { line: index + 1, column: e.column, message: e.message }
    }
  }

  definitions
}

fn parse_line(edit input: Scanner, line_number: Int, edit definitions: List<Definition>) {
  if input.skip_to_token() is none { return }

  start = input.offset()
  keyword = tokens.eat_name(edit input) else ""
  match keyword {
    "given" => definitions.push(parse_definition(edit input, line_number, :given))
    "part" => definitions.push(parse_definition(edit input, line_number, :part(Clauses {})))
    "uses" | "exact" | "within" | "to" | "marks" => {
      some(Definition { kind: :part(clauses), .. }) =
        edit definitions.last() else fail input.error_at(start, "`{keyword}` belongs below a part")
      clauses.parse(edit input, keyword, start)
    }
    else => fail input.error_at(start, "expected given, part, uses, exact, within, to or marks")
  }

  if input.skip_to_token() is not none { fail input.error("expected the end of the line") }
}

fn parse_definition(edit input: Scanner, line_number: Int, take kind: Kind) -> Definition {
  name = tokens.expect_name(edit input)
  input.expect_token("=")
  Definition { name, line: line_number, formula: formula.parse(edit input), kind }
}

// Reads the rest of a line, whose keyword was at the offset `start`.
fn Clauses.parse(edit self, edit input: Scanner, keyword: Str, start: Size) {
  if keyword == "uses" {
    @used.push(tokens.expect_name(edit input))
    while input.eat_token(",") { @used.push(tokens.expect_name(edit input)) }
  } else if keyword == "marks" {
    if @marks is not none {
      fail input.error_at(start, "this part already has its marks")
    }

    @marks = parse_marks(edit input)
  } else {
    if @tolerance is not none {
      fail input.error_at(start, "this part already has a tolerance")
    }

    @tolerance = match keyword {
      "within" => parse_within(edit input)
      "to" => parse_rounding(edit input)
      else => Tolerance.exact
    }
  }
}

fn parse_marks(edit input: Scanner) -> Marks {
  if tokens.expect_decimal(edit input).to_int() is some(n) and Marks.of(n) is some(marks) {
    return marks
  }

  fail input.error("expected a whole number of marks, up to {Marks.max_value()}")
}

// Reads what follows the word `within`, such as `0.05` or `2%`.
fn parse_within(edit input: Scanner) -> Tolerance {
  amount = tokens.expect_decimal(edit input)
  if input.eat_token("%") { :percent(amount) } else { :within(amount) }
}

// Reads what follows the word `to`, such as `2 dp` or `3 sf`.
fn parse_rounding(edit input: Scanner) -> Tolerance {
  count = tokens.expect_decimal(edit input).to_int()
  unit = tokens.eat_name(edit input)
  if count is some(n) {
    if unit == "dp" and Places.of(n) is some(places) { return :places(places) }
    if unit == "sf" and Figures.of(n) is some(figures) { return :figures(figures) }
  }

  fail input.error("expected 0 to {max_digits} dp, or 1 to {max_digits} sf")
}
