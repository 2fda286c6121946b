import ./answers { Candidate }
import ./helpers { Ending }
import ./refusal { Refusal }
import ./scheme
import ./worksheet { Entry, Filled }

table EmptyCell | text: Str {
  nothing       | ""
  spaces        | " \t"
  wide_space    | "\u{a0}"
  quotes        | "\"\""
  quoted_space  | " \" \" "
  quoted_break  | "\"\n\""
}

data EmptyRow { cells: EmptyCells, ending: Ending }
type EmptyCells = List<EmptyCell> where 1 <= it.size <= 8
type EmptyRows = List<EmptyRow> where it.size <= 4

// The rows as text, and how many lines they take.
fn typed(rows: [EmptyRow], ending: Ending?) -> (Text, Int) {
  var text = "", lines = 0
  for row in rows {
    // Two endings that meet would read as one.
    cells = row.cells.map(cell => cell.text).join(",")
    if cells.is_empty() and ending is none { text += " " }

    text += "{cells}{(ending else row.ending).text}"
    lines += 1 + row.cells.count(cell => cell is :quoted_break)
  }

  (text, lines)
}

type Outcome = accepted(List<Candidate>) | refused(Refusal)

// What's read from a file of answers, if it's moved down by this many lines.
fn answers_in(text: Str, shift: Int) -> Outcome {
  question = scheme.read("part a = 1\nexact\nmarks 1") catch _ { panic("the scheme is good") }
  class = answers.read(text, question) catch e {
    return :refused(Refusal { ..e, line: e.line + shift })
  }

  :accepted(class.map(each => Candidate { ..each, line: each.line + shift }))
}

fn decisions_in(text: Str, shift: Int) -> Filled {
  filled = worksheet.read(text)
  Filled {
    entries: filled.entries.map(entry => Entry { ..entry, line: entry.line + shift }),
    fault: filled.fault.map(fault => Refusal { ..fault, line: fault.line + shift }),
  }
}

test "empty rows above the headings change nothing but line numbers" (
  rows: EmptyRows,
  ending: Ending,
  is_mixed: Bool,
  has_mark: Bool,
) {
  (top, lines) = typed(rows, if is_mixed { none } else { ending })
  mark = if has_mark { "\u{feff}" } else { "" }
  headings = each(
    "name,a",
    ",a",
    "\"\nname\",a",
    "name,b",
    "\",\"",
    "\"name,a",
    worksheet.headings.join(","),
  )
  row = each("Ann,1", "Ann,1\rBen,2", "Ann,2,a,why,1,1", "\"Ann")
  file = [headings, ",", row, ""].join(ending.text)
  expect answers_in(mark + top + file, 0) == answers_in(file, lines)
  expect decisions_in(mark + top + file, 0) == decisions_in(file, lines)
}

test "a file of just empty rows is refused like an empty one" (rows: EmptyRows) {
  text = typed(rows, none).0 + each("", ",,")
  expect answers_in(text, 0) == answers_in("", 0)
  expect decisions_in(text, 0) == decisions_in("", 0)
}
