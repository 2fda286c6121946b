// The worksheet: CSV with a row for each part that an examiner may decide.
import ./answers { Candidate }
import ./csv_file { Reader }
import ./marking { Verdict }
import ./refusal { Refusal }
import ./report
import ./scheme { Scheme }

pub const headings: List<Text> = ["name", "line", "part", "reason", "out of", "marks"]

pub data Row { name: Text, line: Text, part: Text, reason: Text, out_of: Text, marks: Text }

pub fn Row.text(self) -> Text {
  csv_file.row_text([@name, @line, @part, @reason, @out_of, @marks])
}

// One candidate's rows, in the scheme's order.
pub fn rows(
  scheme: Scheme,
  candidate: Candidate,
  verdicts: [Verdict],
  with_wrong: Bool,
) -> List<Row> {
  var listed = List<Row>()
  for at, verdict in verdicts {
    if verdict is :flagged(_) | :decided(_, _) or (with_wrong and verdict.is_marked_wrong()) {
      listed.push(row_for(scheme, candidate, at, verdict))
    }
  }

  listed
}

pub fn row_for(scheme: Scheme, candidate: Candidate, position: Size, verdict: Verdict) -> Row {
  part = scheme.parts[position]
  Row {
    name: name_of(candidate),
    line: "{candidate.line}",
    part: part.name,
    reason: reason(scheme, candidate, position, verdict),
    out_of: "{part.marks}",
    marks: if verdict is :decided(marks, _) { "{marks}" } else { "" },
  }
}

// The apostrophe stops a spreadsheet from running the name as a formula.
pub fn name_of(candidate: Candidate) -> Text {
  claim result.get(0) is not some('=' | '+' | '-' | '@')

  name = report.shown_name(candidate)
  if name.get(0) is some('=' | '+' | '-' | '@') { "'{name}" } else { name }
}

fn reason(scheme: Scheme, candidate: Candidate, position: Size, verdict: Verdict) -> Text {
  cell = candidate.cells[position]
  why = report.reason(scheme, candidate, position, verdict)
  report.shown_cell(if cell.is_empty() { why } else { "wrote {cell}: {why}" })
}

// A row that has marks, and its line in the worksheet.
pub data Entry { line: Int, row: Row }

// If there's a fault, `entries` has those above it, since one of them may be the first bad row.
pub data Filled { entries: List<Entry>, fault: Refusal? = none }

pub fn read(text: Str) -> Filled {
  var entries = List<Entry>()
  read_entries(text, edit entries) catch fault { return Filled { entries, fault } }

  Filled { entries }
}

// Unlike in the answers, the headings can't hold a line break, even an empty row is refused for too
// many cells, and no comma is a sign of a ditto mark.
fn read_entries(text: Str, edit entries: List<Entry>) {
  file = csv_file.repair(text)
  var reader = file.reader()
  if not reader.next() or reader.cells() != headings {
    fail reader.refusal("expected the headings {headings.join(",")}")
  }

  refuse_line_break(reader)
  while reader.next() {
    refuse_line_break(reader)
    row = row_of(reader.cells_under(headings.size))
    if not row.marks.is_empty() { entries.push(Entry { line: reader.line(), row }) }
  }
}

fn refuse_line_break(reader: Reader) {
  if reader.has_line_break() { fail reader.refusal(csv_file.line_break) }
}

fn row_of(cells: [Text]) -> Row {
  Row {
    name: cells[0],
    line: cells[1],
    part: cells[2],
    reason: cells[3],
    out_of: cells[4],
    marks: cells[5],
  }
}
