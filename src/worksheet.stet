// The worksheet: CSV with a row for each part that an examiner may decide.
import csv
import ./answers { Candidate }
import ./csv_file
import ./marking { Verdict }
import ./refusal { Refusal }
import ./report
import ./scheme { Scheme }

pub const headings: List<Text> = ["name", "line", "part", "reason", "out of", "marks"]

pub data Row { name: Text, line: Text, part: Text, reason: Text, out_of: Text, marks: Text }

pub fn Row.text(self) -> Text {
  csv_file.row_text([@name, @line, @part, @reason, @out_of, @marks])
}

// One candidate's rows, in the scheme's order.
pub fn rows(
  scheme: Scheme,
  candidate: Candidate,
  verdicts: [Verdict],
  with_wrong: Bool,
) -> List<Row> {
  var listed = List<Row>()
  for at, verdict in verdicts {
    if verdict is :flagged(_) | :decided(_, _) or (with_wrong and verdict.is_marked_wrong()) {
      listed.push(row_for(scheme, candidate, at, verdict))
    }
  }

  listed
}

pub fn row_for(scheme: Scheme, candidate: Candidate, position: Size, verdict: Verdict) -> Row {
  part = scheme.parts[position]
  Row {
    name: name_of(candidate),
    line: "{candidate.line}",
    part: part.name,
    reason: reason(scheme, candidate, position, verdict),
    out_of: "{part.marks}",
    marks: if verdict is :decided(marks, _) { "{marks}" } else { "" },
  }
}

// The apostrophe stops a spreadsheet from running the name as a formula.
pub fn name_of(candidate: Candidate) -> Text {
  claim result.get(0) is not some('=' | '+' | '-' | '@')

  name = report.shown_name(candidate)
  if name.get(0) is some('=' | '+' | '-' | '@') { "'{name}" } else { name }
}

fn reason(scheme: Scheme, candidate: Candidate, position: Size, verdict: Verdict) -> Text {
  cell = candidate.cells[position]
  why = report.reason(scheme, candidate, position, verdict)
  report.shown_cell(if cell.is_empty() { why } else { "wrote {cell}: {why}" })
}

// A row that has marks, and its line in the worksheet.
pub data Entry { line: Int, row: Row }

// If there's a fault, `entries` has those above it, since one of them may be the first bad row.
pub data Filled { entries: List<Entry>, fault: Refusal? = none }

pub fn read(text: Str) -> Filled {
  repaired = csv_file.repair(text)
  var entries = List<Entry>()
  read_entries(repaired.text, repaired.broken_lines, edit entries) catch e {
    fault = match e {
      csv.ParseError(error) => Refusal { line: error.line, message: "{error.kind.message()}" }
      Refusal(problem) => problem
    }

    return Filled { entries, fault }
  }

  Filled { entries }
}

fn read_entries(text: Str, broken_lines: Set<Int>, edit entries: List<Entry>) {
  var reader = csv.reader(text, ',')
  if not reader.next() or csv_file.trimmed(reader.row) != headings {
    fail Refusal { line: reader.line, message: "expected the headings {headings.join(",")}" }
  }

  check_cells(reader.row, reader.line, broken_lines)
  while reader.next() {
    check_cells(reader.row, reader.line, broken_lines)
    row = read_row(reader.row)
    if not row.marks.is_empty() { entries.push(Entry { line: reader.line, row }) }
  }
}

fn check_cells(cells: [Text], line: Int, broken_lines: Set<Int>) {
  if broken_lines.has(line) or cells.any(cell => cell.has('\n') or cell.has('\r')) {
    fail Refusal { line, message: csv_file.line_break }
  }

  if cells.size > headings.size {
    message = "this row has {cells.size} cells, but there are only {headings.size} headings"
    fail Refusal { line, message }
  }
}

fn read_row(written: [Text]) -> Row {
  var cells = csv_file.trimmed(written)
  cells.grow_to(headings.size, "")
  Row {
    name: cells[0],
    line: cells[1],
    part: cells[2],
    reason: cells[3],
    out_of: cells[4],
    marks: cells[5],
  }
}
