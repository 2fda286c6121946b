// The worksheet: CSV with a row for each part that an examiner may decide.
import ./answers { Candidate }
import ./marking { Verdict }
import ./report
import ./scheme { Scheme }
import ./sheet

pub const headings: List<Text> = ["name", "line", "part", "reason", "out of", "marks"]

pub data Row { name: Text, line: Text, part: Text, reason: Text, out_of: Text, marks: Text }

pub fn Row.text(self) -> Text { sheet.line([@name, @line, @part, @reason, @out_of, @marks]) }

// One candidate's rows, in the scheme's order.
pub fn rows(
  scheme: Scheme,
  candidate: Candidate,
  verdicts: [Verdict],
  with_wrong: Bool,
) -> List<Row> {
  var listed = List<Row>()
  for at, verdict in verdicts {
    if verdict is :flagged(_) | :decided(_, _) or (with_wrong and verdict is :wrong(_)) {
      listed.push(row_for(scheme, candidate, at, verdict))
    }
  }

  listed
}

pub fn row_for(scheme: Scheme, candidate: Candidate, position: Size, verdict: Verdict) -> Row {
  part = scheme.parts[position]
  Row {
    name: name_of(candidate),
    line: "{candidate.line}",
    part: part.name,
    reason: reason(scheme, candidate, position, verdict),
    out_of: "{part.marks}",
    marks: if verdict is :decided(marks, _) { "{marks}" } else { "" },
  }
}

// The apostrophe stops a spreadsheet from running the name as a formula.
pub fn name_of(candidate: Candidate) -> Text {
  name = report.shown_name(candidate)
  if name.get(0) is some('=' | '+' | '-' | '@') { "'{name}" } else { name }
}

fn reason(scheme: Scheme, candidate: Candidate, position: Size, verdict: Verdict) -> Text {
  cell = candidate.cells[position]
  why = report.reason(scheme, candidate, position, verdict)
  report.shown_cell(if cell.is_empty() { why } else { "wrote {cell}: {why}" })
}
