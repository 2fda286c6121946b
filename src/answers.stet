// Reads the file of answers: CSV, with the candidates' names first and then a column for each part.
import csv
import unicode
import ./marking { Answer }
import ./ratio
import ./scheme { Scheme }
import ./refusal { Refusal }

// `cells` has what they wrote for each part, in the scheme's order.
pub data Candidate { name: Text, line: Int, cells: List<Text> }

pub fn Candidate.answers(self) -> List<Answer> { @cells.map(cell => read_answer(cell)) }

fn read_answer(cell: Str) -> Answer {
  if cell.is_empty() { return :blank }

  // Word processors turn a hyphen into a true minus sign.
  :number(ratio.read(cell.replace("\u{2212}", "-")) else return :unreadable)
}

pub fn read(text: Str, scheme: Scheme) -> List<Candidate> {
  // A stray quote, as in 12", only makes that answer unreadable.
  leniency = csv.Leniency { quotes: :allow_bare, trim_around_quotes: true, allow_lone_cr: true }
  read_rows(csv.repair(text, ',', leniency), scheme) catch csv.ParseError(e) {
    fail Refusal { line: e.line, message: "{e.kind.message()}" }
  }
}

fn read_rows(text: Str, scheme: Scheme) -> List<Candidate> {
  var reader = csv.reader(text, ',')
  if not reader.next() {
    fail Refusal { line: 1, message: "expected a row of headings" }
  }

  headings = trimmed(reader.row)
  columns = find_columns(headings, reader.line, scheme)

  var candidates = List<Candidate>()
  while reader.next() {
    var row = trimmed(reader.row)
    if row.all(cell => cell.is_empty()) { continue }

    // An extra comma, as in 1,500, moves every later answer under the wrong part.
    if row.size > headings.size {
      message = "this row has {row.size} cells, but there are only {headings.size} headings"
      fail Refusal { line: reader.line, message }
    }

    row.grow_to(headings.size, "")
    candidates.push(Candidate {
      name: row[0],
      line: reader.line,
      cells: columns.map(at => row[at]),
    })
  }

  candidates
}

fn trimmed(cells: [Text]) -> List<Text> { cells.map(cell => Text(unicode.trim(cell))) }

// Returns each part's column. A misspelled heading is refused, or everyone would get a blank there.
fn find_columns(headings: [Text], line: Int, scheme: Scheme) -> List<Int> {
  var columns = Map<Text, Int>()
  part_names = Set.of(scheme.parts.map(part => part.name))
  for at in 1..headings.size {
    heading = headings[at]
    if not part_names.has(heading) {
      fail Refusal { line, message: "the heading \"{heading}\" isn't a part of the scheme" }
    }

    if columns.has(heading) { fail Refusal { line, message: "{heading} has two columns" } }

    columns[heading] = at
  }

  scheme.parts.map(part => columns.get(part.name) else fail Refusal {
    line,
    message: "expected a column for {part.name}, after the column of names",
  })
}
