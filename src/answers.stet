// Reads the file of answers: CSV, with the candidates' names first and then a column for each part.
import csv
import unicode
import ./csv_file { Reader, Repaired, cell_at, trimmed_row }
import ./marking { Answer }
import ./ratio
import ./refusal { Refusal }
import ./scheme { Part, Scheme }
import ./syntax { Marks }

// `cells` has what they wrote for each part, in the scheme's order. `decided` has the marks that an
// examiner gave, by the part's position.
pub data Candidate { name: Text, line: Int, cells: List<Text>, decided: Map<Size, Marks> = Map() }

pub fn Candidate.answers(self) -> List<Answer> {
  claim result.size == @cells.size and every at, cell in @cells { result[at] == read_answer(cell) }

  @cells.map(cell => read_answer(cell))
}

pub fn Candidate.answer(self, position: Size) -> Answer { read_answer(@cells[position]) }

pub spec fn is_nr(cell: Str) -> Bool {
  cell.size == 2 and cell[0] is 'N' | 'n' and cell[1] is 'R' | 'r'
}

fn read_answer(cell: Str) -> Answer {
  claim (result is :blank) == cell.is_empty()
  claim (result is :no_response) == is_nr(cell)

  if cell.is_empty() { return :blank }
  if cell is "NR" | "Nr" | "nR" | "nr" { return :no_response }

  // Word processors turn a hyphen into a true minus sign.
  :number(ratio.read(cell.replace("\u{2212}", "-")) else return :unreadable)
}

// Whether a row is this candidate's, with each part's answer taken from below the part's name.
spec fn is_read_from(candidate: Candidate, row: [Text], headings: [Text], parts: [Part]) -> Bool {
  opaque

  row.size <= headings.size
    and candidate.name == cell_at(row, 0)
    and candidate.decided.is_empty()
    and candidate.cells.size == parts.size
    and every at, part in parts {
      every column in 1..headings.size {
        if headings[column] == part.name { candidate.cells[at] == cell_at(row, column) }
      }
    }
}

// The rows that have something in them, of those below the headings and above the row `end`.
spec fn filled_rows(table: [List<Text>], end: Int) -> List<List<Text>> {
  if end <= 1 or end > table.size { return [] }
  row = trimmed_row(table[end - 1])
  filled_rows(table, end - 1) + if row.all(cell => cell.is_empty()) { [] } else { [row] }
}

spec fn are_read_from(
  candidates: [Candidate],
  rows: [List<Text>],
  headings: [Text],
  parts: [Part],
) -> Bool {
  candidates.size == rows.size
    and every at, row in rows { is_read_from(candidates[at], row, headings, parts) }
}

// Whether a row has taken in a line's end, or may have lost cells inside another.
spec fn is_run_together(row: [Text], width: Int) -> Bool {
  opaque

  (any cell in row { cell.has('\n') or cell.has('\r') })
    or (row.size < width and any at in 1..row.size { row[at].has(',') })
    or (any cell in row {
      unicode.trim(cell).starts_with(",") and unicode.trim(cell).ends_with(",")
    })
}

// Whether nobody is lost or invented, and nobody's answer is put under the wrong part.
spec fn are_all_in(table: [List<Text>], candidates: [Candidate], parts: [Part]) -> Bool {
  if table.is_empty() { return false }
  headings = trimmed_row(table[0])
  fit(headings, parts)
    and (every at in 1..table.size { not is_run_together(table[at], headings.size) })
    and are_read_from(candidates, filled_rows(table, table.size), headings, parts)
}

// Unlike in a worksheet, the headings may hold a line break, an empty row is skipped however many
// cells it has, and the signs of a ditto mark are refused.
pub fn read(text: Str, scheme: Scheme) -> List<Candidate> {
  claim if succeeds and csv.rows(csv_file.repair(text).text, ',') returns table {
    are_all_in(table, result, scheme.parts)
  }

  read_candidates(csv_file.repair(text), scheme)
}

fn read_candidates(file: Repaired, scheme: Scheme) -> List<Candidate> {
  claim if succeeds and csv.rows(file.text, ',') returns table {
    are_all_in(table, result, scheme.parts)
  }

  var reader = file.reader()
  if not reader.next() {
    fail Refusal { line: 1, message: "expected a row of headings" }
  }

  headings = reader.cells()
  columns = find_columns(headings, reader.line(), scheme)

  var candidates = List<Candidate>()
  spec whole = csv.table_of(csv.without_bom(file.text, true), ',')
  spec var done = 1
  while reader.next() {
    invariant 1 <= done <= whole.size and reader.is_before(whole[done..])
    invariant if csv.rows(file.text, ',') returns table {
      are_read_from(candidates, filled_rows(table, done), headings, scheme.parts)
        and every at in 1..done { not is_run_together(table[at], headings.size) }
    }

    prove if csv.rows(file.text, ',') returns table { reader.written() == table[done] }
    spec done += 1
    refuse_ditto_marks(reader, headings.size)
    if reader.is_empty() { continue }
    candidates.push(read_candidate(reader, headings.size, columns))
  }

  candidates
}

// To CSV, all that's between two ditto marks is one cell, so later answers would move to another
// part or another candidate.
fn refuse_ditto_marks(reader: Reader, width: Int) {
  claim fails == (reader.had_stray_return() or is_run_together(reader.written(), width))

  if reader.has_line_break() { fail run_together(reader, csv_file.line_break) }

  row = reader.written()
  if 1 < row.size < width and row[1..].any(answer => answer.has(',')) {
    problem = "this row has only {row.size} cells for {width} headings, and an answer holds a comma"
    fail run_together(reader, problem)
  }

  if row.any(cell => has_comma_at_each_end(unicode.trim(cell))) {
    fail run_together(reader, "a cell in this row starts and ends with a comma")
  }
}

fn has_comma_at_each_end(cell: Str) -> Bool { cell.starts_with(",") and cell.ends_with(",") }

fn run_together(reader: Reader, problem: Str) -> Refusal {
  reader.refusal("{problem}; a stray \" or a ditto mark can cause this")
}

fn read_candidate(reader: Reader, width: Size, columns: [Int]) -> Candidate {
  spec row = trimmed_row(reader.written())
  claim fails == (row.size > width)
  claim if succeeds {
    result.decided.is_empty()
      and result.name == cell_at(row, 0)
      and result.cells == columns.map(at => cell_at(row, at))
  }

  cells = reader.cells_under(width)
  Candidate { name: cells[0], line: reader.line(), cells: columns.map(at => cells[at]) }
}

// Whether, after the column of names, each part has one column and each column has a part.
spec fn fit(headings: [Text], parts: [Part]) -> Bool {
  (every at in 1..headings.size {
    (any part in parts { part.name == headings[at] })
      and every earlier in 1..at { headings[earlier] != headings[at] }
  })
    and every part in parts {
      any at in 1..headings.size { headings[at] == part.name }
    }
}

// Returns each part's column. A misspelled heading is refused, or everyone would get a blank there.
fn find_columns(headings: [Text], line: Int, scheme: Scheme) -> List<Int> {
  claim succeeds == fit(headings, scheme.parts)
  claim if succeeds {
    result.size == scheme.parts.size and every at, part in scheme.parts {
      1 <= result[at] < headings.size and headings[result[at]] == part.name
    }
  }

  var columns = Map<Text, Int>()
  part_names = Set.of(scheme.parts.map(part => part.name))
  for at in 1..headings.size {
    invariant every done in 1..at { columns.get(headings[done]) == done }
    invariant every heading, column in columns { 1 <= column < at and headings[column] == heading }

    heading = headings[at]
    if not part_names.has(heading) {
      fail Refusal { line, message: "the heading \"{heading}\" isn't a part of the scheme" }
    }

    if columns.has(heading) { fail Refusal { line, message: "{heading} has two columns" } }

    columns[heading] = at
  }

  scheme.parts.map(part => columns.get(part.name) else fail Refusal {
    line,
    message: "expected a column for {part.name}, after the column of names",
  })
}
