// The kind of CSV that the program reads and writes. The answers and a worksheet are both read a
// row at a time from here, and their own modules say which rows they refuse.
import csv
import unicode
import ./refusal { Refusal }

// A stray quote, as in 12", only makes that answer unreadable.
const leniency = csv.Leniency { quotes: :allow_bare, trim_around_quotes: true, allow_lone_cr: true }

pub spec fn trimmed_row(row: [Text]) -> List<Text> { row.map(cell => Text(unicode.trim(cell))) }

// A file as strict CSV, and the numbers of its lines that had a carriage return inside them.
pub type Repaired { pub readonly text: Text, broken_lines: Set<Int> }

// Empty rows above the headings become blank lines, which a reader skips. That's done first, as the
// first line that the library sees decides whether a lone carriage return ends a line.
pub fn repair(text: Str) -> Repaired {
  start = start_of_headings(text)
  (blank_lines, rest) = ("\n".repeat(count_line_ends(text[..start])), text[start..])
  repaired = blank_lines + csv.repair(rest, ',', leniency)
  Repaired { broken_lines: stray_returns(blank_lines + rest, repaired), text: repaired }
}

fn start_of_headings(text: Str) -> Size {
  var start = 0, is_quoted = false
  for at, byte in text.bytes {
    if byte == '"' { is_quoted = not is_quoted }
    if is_quoted or byte is not '\n' | '\r' { continue }
    if not is_empty_row(text[start..at]) { return start }
    start = at + 1
  }

  if is_empty_row(text[start..]) { text.size } else { start }
}

fn is_empty_row(row: Str) -> Bool {
  // Broken quoting is left for the reader to report.
  table = csv.rows(csv.repair(row, ',', leniency), ',') catch _ { return false }
  table.all(cells => are_empty(cells))
}

fn count_line_ends(text: Str) -> Size {
  text.replace("\r\n", "\n").replace("\n\r", "\n").replace("\r", "\n").count("\n")
}

// The numbers of the lines that have a carriage return inside them. Unless such returns are how the
// file ends its lines, the repair makes them spaces, which would hide that two rows were joined.
fn stray_returns(text: Str, repaired: Str) -> Set<Int> {
  var lines = Set<Int>()
  are_line_endings = repaired.count("\n") > text.count("\n")
  if are_line_endings { return lines }

  for at, line in text.lines() {
    if line.trim_chars("\r").has('\r') { _ = lines.add(at + 1) }
  }

  lines
}

// A place in a file. Its methods are about the row that `next` last moved to.
pub type Reader { inner: csv.Reader, broken_lines: read Set<Int> }

// Whether these are the rows that it has still to read.
pub spec fn Reader.is_before(self, rows: [List<List<u8>>]) -> Bool {
  @inner.separator_byte() == ','
    and not @inner.is_exact()
    and csv.table_of(@inner.remaining(), ',') == rows
}

pub fn Repaired.reader(self) -> Reader {
  Reader { inner: csv.reader(@text, ','), broken_lines: @broken_lines }
}

// Returns false at the end of the file, and refuses broken quoting.
pub fn Reader.next(edit self) -> Bool {
  @inner.next() catch e { fail Refusal { line: e.line, message: "{e.kind.message()}" } }
}

pub fn Reader.line(self) -> Int { @inner.line }

pub fn Reader.refusal(self, take message: Text) -> Refusal { Refusal { line: @line(), message } }

// The cells before they're trimmed.
pub fn Reader.written(self) -> [Text] { @inner.row }

pub fn Reader.cells(self) -> List<Text> { trimmed(@written()) }

pub fn Reader.is_empty(self) -> Bool { are_empty(@written()) }

pub const line_break: Str = "a cell in this row holds a line break"

// Whether the repair took a carriage return out of this row's line.
pub spec fn Reader.had_stray_return(self) -> Bool { @broken_lines.has(@line()) }

// It goes by what was written, as trimming could remove one.
pub fn Reader.has_line_break(self) -> Bool {
  claim result
    == (@had_stray_return() or any cell in @written() { cell.has('\n') or cell.has('\r') })

  @broken_lines.has(@line()) or @written().any(cell => cell.has('\n') or cell.has('\r'))
}

// Returns a cell for each of `width` headings. A longer row is refused, since an extra comma, as in
// 1,500, moves every later cell under the wrong heading.
pub fn Reader.cells_under(self, width: Size) -> List<Text> {
  claim fails == (@written().size > width)
  claim if succeeds {
    result.size == width
      and every column, cell in result { cell == cell_at(trimmed_row(@written()), column) }
  }

  var cells = @cells()
  if cells.size > width {
    fail @refusal("this row has {cells.size} cells, but there are only {width} headings")
  }

  cells.grow_to(width, "")
  cells
}

// A short row ends in blanks.
pub spec fn cell_at(row: [Text], column: Int) -> Text { row.get(column) else "" }

fn trimmed(cells: [Text]) -> List<Text> {
  claim result == trimmed_row(cells)

  cells.map(cell => Text(unicode.trim(cell)))
}

fn are_empty(cells: [Text]) -> Bool {
  claim result == trimmed_row(cells).all(cell => cell.is_empty())

  cells.all(cell => unicode.trim(cell).is_empty())
}

// Writes a row. The library's writer would also quote a name that starts with a byte order mark.
pub fn row_text(cells: [Text]) -> Text { "{cells.map(cell => quoted(cell)).join(",")}\n" }

fn quoted(cell: Str) -> Text {
  if cell.has(',') or cell.has('"') { "\"{cell.replace("\"", "\"\"")}\"" } else { cell }
}

expect row_text(["a b", "1,2", "5\"", "\u{feff}c", ""]) == "a b,\"1,2\",\"5\"\"\",\u{feff}c,\n"
