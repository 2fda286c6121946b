// The kind of CSV that the program reads and writes.
import csv
import unicode

// A stray quote, as in 12", only makes that answer unreadable.
const leniency = csv.Leniency { quotes: :allow_bare, trim_around_quotes: true, allow_lone_cr: true }

pub const line_break: Str = "a cell in this row holds a line break"

pub spec fn trimmed_row(row: [Text]) -> List<Text> { row.map(cell => Text(unicode.trim(cell))) }

// A file as strict CSV, and the numbers of its lines that had a carriage return inside them.
pub data Repaired { text: Text, broken_lines: Set<Int> }

// Empty rows above the headings become blank lines, which a reader skips. That's done first, as the
// first line that the library sees decides whether a lone carriage return ends a line.
pub fn repair(text: Str) -> Repaired {
  start = start_of_headings(text)
  (blank_lines, rest) = ("\n".repeat(count_line_ends(text[..start])), text[start..])
  repaired = blank_lines + csv.repair(rest, ',', leniency)
  Repaired { broken_lines: stray_returns(blank_lines + rest, repaired), text: repaired }
}

fn start_of_headings(text: Str) -> Size {
  var start = 0, is_quoted = false
  for at, byte in text.bytes {
    if byte == '"' { is_quoted = not is_quoted }
    if is_quoted or byte is not '\n' | '\r' { continue }
    if not is_empty_row(text[start..at]) { return start }
    start = at + 1
  }

  if is_empty_row(text[start..]) { text.size } else { start }
}

fn is_empty_row(row: Str) -> Bool {
  // Broken quoting is left for the reader to report.
  table = csv.rows(csv.repair(row, ',', leniency), ',') catch _ { return false }
  table.all(cells => trimmed(cells).all(cell => cell.is_empty()))
}

fn count_line_ends(text: Str) -> Size {
  text.replace("\r\n", "\n").replace("\n\r", "\n").replace("\r", "\n").count("\n")
}

// The numbers of the lines that have a carriage return inside them. Unless such returns are how the
// file ends its lines, the repair makes them spaces, which would hide that two rows were joined.
fn stray_returns(text: Str, repaired: Str) -> Set<Int> {
  var lines = Set<Int>()
  are_line_endings = repaired.count("\n") > text.count("\n")
  if are_line_endings { return lines }

  for at, line in text.lines() {
    if line.trim_chars("\r").has('\r') { _ = lines.add(at + 1) }
  }

  lines
}

// A short row ends in blanks.
pub spec fn cell_at(row: [Text], column: Int) -> Text { row.get(column) else "" }

pub fn trimmed(cells: [Text]) -> List<Text> {
  claim result == trimmed_row(cells)

  cells.map(cell => Text(unicode.trim(cell)))
}

// Writes a row. The library's writer would also quote a name that starts with a byte order mark.
pub fn row_text(cells: [Text]) -> Text { "{cells.map(cell => quoted(cell)).join(",")}\n" }

fn quoted(cell: Str) -> Text {
  if cell.has(',') or cell.has('"') { "\"{cell.replace("\"", "\"\"")}\"" } else { cell }
}

expect row_text(["a b", "1,2", "5\"", "\u{feff}c", ""]) == "a b,\"1,2\",\"5\"\"\",\u{feff}c,\n"
