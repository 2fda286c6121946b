// The kind of CSV that the program reads and writes.
import csv
import unicode

// A stray quote, as in 12", only makes that answer unreadable.
pub const leniency = csv.Leniency {
  quotes: :allow_bare,
  trim_around_quotes: true,
  allow_lone_cr: true,
}

pub const line_break: Str = "a cell in this row holds a line break"

pub spec fn trimmed_row(row: [Text]) -> List<Text> { row.map(cell => Text(unicode.trim(cell))) }

// The numbers of the lines that have a carriage return inside them. Unless such returns are how the
// file ends its lines, the repair makes them spaces, which would hide that two rows were joined.
pub fn stray_returns(text: Str, repaired: Str) -> Set<Int> {
  var lines = Set<Int>()
  are_line_endings = repaired.count("\n") > text.count("\n")
  if are_line_endings { return lines }

  for at, line in text.lines() {
    if line.trim_chars("\r").has('\r') { _ = lines.add(at + 1) }
  }

  lines
}

// A short row ends in blanks.
pub spec fn cell_at(row: [Text], column: Int) -> Text { row.get(column) else "" }

pub fn trimmed(cells: [Text]) -> List<Text> {
  claim result == trimmed_row(cells)

  cells.map(cell => Text(unicode.trim(cell)))
}

// Writes a row. The library's writer would also quote a name that starts with a byte order mark.
pub fn line(cells: [Text]) -> Text { "{cells.map(cell => quoted(cell)).join(",")}\n" }

fn quoted(cell: Str) -> Text {
  if cell.has(',') or cell.has('"') { "\"{cell.replace("\"", "\"\"")}\"" } else { cell }
}

expect line(["a b", "1,2", "5\"", "\u{feff}c", ""]) == "a b,\"1,2\",\"5\"\"\",\u{feff}c,\n"
