import ./helpers { Ending }

fn read_two_parts(text: Str) -> List<Candidate> {
  read(text, scheme.read("part a = 1\nexact\nmarks 1\npart b = 2\nexact\nmarks 1"))
}

fn refusal_of(text: Str) -> Text {
  _ = read_two_parts(text) catch e { return "{e.line}: {e.message}" }
  "accepted"
}

test "columns are found by their headings" {
  expect read_two_parts("\u{feff}who, b , a\r\n\r\n\"Lee, Ann\", 20 , \"10\"\r\n,,\r\n")
    == [Candidate { name: "Lee, Ann", line: 3, cells: ["10", "20"] }]
}

test "an empty cell and a short row are blanks" {
  candidates = read_two_parts("name,a,b\nAnn, ,\nAnn")
  expect candidates.map(candidate => candidate.answers()) == [[:blank, :blank], [:blank, :blank]]
}

test "an answer is a decimal or a fraction" {
  cell = each("-0.5", "-1/2", "-5E-1", "\u{2212}.5")
  expect read_two_parts("name,a,b\nAnn,{cell}")[0]
      .answers()[0]
      .value()
      ?.exact_or_13_figures()
      .text()
    == "-0.5"
}

test "NR is a no response in either case, once it's trimmed" {
  cell = each("NR", "Nr", "nR", "nr", " NR\t", "\"\u{a0}nr \"")
  expect read_two_parts("name,a,b\nNR,{cell}")[0].answers() == [:no_response, :blank]
}

test "anything else is unreadable, and doesn't stop the file from being read" {
  cell =
    each("12 cm", "12\"", "\"1,500\"", "?", "1/0", "1e99999", "N/R", "-", "NR 5", "N R", "NR.", "N")
  expect read_two_parts("name,a,b\nAnn,{cell},2")[0].answers()
    == [:unreadable, :number(ratio.whole(2))]
}

test "a file whose answers can't be matched to their parts is refused" {
  (text, expected) = each(
    ("", "1: expected a row of headings"),
    ("name,a", "1: expected a column for b, after the column of names"),
    ("a,b", "1: expected a column for a, after the column of names"),
    ("name,a,B", "1: the heading \"B\" isn't a part of the scheme"),
    ("name,a,b,a", "1: a has two columns"),
    ("name,a,b\nAnn,1,500,", "2: this row has 4 cells, but there are only 3 headings"),
    ("name,a,b\nAnn,\"1,2", "2: a quote isn't closed"),
  )
  expect refusal_of(text) == expected
}

test "a line break in any cell is refused at the line where its row starts" {
  rows = each(
    "\"Ann\nLee\",1,2",
    "Ann,\"1\r\n\",2",
    "Ann,1,\"\r2\"",
    "Ann,1\r,2",
    "Ann,1\rBen,2",
    "Ann,1, \" \nBen, \" ,2",
    "\"\n\"",
  )
  ending = each("\n", "\r\n")
  expect refusal_of(["name,a,b", "", "Zoe,1,2", rows, ""].join(ending))
    == "4: a cell in this row holds a line break; a stray \" or a ditto mark can cause this"
}

test "a comma inside a cell is only refused in an answer of a short row" {
  expect refusal_of("name,a,b\nAnn,\"1,244\"").starts_with("2: this row has only 2 cells for 3")
  expect refusal_of("name,a,b\n{each("Ann,\"1,244\",", "\"Lee, Ann\"", "\"Lee, Ann\",1")}")
    == "accepted"
}

test "a cell that starts and ends with a comma is refused, even in a name or a full row" {
  row = each(`",",2`, `Ann,",",`, `Ann, " , " ,`, `",1,"`, "Ann,1,\"\u{a0},2,\t\"", `Ann,",",1,2`)
  expect refusal_of("name,a,b\nZoe,1,2\n{row}")
    == "3: a cell in this row starts and ends with a comma; a stray \" or a ditto mark can cause this"
}

test "a comma at just one end of a cell is allowed, and so is any in the names' heading" {
  expect refusal_of("\",\",a,b\n\"Lee,\",\",5\",\"5,\"") == "accepted"
}

test "any line ending works, and the names' heading can span lines" {
  ending = each("\n", "\r\n", "\r", "\r\r\n", "\n\r")
  text = ["\"full\nname\",a,b", "Ann,1,\"2\"", "", "Ben,3{each("", "\r")}"].join(ending)
  expect read_two_parts(text).map(candidate => candidate.cells) == [["1", "2"], ["3", ""]]
}

test "each answer stays with its part, in any order of columns and with a row of any length" {
  question = scheme.read(["a", "b", "c"].map(name => "part {name} = 1\nexact\nmarks 1\n").join(""))
  order = each("a,b,c", "a,c,b", "b,a,c", "b,c,a", "c,a,b", "c,b,a")

  // Each cell repeats its heading, and so does the candidate's name.
  written = order.split(',').list().first_items(each(0..=3)).join(",")
  cells = ["a", "b", "c"].map(name => if written.contains(name) { Text(name) } else { "" })
  expect read("a,{order}\nb,{written}", question) == [Candidate { name: "b", line: 2, cells }]
}

// A line that's typed by hand, with up to four answers after the name.
data Typed { dittos: Dittos, ending: Ending }
type Dittos = List<Bool> where it.size <= 4
type Sheet = List<Typed> where it.size <= 4

test "a typed file is refused, or else each line is a candidate with the answers typed there" (
  first_ending: Ending,
  sheet: Sheet,
) {
  parts = ["a", "b", "c", "d"]
  question = scheme.read(parts.map(name => "part {name} = 1\nexact\nmarks 1\n").join(""))
  var text = "name,a,b,c,d{first_ending.text}", expected = List<Candidate>()
  for row, typed in sheet {
    var cells =
      List.filled_by(typed.dittos.size, at => if typed.dittos[at] { "\"" } else { "{row}.{at}" })
    text += "c{row}{cells.map(cell => ",{cell}").join("")}{typed.ending.text}"
    cells.grow_to(parts.size, "")
    expected.push(Candidate { name: "c{row}", line: row + 2, cells })
  }

  candidates = read(text, question) catch _ {
    expect sheet.any(
      typed => typed.dittos.has(true) or (typed.ending is :cr and first_ending is not :cr)
    )
    return
  }

  expect candidates == expected
}
