fn read_two_parts(text: Str) -> List<Candidate> {
  read(text, scheme.read("part a = 1\nexact\nmarks 1\npart b = 2\nexact\nmarks 1"))
}

fn refusal_of(text: Str) -> Text {
  _ = read_two_parts(text) catch e { return "{e.line}: {e.message}" }
  "accepted"
}

test "columns are found by their headings" {
  expect read_two_parts("\u{feff}who, b , a\r\n\r\n\"Lee, Ann\", 20 , \"10\"\r\n,,\r\n")
    == [Candidate { name: "Lee, Ann", line: 3, cells: ["10", "20"] }]
}

test "an empty cell and a short row are blanks" {
  candidates = read_two_parts("name,a,b\nAnn, ,\nAnn")
  expect candidates.map(candidate => candidate.answers()) == [[:blank, :blank], [:blank, :blank]]
}

test "an answer is a decimal or a fraction" {
  cell = each("-0.5", "-1/2", "-5E-1", "\u{2212}.5")
  expect read_two_parts("name,a,b\nAnn,{cell}")[0].answers()[0].value()?.settled().text() == "-0.5"
}

test "anything else is unreadable, and doesn't stop the file from being read" {
  cell = each("12 cm", "12\"", "\"1,500\"", "?", "1/0", "1e99999")
  expect read_two_parts("name,a,b\nAnn,{cell},2")[0].answers()
    == [:unreadable, :number(ratio.whole(2))]
}

test "a file whose answers can't be matched to their parts is refused" {
  (text, expected) = each(
    ("", "1: expected a row of headings"),
    ("name,a", "1: expected a column for b, after the column of names"),
    ("a,b", "1: expected a column for a, after the column of names"),
    ("name,a,B", "1: the heading \"B\" isn't a part of the scheme"),
    ("name,a,b,a", "1: a has two columns"),
    ("name,a,b\nAnn,1,500,", "2: this row has 4 cells, but there are only 3 headings"),
    ("name,a,b\nAnn,\"1,2", "2: a quote isn't closed"),
  )
  expect refusal_of(text) == expected
}

test "each answer stays with its part, in any order of columns and with a row of any length" {
  question = scheme.read(["a", "b", "c"].map(name => "part {name} = 1\nexact\nmarks 1\n").join(""))
  order = each("a,b,c", "a,c,b", "b,a,c", "b,c,a", "c,a,b", "c,b,a")

  // Each cell repeats its heading, and so does the candidate's name.
  written = order.split(',').list().first_items(each(0..=3)).join(",")
  cells = ["a", "b", "c"].map(name => if written.contains(name) { Text(name) } else { "" })
  expect read("a,{order}\nb,{written}", question) == [Candidate { name: "b", line: 2, cells }]
}
