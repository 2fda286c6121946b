import sim
import ./csv_file
import ./helpers { tank_headings, tank_scheme, worksheet_headings }
import ./report
import ./results

fn tank() -> Scheme { scheme.read(tank_scheme) }

fn class_of(rows: Str) -> List<Candidate> { answers.read("{tank_headings}{rows}", tank()) }

test "a decided part gets the marks given, and the parts after it stay as they were" {
  cho = Candidate { ..class_of("Cho,,80,960.6,78.1")[0], decided: Map.of_pairs([(1, 2), (3, 1)]) }
  verdicts = final_verdicts(tank(), cho)
  expect report.marked_paper(tank(), cho, verdicts) == """
    Cho: 3 of 8, with 3 marks flagged for review
      radius          ?/2  FLAGGED  left blank; the true value is 4.99747
      area     80     2/2  decided  needs radius, which is blank; the true value is 78.4602
      volume   960.6  ?/1  FLAGGED  close to 960 from their area = 80, so check their rounding; the true value is 941.522
      density  78.1   1/3  decided  expected 796.582, or 780.762 from their volume = 960.6 (within 1%)

    """
  expect results.row(tank(), cho, verdicts) == ["Cho", "?", "2", "?", "1", "?"]
  expect worksheet.rows(tank(), cho, verdicts, false).map(row => row.marks) == ["", "2", "", "1"]
}

const scripts: Str = """
  Ann,5.0,78.5,942,796
  Ben,4,50.3,603,1244
  Sam,5.0,78.5,942
  Sam,5.0,78.5,942
  =A,5.0,78.5,942
  '=A,5.0,78.5,942
  """

const bens_reason: Str = "wrote 4: expected 4.99747 (within 0.05)"
const blank_density: Str = "density,left blank; the true value is 796.582,3"

// Each decision as LINE/PART=MARKS, or else the refusal.
fn outcome_of(rows: Str) -> Text {
  text = "{worksheet_headings}{rows}"
  class = read(text, tank(), class_of(scripts)) catch e { return "{e.line}: {e.message}" }
  class.flat_map(each => each.decided.map((at, marks) => "{each.line}/{at}={marks}")).join(" ")
}

test "a name that isn't shared is found whatever its line" {
  expect outcome_of("Ben,{each("3", "2", "", "x")},radius,{bens_reason},2,1") == "3/0=1"
}

test "candidates whose names are written the same are told apart by their lines" {
  expect outcome_of("Sam,5,{blank_density},1\n'=A,7,{blank_density},2\n'=A,6,{blank_density},0")
    == "5/3=1 6/3=0 7/3=2"
  line = each("3", "9", "", "+4")
  expect outcome_of("Sam,{line},{blank_density},1")
    == "2: several candidates are called \"Sam\", but none is on line \"{line}\""
}

test "marks are just digits, and at most the part's worth" {
  expect outcome_of("Ben,3,radius,{bens_reason},2,{"0".repeat(each(0, 1, 30))}2") == "3/0=2"
  marks =
    each("3", "-0", "+1", "1.0", "1e0", "1 1", "?", "\u{661}", "4294967297", "18446744073709551617")
  expect outcome_of("Ben,3,radius,{bens_reason},2,{marks}")
    == "2: expected a whole number of marks from 0 to 2, not \"{marks}\""
}

test "a row is refused for its first fault" {
  (row, message) = each(
    ("ben,3,depth,old,9,x", "no candidate is called \"ben\""),
    ("Ben,3,depth,old,9,x", "\"depth\" isn't a part of the scheme"),
    ("Ann,2,area,old,9,x", "Ann's area already earns its marks, so it can't be decided"),
    ("Ben,3,area,old,9,x", "Ben's area already earns its marks, so it can't be decided"),
    ("Ben,3,volume,old,9,x", "Ben's volume already earns its marks, so it can't be decided"),
    (
      "Ben,3,radius,old,2,x",
      "this decision is out of date, as the reason is now \"{bens_reason}\"",
    ),
    ("Ben,3,radius,{bens_reason},9,x", "this decision is out of date, as radius is now out of 2"),
    ("Ben,3,radius,{bens_reason},2,x", "expected a whole number of marks from 0 to 2, not \"x\""),
    ("Ben,9,radius,{bens_reason},2,1", "this is a second decision on Ben's radius"),
  )
  expect outcome_of("Ben,3,radius,{bens_reason},2,1\n{row}") == "3: {message}"
}

test "the first bad row is reported, and one with no marks isn't a decision" {
  broken = each("\"open", ",,,,,,,", "\"a\nb\"")
  expect outcome_of("Zoe,,,,,\nYan,,,,,1\n{broken}") == "3: no candidate is called \"Yan\""
  expect outcome_of("{broken}\nYan,,,,,1").starts_with("2: ")
}

// What can upset CSV, a spreadsheet, trimming or the report, and some ordinary text.
const pieces: List<Text> = [
  "5",
  "4",
  "80",
  "NR",
  "/",
  "A",
  "Line 3",
  ",",
  "\"",
  "'",
  "=",
  "-",
  "\\",
  " ",
  "\t",
  "\u{0}",
  "\u{85}",
  "\u{a0}",
  "\u{200e}",
  "\u{2028}",
  "\u{202e}",
  "\u{feff}",
  "\u{fffd}",
]

type Cell = List<u8> where it.size <= 4
type Class = List<[Cell; 5]> where it.size <= 5

fn typed(cell: Cell) -> Text { cell.map(pick => pieces[Int(pick) % pieces.size]).join("") }

test "a filled worksheet is accepted whatever the cells hold, and changes just its own parts" (
  drawn: Class,
  copies: Bool,
) {
  written = drawn.map(cells => csv_file.row_text(cells.map(cell => typed(cell)))).join("")
  class = class_of(written.repeat(if copies { 2 } else { 1 })) catch e {
    expect e.message.contains("starts and ends with a comma")
    return
  }

  // The examiner fills in some rows, and leaves them in any order.
  question = tank()
  var lines = List<Text>(), expected = List<List<Verdict>>()
  for candidate in class {
    var verdicts = marking.mark(question, candidate.answers())
    for row in worksheet.rows(question, candidate, verdicts, true) {
      at = question.parts.find_where(part => part.name == row.part) else panic("it's a part")
      marks = Marks(Sim.below(Int(question.parts[at].marks) + 1))
      is_filled = Sim.below(4) < 3
      if is_filled { verdicts[at] = :decided(marks, copy verdicts[at]) }
      filled = worksheet.Row { ..row, marks: if is_filled { "{marks}" } else { "" } }
      lines.insert(Sim.below(lines.size + 1), filled.text())
    }

    expected.push(verdicts)
  }

  decided = read(csv_file.row_text(worksheet.headings) + lines.join(""), question, class)
  expect decided.map(candidate => final_verdicts(question, candidate)) == expected
  for at, candidate in decided { expect_totals_agree(question, candidate, expected[at]) }
}

fn expect_totals_agree(question: Scheme, candidate: Candidate, verdicts: [Verdict]) {
  cells = results.row(question, candidate, verdicts)
  score_line = report.marked_paper(question, candidate, verdicts).lines()[0]
  if cells[1..5].has("?") {
    expect cells[5] == "?" and score_line.ends_with("flagged for review")
  } else {
    sum = cells[1..5].sum(cell => cell.to_int() else panic("it's a number"))
    expect cells[5] == "{sum}" and score_line.ends_with(": {sum} of 8")
  }
}
