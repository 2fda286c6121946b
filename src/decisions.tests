import ./report
import ./results
import ./worksheet

const tank_scheme: Str = embed "../examples/tank.scheme"

fn tank() -> Scheme { scheme.read(tank_scheme) }

fn class_of(rows: Str) -> List<Candidate> {
  answers.read("name,radius,area,volume,density\n{rows}", tank())
}

test "a decided part gets the marks given, and the parts after it stay as they were" {
  cho = Candidate { ..class_of("Cho,,80,960.6,78.1")[0], decided: Map.of_pairs([(1, 2), (3, 1)]) }
  verdicts = final_verdicts(tank(), cho)
  expect report.marked_paper(tank(), cho, verdicts) == """
    Cho: 3 of 8, with 3 marks flagged for review
      radius          ?/2  FLAGGED  left blank; the true value is 4.99747
      area     80     2/2  decided  needs radius, which is blank; the true value is 78.4602
      volume   960.6  ?/1  FLAGGED  close to 960 from their area = 80, so check their rounding; the true value is 941.522
      density  78.1   1/3  decided  expected 796.582, or 780.762 from their volume = 960.6 (within 1%)

    """
  expect results.row(tank(), cho, verdicts) == ["Cho", "?", "2", "?", "1", "?"]
  expect worksheet.rows(tank(), cho, verdicts, false).map(row => row.marks) == ["", "2", "", "1"]
}
