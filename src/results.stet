// The final results: CSV with each candidate's marks and total.
import ./answers { Candidate }
import ./marking { Verdict }
import ./report
import ./scheme { Scheme }
import ./score
import ./worksheet

pub fn headings(scheme: Scheme) -> List<Text> {
  ["name"] + scheme.parts.map(part => part.name) + ["total marks"]
}

pub fn row(scheme: Scheme, candidate: Candidate, verdicts: [Verdict]) -> List<Text> {
  require verdicts.size == scheme.parts.size

  var cells: List<Text> = [worksheet.name_of(candidate)]
  for at, part in scheme.parts { cells.push(report.shown_marks(part, verdicts[at])) }

  is_pending = verdicts.any(verdict => verdict is :flagged(_))
  cells.push(if is_pending { "?" } else { "{score.total(scheme, verdicts).earned}" })
  cells
}
