// The final results: CSV with each candidate's marks and total.
import ./answers { Candidate }
import ./marking { Verdict }
import ./report
import ./scheme { Part, Scheme }
import ./score
import ./worksheet

pub fn headings(scheme: Scheme) -> List<Text> {
  ["name"] + scheme.parts.map(part => part.name) + ["total marks"]
}

pub fn row(scheme: Scheme, candidate: Candidate, verdicts: [Verdict]) -> List<Text> {
  require verdicts.size == scheme.parts.size

  claim result.size == verdicts.size + 2 and result[0] == worksheet.name_of(candidate)
  claim every at, part in scheme.parts { is_cell_for(result[at + 1], part, verdicts[at]) }

  // There's a total just when no flag is left, and it's the score that a paper gives.
  claim if any verdict in verdicts { verdict is :flagged(_) } {
    result[verdicts.size + 1] == "?"
  } else {
    result[verdicts.size + 1]
      == signed_decimal(score.earned_in_first(verdicts.size, scheme.parts, verdicts))
  }

  var cells: List<Text> = [worksheet.name_of(candidate)]
  for at, part in scheme.parts { cells.push(report.shown_marks(part, verdicts[at])) }

  is_pending = verdicts.any(verdict => verdict is :flagged(_))
  cells.push(if is_pending { "?" } else { "{score.total(scheme, verdicts).earned}" })
  cells
}

spec fn is_cell_for(cell: Str, part: Part, verdict: Verdict) -> Bool {
  match verdict {
    :correct | :follows_through(_) | :follows_kept(_) => cell == signed_decimal(part.marks)
    :decided(marks, _) => cell == signed_decimal(marks)
    :wrong(_) | :no_response => cell == "0"
    :flagged(_) => cell == "?"
  }
}
