// The examiner's decisions on flagged and wrong parts.
import ./answers { Candidate }
import ./marking { Verdict }
import ./scheme { Scheme }

// Decisions are put in after all the marking, so they can't change follow-through or doubt.
pub fn final_verdicts(scheme: Scheme, candidate: Candidate) -> List<Verdict> {
  var verdicts = marking.mark(scheme, candidate.answers())
  for at, marks in candidate.decided { verdicts[at] = :decided(marks, verdicts[at]) }

  verdicts
}
