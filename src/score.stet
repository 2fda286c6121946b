// Adds up a candidate's marks.
import ./marking { Verdict }
import ./scheme { Part, Scheme }

// `flagged` is the marks that wait for a human's decision.
pub data Score { earned: Int, flagged: Int }

pub fn earned_by(part: Part, verdict: Verdict) -> Int {
  if verdict is :decided(marks, _) { return Int(marks) }
  if verdict.earns_marks() { Int(part.marks) } else { 0 }
}

fn flagged_by(part: Part, verdict: Verdict) -> Int {
  if verdict is :flagged(_) { Int(part.marks) } else { 0 }
}

// The marks that the first `count` parts earn.
pub spec fn earned_in_first(count: Int, parts: [Part], verdicts: [Verdict]) -> Int {
  if count <= 0 or count > parts.size or count > verdicts.size { return 0 }
  last = if verdicts[count - 1] is :correct | :follows_through(_) | :follows_kept(_) {
    Int(parts[count - 1].marks)
  } else if verdicts[count - 1] is :decided(marks, _) {
    Int(marks)
  } else {
    0
  }

  earned_in_first(count - 1, parts, verdicts) + last
}

// The marks of the parts that go to a human.
pub spec fn flagged_in(parts: [Part], verdicts: [Verdict]) -> Int {
  range_list(0, min(parts.size, verdicts.size))
    .sum(at => if verdicts[at] is :flagged(_) { Int(parts[at].marks) } else { 0 })
}

// Whether no decision gives more than its part is worth.
pub spec fn are_within_worth(parts: [Part], verdicts: [Verdict]) -> Bool {
  verdicts.size == parts.size and every at, part in parts {
    if verdicts[at] is :decided(marks, _) { marks <= part.marks }
  }
}

pub fn total(scheme: Scheme, verdicts: [Verdict]) -> Score {
  require verdicts.size == scheme.parts.size

  claim result.earned == earned_in_first(verdicts.size, scheme.parts, verdicts)
  claim result.flagged == flagged_in(scheme.parts, verdicts)

  // No mark goes missing: unless an answer is marked wrong, or decided for other than its worth,
  // they're all earned or with a human.
  claim if every at, verdict in verdicts {
    verdict is not :wrong(_) | :no_response
      and if verdict is :decided(marks, _) { marks == scheme.parts[at].marks }
  } {
    result.earned + result.flagged == scheme.total_marks()
  }

  // Even if a human awards all that's flagged, nobody gets more than the question is worth.
  claim result.earned >= 0 and result.flagged >= 0
  claim if are_within_worth(scheme.parts, verdicts) {
    result.earned + result.flagged <= scheme.total_marks()
  }

  var earned = 0, flagged = 0
  for at, part in scheme.parts {
    invariant if are_within_worth(scheme.parts, verdicts) {
      earned + flagged <= scheme.parts[..at].sum(each => Int(each.marks))
    }

    earned += earned_by(part, verdicts[at])
    flagged += flagged_by(part, verdicts[at])
  }

  Score { earned, flagged }
}
