// Adds up a candidate's marks.
import ./marking { Answer, Verdict }
import ./scheme { Part, Scheme }

// `flagged` is the marks that wait for a human's decision.
pub data Score { earned: Int, flagged: Int }

pub fn earned_by(part: Part, verdict: Verdict) -> Int {
  if verdict is :decided(marks, _) { return Int(marks) }
  if verdict.earns_marks() { Int(part.marks) } else { 0 }
}

fn flagged_by(part: Part, verdict: Verdict) -> Int {
  if verdict is :flagged(_) { Int(part.marks) } else { 0 }
}

// The marks that the first `count` parts earn.
pub spec fn earned_in_first(count: Int, parts: [Part], verdicts: [Verdict]) -> Int {
  if count <= 0 or count > parts.size or count > verdicts.size { return 0 }
  last = if verdicts[count - 1] is :correct | :follows_through(_) | :follows_kept(_) {
    Int(parts[count - 1].marks)
  } else if verdicts[count - 1] is :decided(marks, _) {
    Int(marks)
  } else {
    0
  }

  earned_in_first(count - 1, parts, verdicts) + last
}

// The marks of the parts that go to a human.
pub spec fn flagged_in(parts: [Part], verdicts: [Verdict]) -> Int {
  range_list(0, min(parts.size, verdicts.size))
    .sum(at => if verdicts[at] is :flagged(_) { Int(parts[at].marks) } else { 0 })
}

// Whether no decision gives more than its part is worth.
pub spec fn are_within_worth(parts: [Part], verdicts: [Verdict]) -> Bool {
  verdicts.size == parts.size and every at, part in parts {
    if verdicts[at] is :decided(marks, _) { marks <= part.marks }
  }
}

pub fn total(scheme: Scheme, verdicts: [Verdict]) -> Score {
  require verdicts.size == scheme.parts.size

  claim result.earned == earned_in_first(verdicts.size, scheme.parts, verdicts)
  claim result.flagged == flagged_in(scheme.parts, verdicts)

  // No mark goes missing: unless an answer is marked wrong, or decided for other than its worth,
  // they're all earned or with a human.
  claim if every at, verdict in verdicts {
    verdict is not :wrong(_) | :no_response
      and if verdict is :decided(marks, _) { marks == scheme.parts[at].marks }
  } {
    result.earned + result.flagged == scheme.total_marks()
  }

  // Even if a human awards all that's flagged, nobody gets more than the question is worth.
  claim result.earned >= 0 and result.flagged >= 0
  claim if are_within_worth(scheme.parts, verdicts) {
    result.earned + result.flagged <= scheme.total_marks()
  }

  var earned = 0, flagged = 0
  for at, part in scheme.parts {
    invariant if are_within_worth(scheme.parts, verdicts) {
      earned + flagged <= scheme.parts[..at].sum(each => Int(each.marks))
    }

    earned += earned_by(part, verdicts[at])
    flagged += flagged_by(part, verdicts[at])
  }

  Score { earned, flagged }
}

// Whatever goes wrong in one part, a candidate who works soundly from there loses no other marks.
pub proof fn one_mistake_costs_once(scheme: Scheme, answers: [Answer], slip: Size) {
  require answers.size == scheme.parts.size, slip < answers.size
  require every at, part in scheme.parts {
    at == slip
      or (marking.own_working(part, answers) is :value(own)
        and marking.matches(part, answers[at], own))
  }

  claim if marking.mark(scheme, answers) returns verdicts {
    if total(scheme, verdicts) returns score {
      score.earned >= scheme.total_marks() - scheme.parts[slip].marks
    }
  }

  if marking.mark(scheme, answers) returns verdicts {
    all_but_one_add_up(answers.size, scheme.parts, verdicts, slip)
  }
}

proof fn all_but_one_add_up(count: Int, parts: [Part], verdicts: [Verdict], slip: Size) {
  require 0 <= count <= parts.size, verdicts.size == parts.size, slip < parts.size
  require every at, verdict in verdicts { at == slip or verdict.earns_marks() }

  claim earned_in_first(count, parts, verdicts)
      + (if slip < count { Int(parts[slip].marks) } else { 0 })
    >= parts[..count].sum(part => Int(part.marks))

  if count > 0 { all_but_one_add_up(count - 1, parts, verdicts, slip) }
}
