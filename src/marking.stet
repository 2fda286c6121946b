// Decides what each of a candidate's answers earns.
import ./number { Fault, Number }
import ./ratio { Ratio }
import ./scheme { Part, Scheme, Working }

pub type Answer = number(Ratio) | blank | unreadable

// Why a part goes to a human. `missing` has the position of a part that it needs a number from.
pub type Flag = blank | unreadable | missing(Size) | impossible(Fault)

// The Number is what the part's formula gives from the candidate's own earlier answers.
pub type Verdict = correct | follows_through(Number) | wrong(Number) | flagged(Flag)

pub fn Verdict.earns_marks(self) -> Bool { self is :correct | :follows_through(_) }

pub fn Answer.value(self) -> Number? {
  if self is :number(written) { number.exact(written) } else { none }
}

// What a part's formula gives from the numbers that the candidate wrote.
pub spec fn own_working(part: Part, answers: [Answer]) -> Working {
  part.method.work_out(answers.map(answer => answer.value()))
}

pub spec fn matches(part: Part, answer: Answer, target: Number) -> Bool {
  answer is :number(written) and part.tolerance.accepts(written, target)
}

// Returns a verdict for each part. `answers` is in the order of the scheme's parts.
pub fn mark(scheme: Scheme, answers: [Answer]) -> List<Verdict> {
  require answers.size == scheme.parts.size

  claim result.size == answers.size

  // The true value earns its marks, whatever else was written.
  claim every at, part in scheme.parts {
    (result[at] is :correct) == matches(part, answers[at], part.true_value)
  }

  // An answer earns its marks if it's true or follows from what was written, and only then.
  claim every at, part in scheme.parts {
    result[at].earns_marks()
      == (matches(part, answers[at], part.true_value)
        or (own_working(part, answers) is :value(own) and matches(part, answers[at], own)))
  }

  // A part goes to a human just when it has no number, or nothing to be compared with.
  claim every at, part in scheme.parts {
    (result[at] is :flagged(_))
      == (not matches(part, answers[at], part.true_value)
        and (answers[at] is not :number(_) or own_working(part, answers) is not :value(_)))
  }

  written = answers.map(answer => answer.value())
  var verdicts = List<Verdict>()
  for at, part in scheme.parts {
    verdicts.push(judge(part, answers[at], part.method.work_out(written)))
  }

  verdicts
}

fn judge(part: Part, answer: Answer, working: Working) -> Verdict {
  written = match answer {
    :number(written) => written
    :blank => return :flagged(:blank)
    :unreadable => return :flagged(:unreadable)
  }

  if part.tolerance.accepts(written, part.true_value) { return :correct }
  match working {
    :value(own) => if part.tolerance.accepts(written, own) {
      :follows_through(own)
    } else {
      :wrong(own)
    }
    :missing(at) => :flagged(:missing(at))
    :impossible(fault) => :flagged(:impossible(fault))
  }
}
