// Decides what each of a candidate's answers earns. one_mistake.stet proves from the claims here
// that a mistake costs marks only once.
import ./doubt
import ./meanings
import ./number { Fault, Number }
import ./ratio { Ratio }
import ./scheme { Part, Scheme, Working }
import ./syntax { Marks }

// `no_response` is an NR: whoever typed the answers in saw that the part wasn't attempted.
pub type Answer = number(Ratio) | no_response | blank | unreadable

// Why an answer has no number for a later part to use.
pub table Lack | reason: Str {
  blank        | "is blank"
  no_response  | "wasn't attempted"
  unreadable   | "can't be read"
}

// Why a part goes to a human. `missing` has the position of a part that it needs a number from, and
// why that has none. `close` has what its formula gives from the written answers.
pub type Flag = blank | unreadable | missing(Size, Lack) | impossible(Fault) | close(Number)

// The Number is what the part's formula gives from the candidate's own earlier answers. For
// `follows_kept`, some of those are the values that were kept in the calculator, before rounding.
// `no_response` is marked wrong too, with nothing worked out. `decided` has the marks that an
// examiner gave, and the verdict that they were shown.
pub type Verdict =
  | correct
  | follows_through(Number)
  | follows_kept(Number)
  | wrong(Number)
  | no_response
  | flagged(Flag)
  | decided(Marks, Verdict)

// Whether the scheme itself awards the marks.
pub fn Verdict.earns_marks(self) -> Bool {
  self is :correct | :follows_through(_) | :follows_kept(_)
}

pub fn Verdict.is_marked_wrong(self) -> Bool { self is :wrong(_) | :no_response }

// The verdict that it would have had if no part were in doubt.
pub spec fn Verdict.without_doubt(self) -> Verdict {
  if self is :flagged(:close(own)) { :wrong(own) } else { self }
}

pub fn Answer.value(self) -> Number? {
  if self is :number(written) { number.exact(written) } else { none }
}

// What a part's formula gives from the numbers that the candidate wrote.
pub spec fn own_working(part: Part, answers: [Answer]) -> Working {
  part.method.work_out(answers.map(answer => answer.value()))
}

pub spec fn is_true(part: Part, answer: Answer) -> Bool {
  answer is :number(written) and part.tolerance.accepts(written, part.true_value)
}

// `own` is a value from the candidate's work, which under `exact` may be correctly rounded.
pub spec fn matches(part: Part, answer: Answer, own: Number) -> Bool {
  answer is :number(written) and part.accepts_own(written, own)
}

pub spec fn follows(part: Part, answer: Answer, written: [Number?], kept: [Number?]) -> Bool {
  :value(own) = part.method.work_out(written) else return false
  matches(part, answer, own)
    or (part.method.work_out(kept) is :value(from_kept) and matches(part, answer, from_kept))
}

pub spec fn follows_some_choice(part: Part, answer: Answer, values: [List<Number>]) -> Bool {
  opaque

  answer is :number(given) and any value: Number { meanings.can_reach(part, given, values, value) }
}

// Returns a verdict for each part. `answers` is in the order of the scheme's parts.
pub fn mark(scheme: Scheme, answers: [Answer]) -> List<Verdict> {
  require answers.size == scheme.parts.size

  claim result.size == answers.size

  // The true value earns its marks, whatever else was written.
  claim every at, part in scheme.parts { (result[at] is :correct) == is_true(part, answers[at]) }

  // So does an answer that follows from the numbers written.
  claim every at, part in scheme.parts {
    if own_working(part, answers) is :value(own) and matches(part, answers[at], own) {
      result[at].earns_marks()
    }
  }

  // Only an examiner decides a part.
  claim every verdict in result { verdict is not :decided(_, _) }

  // An NR is marked as no response, whatever else was written, and no other answer is.
  claim every at, answer in answers { (result[at] is :no_response) == (answer is :no_response) }

  // Unless it's close, a part goes to a human just when it isn't an NR, and has no number or
  // nothing to be compared with.
  claim every at, part in scheme.parts {
    (result[at].without_doubt() is :flagged(_))
      == (not is_true(part, answers[at])
        and answers[at] is not :no_response
        and (answers[at] is not :number(_) or own_working(part, answers) is not :value(_)))
  }

  // Unless it's close, an answer keeps its first verdict, or that's wrong and it follows from a mix
  // of values.
  claim every at, part in scheme.parts {
    is_reconsidered(
      result[at].without_doubt(),
      part,
      answers[at],
      first_verdicts(scheme, answers, kept_values(scheme, answers))[at],
      meanings_in(scheme, answers),
    )
  }

  // An answer that would be wrong goes to a human just when its part is in doubt and it's close.
  claim every at, part in scheme.parts {
    if result[at].without_doubt() is :wrong(own) {
      own_working(part, answers) == :value(own)
        and (result[at] is :flagged(_))
          == (doubt.find(
            scheme,
            result.map(verdict => verdict.earns_marks()),
            meanings_in(scheme, answers),
          )[at] and doubt.is_close(scheme, answers, at, own))
    }
  }

  kept = kept_values(scheme, answers)
  first = first_verdicts(scheme, answers, kept)
  values = meanings.find(scheme, answers, kept, first.map(verdict => verdict is :wrong(_)))
  var verdicts = List<Verdict>()
  for at, part in scheme.parts {
    invariant verdicts.size == at and every done in 0..at {
      is_reconsidered(verdicts[done], scheme.parts[done], answers[done], first[done], values)
    }

    verdicts.push(reconsider(part, answers[at], first[at], values))
  }

  in_doubt = doubt.find(scheme, verdicts.map(verdict => verdict.earns_marks()), values)
  checked = flag_close_answers(scheme, answers, verdicts, in_doubt)
  prove every at, verdict in verdicts { checked[at].without_doubt() == verdict }
  prove checked.map(verdict => verdict.earns_marks())
    == verdicts.map(verdict => verdict.earns_marks())
  checked
}

// Skipping a part never gets a number that was worked out from it marked wrong.
pub proof fn work_from_an_nr_is_never_wrong(
  scheme: Scheme,
  answers: [Answer],
  at: Size,
  skipped: Size,
) {
  require answers.size == scheme.parts.size, at < answers.size, skipped < answers.size
  require answers[at] is :number(_), answers[skipped] is :no_response
  require scheme.parts[at].method.inputs.has(:part(skipped))

  claim if mark(scheme, answers) returns verdicts {
    if scheme.parts[at].method.work_out(answers.map(answer => answer.value())) returns _ {
      verdicts[at] is :correct | :flagged(_)
    }
  }
}

// Sends a wrong answer to a human if its part is in doubt and it's close.
fn flag_close_answers(
  scheme: Scheme,
  answers: [Answer],
  verdicts: [Verdict],
  in_doubt: [Bool],
) -> List<Verdict> {
  require in_doubt.size == verdicts.size

  claim result.size == verdicts.size
  claim every at, verdict in verdicts {
    if verdict is :wrong(own) and in_doubt[at] and doubt.is_close(scheme, answers, at, own) {
      result[at] == :flagged(:close(own))
    } else {
      result[at] == verdict
    }
  }

  var checked = List<Verdict>()
  for at, verdict in verdicts {
    if verdict is :wrong(own) and in_doubt[at] and doubt.is_close(scheme, answers, at, own) {
      checked.push(:flagged(:close(own)))
    } else {
      checked.push(verdict)
    }
  }

  checked
}

// What `mark` finds that the answers can stand for. Only claims use it, but it isn't a `spec fn`,
// so that they can suppose that it returns.
pub fn meanings_in(scheme: Scheme, answers: [Answer]) -> List<List<Number>> {
  require answers.size == scheme.parts.size

  kept = kept_values(scheme, answers)
  first = first_verdicts(scheme, answers, kept)
  meanings.find(scheme, answers, kept, first.map(verdict => verdict is :wrong(_)))
}

// The verdicts if the candidate either retyped every value or kept every one.
pub fn first_verdicts(scheme: Scheme, answers: [Answer], kept: [Number?]) -> List<Verdict> {
  require answers.size == scheme.parts.size

  claim result.size == answers.size
  claim every at, part in scheme.parts {
    is_judged(result[at], part, answers[at], answers.map(answer => answer.value()), kept)
  }

  written = answers.map(answer => answer.value())
  var verdicts = List<Verdict>()
  for at, part in scheme.parts {
    // The prover can do without this, but takes far longer.
    invariant verdicts.size == at and every done in 0..at {
      is_judged(verdicts[done], scheme.parts[done], answers[done], written, kept)
    }

    verdicts.push(judge(part, answers, at, written, kept))
  }

  verdicts
}

// An answer earns its marks just if it's true or follows from their own work. It goes to a human
// just if it isn't true or an NR, and has no number or nothing to be compared with. A wrong one is
// compared with what follows from the numbers written, and none is close or decided yet.
spec fn is_judged(
  verdict: Verdict,
  part: Part,
  answer: Answer,
  written: [Number?],
  kept: [Number?],
) -> Bool {
  (verdict is :correct) == is_true(part, answer)
    and verdict.earns_marks() == (verdict is :correct or follows(part, answer, written, kept))
    and (verdict is :no_response) == (answer is :no_response)
    and (verdict is :flagged(_))
      == (verdict is not :correct | :no_response
        and (answer is not :number(_) or part.method.work_out(written) is not :value(_)))
    and verdict is not :flagged(:close(_)) | :decided(_, _)
    and if verdict is :wrong(own) { part.method.work_out(written) == :value(own) }
}

fn judge(part: Part, answers: [Answer], at: Size, written: [Number?], kept: [Number?]) -> Verdict {
  require at < answers.size

  claim is_judged(result, part, answers[at], written, kept)

  given = match answers[at] {
    :number(given) => given
    :no_response => return :no_response
    :blank => return :flagged(:blank)
    :unreadable => return :flagged(:unreadable)
  }

  if part.tolerance.accepts(given, part.true_value) { return :correct }

  own = match part.method.work_out(written) {
    :value(own) => own
    :missing(used) => return :flagged(:missing(used, lack_in(answers[used])))
    :impossible(fault) => return :flagged(:impossible(fault))
  }

  if part.accepts_own(given, own) { return :follows_through(own) }
  if part.method.work_out(kept) is :value(from_kept) and part.accepts_own(given, from_kept) {
    return :follows_kept(from_kept)
  }

  :wrong(own)
}

fn lack_in(answer: Answer) -> Lack {
  match answer {
    :blank => :blank
    :no_response => :no_response
    else => :unreadable
  }
}

pub spec fn is_reconsidered(
  verdict: Verdict,
  part: Part,
  answer: Answer,
  first: Verdict,
  values: [List<Number>],
) -> Bool {
  if first is not :wrong(_) { return verdict == first }
  if verdict is :follows_kept(_) { return follows_some_choice(part, answer, values) }
  verdict == first
    and not (meanings.has_few_choices(part, values) and follows_some_choice(part, answer, values))
}

// Gives a wrong answer its marks if it follows from retyping some values and keeping others.
fn reconsider(part: Part, answer: Answer, first: Verdict, values: [List<Number>]) -> Verdict {
  claim is_reconsidered(result, part, answer, first, values)

  if first is not :wrong(_) { return first }
  :number(given) = answer else return first
  :follows_kept(closest(given, meanings.matching_values(part, given, values)) else return first)
}

// What each answer was before it was written down, if the candidate kept every value. Candidates
// are taught to go on from the value in their calculator, and after a mistake that's neither the
// true one nor the written one.
pub fn kept_values(scheme: Scheme, answers: [Answer]) -> List<Number?> {
  require answers.size == scheme.parts.size

  claim result.size == answers.size

  claim every at, part in scheme.parts { is_kept(result[at], part, answers[at], result[..at]) }

  var values = List<Number?>()
  for at, part in scheme.parts { values.push(kept_value(part, answers[at], values)) }

  values
}

// Whether `value` is what's in the calculator after this part, if `earlier` was before it. That's
// what their own work gives, if the answer is within tolerance of it or, under `exact`, is it
// correctly rounded. Failing that, it's the true value if they match that, or else what they wrote.
pub spec fn is_kept(value: Number?, part: Part, answer: Answer, earlier: [Number?]) -> Bool {
  if answer is not :number(_) { return value is none }
  if part.method.work_out(earlier) is :value(own) and matches(part, answer, own) {
    return value == own
  }

  if is_true(part, answer) { value == part.true_value } else { value == answer.value() }
}

fn kept_value(part: Part, answer: Answer, earlier: [Number?]) -> Number? {
  claim is_kept(result, part, answer, earlier)

  :number(given) = answer else return none
  if part.method.work_out(earlier) is :value(own) and part.accepts_own(given, own) { return own }

  if part.tolerance.accepts(given, part.true_value) { part.true_value } else { answer.value() }
}

// Of two values that are equally close, it returns the smaller.
fn closest(given: Ratio, values: [Number]) -> Number? {
  claim (result is none) == values.is_empty()
  claim if result is some(value) { values.has(value) }

  var best = try values.first()
  for value in values[1..] {
    if is_closer(given, value.exact_or_13_figures(), best.exact_or_13_figures()) { best = value }
  }

  best
}

fn is_closer(given: Ratio, value: Ratio, rival: Ratio) -> Bool {
  (distance, rival_distance) = (given.distance_to(value), given.distance_to(rival))
  if distance == rival_distance {
    value.is_at_most(rival)
  } else {
    distance.is_at_most(rival_distance)
  }
}
