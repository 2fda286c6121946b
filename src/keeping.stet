// The proof that a candidate who keeps every value in the calculator loses only the marks for their
// mistakes, however many choices there are. It describes what they did, and none of it runs.
import ./marking { Answer, is_true, matches }
import ./number { Number }
import ./scheme { Part, Scheme }

// Whether they worked the formula out from the `earlier` values, and kept what it gave.
pub spec fn keeps_sound_work(
  part: Part,
  answer: Answer,
  kept: Number?,
  earlier: [Number?],
) -> Bool {
  part.method.work_out(earlier) is :value(own) and matches(part, answer, own) and kept == own
}

// Whether they wrote a number that's neither true nor follows, and went on from it as written.
pub spec fn goes_on_from_a_mistake(
  part: Part,
  answer: Answer,
  kept: Number?,
  earlier: [Number?],
) -> Bool {
  answer is :number(_)
    and kept == answer.value()
    and not is_true(part, answer)
    and not (part.method.work_out(earlier) is :value(own) and matches(part, answer, own))
}

pub spec fn keeps_every_value(parts: [Part], answers: [Answer], kept: [Number?]) -> Bool {
  answers.size == parts.size and kept.size == parts.size and every at, part in parts {
    keeps_sound_work(part, answers[at], kept[at], kept[..at])
      or goes_on_from_a_mistake(part, answers[at], kept[at], kept[..at])
  }
}

// Such a part earns its marks, unless it's flagged as impossible from the numbers written.
pub proof fn sound_work_is_never_wrong(
  scheme: Scheme,
  answers: [Answer],
  kept: [Number?],
  at: Size,
) {
  require keeps_every_value(scheme.parts, answers, kept), at < answers.size

  spec part = scheme.parts[at]
  claim if marking.mark(scheme, answers) returns verdicts {
    if marking.meanings_in(scheme, answers) returns _ {
      if part.method.work_out(kept) returns :value(own) {
        if matches(part, answers[at], own) {
          verdicts[at] is not :wrong(_) | :no_response | :flagged(:close(_))
        }
      }
    }
  }

  if marking.kept_values(scheme, answers) returns found {
    their_values_are_found(scheme.parts, answers, kept, found, answers.size)
    prove found == kept
    if marking.first_verdicts(scheme, answers, found) returns first {
      if part.method.work_out(kept) returns :value(own) {
        prove if matches(part, answers[at], own) { first[at] is not :wrong(_) }
      }
    }
  }
}

proof fn their_values_are_found(
  parts: [Part],
  answers: [Answer],
  kept: [Number?],
  found: [Number?],
  end: Size,
) {
  require keeps_every_value(parts, answers, kept), found.size == parts.size, end <= parts.size
  require every at, part in parts { marking.is_kept(found[at], part, answers[at], found[..at]) }

  claim found[..end] == kept[..end]

  if end > 0 { their_values_are_found(parts, answers, kept, found, end - 1) }
}
