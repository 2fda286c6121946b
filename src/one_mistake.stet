// The proofs that one mistake costs marks only once. None of this runs. There are three, for three
// ways of going on from an earlier answer, and none of them follows from the others:
// - `one_mistake_costs_once` is for a candidate who retypes every value. It has no limit on
//   choices, and says that the other parts earn their marks.
// - `no_other_part_is_wrong` is for one who retypes some values and keeps others in the calculator.
//   It needs each part to be within the limit on choices.
// - `sound_work_is_never_wrong` is for one who keeps every value. It has no limit on choices, and
//   allows any number of mistakes.
// The last two only say that sound work isn't marked wrong or close, since a part is flagged if its
// formula is impossible from the numbers written.
import ./marking { Answer, Verdict, is_true, matches }
import ./meanings
import ./number { Number }
import ./scheme { Input, Part, Scheme }
import ./score

// Whatever goes wrong in one part, a candidate who works soundly from there loses no other marks.
pub proof fn one_mistake_costs_once(scheme: Scheme, answers: [Answer], slip: Size) {
  require answers.size == scheme.parts.size, slip < answers.size
  require every at, part in scheme.parts {
    at == slip
      or (marking.own_working(part, answers) is :value(own) and matches(part, answers[at], own))
  }

  claim if marking.mark(scheme, answers) returns verdicts {
    if score.total(scheme, verdicts) returns total {
      total.earned >= scheme.total_marks() - scheme.parts[slip].marks
    }
  }

  if marking.mark(scheme, answers) returns verdicts {
    all_but_one_add_up(answers.size, scheme.parts, verdicts, slip)
  }
}

proof fn all_but_one_add_up(count: Int, parts: [Part], verdicts: [Verdict], slip: Size) {
  require 0 <= count <= parts.size, verdicts.size == parts.size, slip < parts.size
  require every at, verdict in verdicts { at == slip or verdict.earns_marks() }

  claim score.earned_in_first(count, parts, verdicts)
      + (if slip < count { Int(parts[slip].marks) } else { 0 })
    >= parts[..count].sum(part => Int(part.marks))

  if count > 0 { all_but_one_add_up(count - 1, parts, verdicts, slip) }
}

// What a candidate typed for each of a formula's names, and what their calculator then held.
pub data Attempt { arguments: List<Number>, kept: Number }

// Whether `argument` is the given value, or else the earlier answer as it was written or kept.
pub spec fn is_retyped_or_kept(
  argument: Number,
  input: Input,
  answers: [Answer],
  attempts: [Attempt],
) -> Bool {
  match input {
    :fixed(value) => argument == value
    :part(at) => at < answers.size
      and at < attempts.size
      and (answers[at].value() == argument or attempts[at].kept == argument)
  }
}

// Whether they used the right formula on their own values, and wrote the result within tolerance.
pub spec fn is_sound(
  part: Part,
  answer: Answer,
  attempt: Attempt,
  answers: [Answer],
  attempts: [Attempt],
) -> Bool {
  answer is :number(given)
    and attempt.arguments.size == part.method.inputs.size
    and (every at, input in part.method.inputs {
      is_retyped_or_kept(attempt.arguments[at], input, answers, attempts)
    })
    and meanings.matching_value(part, given, attempt.arguments) == attempt.kept
}

// They wrote any number at all for the part `slip`, and worked soundly in all the others.
pub spec fn slips_only_at(
  slip: Size,
  parts: [Part],
  answers: [Answer],
  attempts: [Attempt],
) -> Bool {
  answers.size == parts.size and attempts.size == parts.size and every at, part in parts {
    if at == slip {
      answers[at].value() == attempts[at].kept
    } else {
      is_sound(part, answers[at], attempts[at], answers, attempts)
    }
  }
}

// Within the limit on choices, any mix of retyped and kept values is found.
pub proof fn no_other_part_is_wrong(
  scheme: Scheme,
  answers: [Answer],
  attempts: [Attempt],
  slip: Size,
  at: Size,
) {
  require slips_only_at(slip, scheme.parts, answers, attempts), at < answers.size, at != slip

  claim if marking.mark(scheme, answers) returns verdicts {
    if marking.meanings_in(scheme, answers) returns values {
      if every part in scheme.parts { meanings.has_few_choices(part, values) } {
        verdicts[at] is not :wrong(_) | :no_response | :flagged(:close(_))
      }
    }
  }

  if marking.kept_values(scheme, answers) returns kept {
    if marking.first_verdicts(scheme, answers, kept) returns first {
      is_wrong = first.map(verdict => verdict is :wrong(_))
      if meanings.find(scheme, answers, kept, is_wrong) returns values {
        if meanings.needed_parts(scheme, is_wrong) returns is_needed {
          if is_wrong[at]
              and every part in scheme.parts { meanings.has_few_choices(part, values) } {
            kept_values_are_listed(scheme, answers, attempts, slip, kept, is_needed, values, at)
            sound_work_is_a_choice(
              scheme.parts[at],
              answers[at],
              attempts[at],
              answers,
              attempts,
              values,
            )
            prove marking.follows_some_choice(scheme.parts[at], answers[at], values)
          }
        }
      }
    }
  }
}

spec fn is_listed(answer: Answer, attempt: Attempt, values: [Number]) -> Bool {
  values.has(attempt.kept) and answer.value() is some(written) and values.has(written)
}

proof fn kept_values_are_listed(
  scheme: Scheme,
  answers: [Answer],
  attempts: [Attempt],
  slip: Size,
  kept: [Number?],
  is_needed: [Bool],
  values: [List<Number>],
  end: Size,
) {
  require slips_only_at(slip, scheme.parts, answers, attempts), end <= answers.size
  require kept.size == answers.size, is_needed.size == answers.size, values.size == answers.size
  require every part in scheme.parts { meanings.has_few_choices(part, values) }
  require every at, part in scheme.parts {
    if is_needed[at] {
      meanings.uses_only(part.method, is_needed)
        and meanings.are_meanings(values[at], part, answers[at], kept[at], values[..at])
    }
  }

  claim every at in 0..end {
    if is_needed[at] { is_listed(answers[at], attempts[at], values[at]) }
  }

  if end > 0 {
    last = end - 1
    part = scheme.parts[last]
    kept_values_are_listed(scheme, answers, attempts, slip, kept, is_needed, values, last)
    if is_needed[last] {
      if last != slip {
        prove meanings.options_in(part.method, values[..last])
          == meanings.options_in(part.method, values)
        sound_work_is_a_choice(
          part,
          answers[last],
          attempts[last],
          answers,
          attempts,
          values[..last],
        )
      }
    }
  }
}

proof fn sound_work_is_a_choice(
  part: Part,
  answer: Answer,
  attempt: Attempt,
  answers: [Answer],
  attempts: [Attempt],
  values: [List<Number>],
) {
  require is_sound(part, answer, attempt, answers, attempts)
  require every input in part.method.inputs {
    if input is :part(at) {
      at < values.size
        and at < answers.size
        and at < attempts.size
        and is_listed(answers[at], attempts[at], values[at])
    }
  }

  claim answer is :number(given) and meanings.can_reach(part, given, values, attempt.kept)
}

// Whether they worked the formula out from the `earlier` values, and kept what it gave.
pub spec fn keeps_sound_work(
  part: Part,
  answer: Answer,
  kept: Number?,
  earlier: [Number?],
) -> Bool {
  part.method.work_out(earlier) is :value(own) and matches(part, answer, own) and kept == own
}

// Whether they wrote a number that's neither true nor follows, and went on from it as written.
pub spec fn goes_on_from_a_mistake(
  part: Part,
  answer: Answer,
  kept: Number?,
  earlier: [Number?],
) -> Bool {
  answer is :number(_)
    and kept == answer.value()
    and not is_true(part, answer)
    and not (part.method.work_out(earlier) is :value(own) and matches(part, answer, own))
}

pub spec fn keeps_every_value(parts: [Part], answers: [Answer], kept: [Number?]) -> Bool {
  answers.size == parts.size and kept.size == parts.size and every at, part in parts {
    keeps_sound_work(part, answers[at], kept[at], kept[..at])
      or goes_on_from_a_mistake(part, answers[at], kept[at], kept[..at])
  }
}

// If they keep every value, a sound part earns its marks, unless it's flagged as impossible from
// the numbers written.
pub proof fn sound_work_is_never_wrong(
  scheme: Scheme,
  answers: [Answer],
  kept: [Number?],
  at: Size,
) {
  require keeps_every_value(scheme.parts, answers, kept), at < answers.size

  spec part = scheme.parts[at]
  claim if marking.mark(scheme, answers) returns verdicts {
    if marking.meanings_in(scheme, answers) returns _ {
      if part.method.work_out(kept) returns :value(own) {
        if matches(part, answers[at], own) {
          verdicts[at] is not :wrong(_) | :no_response | :flagged(:close(_))
        }
      }
    }
  }

  if marking.kept_values(scheme, answers) returns found {
    their_values_are_found(scheme.parts, answers, kept, found, answers.size)
    prove found == kept
    if marking.first_verdicts(scheme, answers, found) returns first {
      if part.method.work_out(kept) returns :value(own) {
        prove if matches(part, answers[at], own) { first[at] is not :wrong(_) }
      }
    }
  }
}

proof fn their_values_are_found(
  parts: [Part],
  answers: [Answer],
  kept: [Number?],
  found: [Number?],
  end: Size,
) {
  require keeps_every_value(parts, answers, kept), found.size == parts.size, end <= parts.size
  require every at, part in parts { marking.is_kept(found[at], part, answers[at], found[..at]) }

  claim found[..end] == kept[..end]

  if end > 0 { their_values_are_found(parts, answers, kept, found, end - 1) }
}
