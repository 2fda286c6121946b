// The proof that one mistake costs marks only once, whichever values are retyped or kept. It
// describes what a candidate did, and none of it runs.
import ./marking { Answer }
import ./meanings
import ./number { Number }
import ./scheme { Input, Part, Scheme }

// What a candidate typed for each of a formula's names, and what their calculator then held.
pub data Attempt { arguments: List<Number>, kept: Number }

// Whether `argument` is the given value, or else the earlier answer as it was written or kept.
pub spec fn is_retyped_or_kept(
  argument: Number,
  input: Input,
  answers: [Answer],
  attempts: [Attempt],
) -> Bool {
  match input {
    :fixed(value) => argument == value
    :part(at) => at < answers.size
      and at < attempts.size
      and (answers[at].value() == argument or attempts[at].kept == argument)
  }
}

// Whether they used the right formula on their own values, and wrote the result within tolerance.
pub spec fn is_sound(
  part: Part,
  answer: Answer,
  attempt: Attempt,
  answers: [Answer],
  attempts: [Attempt],
) -> Bool {
  answer is :number(given)
    and attempt.arguments.size == part.method.inputs.size
    and (every at, input in part.method.inputs {
      is_retyped_or_kept(attempt.arguments[at], input, answers, attempts)
    })
    and meanings.matching_value(part, given, attempt.arguments) == attempt.kept
}

// They wrote any number at all for the part `slip`, and worked soundly in all the others.
pub spec fn slips_only_at(
  slip: Size,
  parts: [Part],
  answers: [Answer],
  attempts: [Attempt],
) -> Bool {
  answers.size == parts.size and attempts.size == parts.size and every at, part in parts {
    if at == slip {
      answers[at].value() == attempts[at].kept
    } else {
      is_sound(part, answers[at], attempts[at], answers, attempts)
    }
  }
}

pub proof fn no_other_part_is_wrong(
  scheme: Scheme,
  answers: [Answer],
  attempts: [Attempt],
  slip: Size,
  at: Size,
) {
  require slips_only_at(slip, scheme.parts, answers, attempts), at < answers.size, at != slip

  claim if marking.mark(scheme, answers) returns verdicts {
    if marking.meanings_in(scheme, answers) returns values {
      if every part in scheme.parts { meanings.has_few_choices(part, values) } {
        verdicts[at] is not :wrong(_) | :no_response | :flagged(:close(_))
      }
    }
  }

  if marking.kept_values(scheme, answers) returns kept {
    if marking.first_verdicts(scheme, answers, kept) returns first {
      is_wrong = first.map(verdict => verdict is :wrong(_))
      if meanings.find(scheme, answers, kept, is_wrong) returns values {
        if meanings.needed_parts(scheme, is_wrong) returns is_needed {
          if is_wrong[at]
              and every part in scheme.parts { meanings.has_few_choices(part, values) } {
            kept_values_are_listed(scheme, answers, attempts, slip, kept, is_needed, values, at)
            sound_work_is_a_choice(
              scheme.parts[at],
              answers[at],
              attempts[at],
              answers,
              attempts,
              values,
            )
            prove marking.follows_some_choice(scheme.parts[at], answers[at], values)
          }
        }
      }
    }
  }
}

spec fn is_listed(answer: Answer, attempt: Attempt, values: [Number]) -> Bool {
  values.has(attempt.kept) and answer.value() is some(written) and values.has(written)
}

proof fn kept_values_are_listed(
  scheme: Scheme,
  answers: [Answer],
  attempts: [Attempt],
  slip: Size,
  kept: [Number?],
  is_needed: [Bool],
  values: [List<Number>],
  end: Size,
) {
  require slips_only_at(slip, scheme.parts, answers, attempts), end <= answers.size
  require kept.size == answers.size, is_needed.size == answers.size, values.size == answers.size
  require every part in scheme.parts { meanings.has_few_choices(part, values) }
  require every at, part in scheme.parts {
    if is_needed[at] {
      meanings.uses_only(part.method, is_needed)
        and meanings.are_meanings(values[at], part, answers[at], kept[at], values[..at])
    }
  }

  claim every at in 0..end {
    if is_needed[at] { is_listed(answers[at], attempts[at], values[at]) }
  }

  if end > 0 {
    last = end - 1
    part = scheme.parts[last]
    kept_values_are_listed(scheme, answers, attempts, slip, kept, is_needed, values, last)
    if is_needed[last] {
      if last != slip {
        prove meanings.options_in(part.method, values[..last])
          == meanings.options_in(part.method, values)
        sound_work_is_a_choice(
          part,
          answers[last],
          attempts[last],
          answers,
          attempts,
          values[..last],
        )
      }
    }
  }
}

proof fn sound_work_is_a_choice(
  part: Part,
  answer: Answer,
  attempt: Attempt,
  answers: [Answer],
  attempts: [Attempt],
  values: [List<Number>],
) {
  require is_sound(part, answer, attempt, answers, attempts)
  require every input in part.method.inputs {
    if input is :part(at) {
      at < values.size
        and at < answers.size
        and at < attempts.size
        and is_listed(answers[at], attempts[at], values[at])
    }
  }

  claim answer is :number(given) and meanings.can_reach(part, given, values, attempt.kept)
}
