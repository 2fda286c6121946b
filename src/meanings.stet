// What a candidate's answers can stand for. At each step they may retype an earlier answer from the
// page, or go on from the value that's still in their calculator.
import ./choices
import ./marking { Answer, is_true }
import ./number { Number }
import ./ratio { Ratio }
import ./scheme { Method, Part, Scheme }

// The values that each of a formula's names can have, if `meanings` has those of the parts.
pub spec fn options_in(method: Method, meanings: [List<Number>]) -> [List<Number>] {
  method.inputs.map(input => match input {
    :fixed(value) => [value]
    :part(at) => if at < meanings.size { meanings[at] } else { [] }
  })
}

pub spec fn has_few_choices(part: Part, meanings: [List<Number>]) -> Bool {
  choices.count(options_in(part.method, meanings), part.method.inputs.size) <= 200
}

// Whether the part's formula gives `value` for some choice, and the answer matches it.
pub spec fn can_reach(part: Part, given: Ratio, meanings: [List<Number>], value: Number) -> Bool {
  any arguments: List<Number> {
    choices.is_choice(options_in(part.method, meanings), arguments)
      and matching_value(part, given, arguments) == value
  }
}

// Whether `values` has just what the answer can stand for, and nothing twice.
pub spec fn are_meanings(
  values: [Number],
  part: Part,
  answer: Answer,
  kept: Number?,
  earlier: [List<Number>],
) -> Bool {
  :number(given) = answer else return values.is_empty()
  values.all_distinct(value => value)
    and values.first() == number.exact(given)
    and (kept is not some(value) or values.has(value))
    and (values.has(part.true_value) or not is_true(part, answer))
    and (every value in values {
      value == number.exact(given)
        or kept == value
        or (value == part.true_value and is_true(part, answer))
        or can_reach(part, given, earlier, value)
    })
    and (not has_few_choices(part, earlier) or every value: Number {
      if can_reach(part, given, earlier, value) { values.has(value) }
    })
}

// Lists what each answer can stand for, starting with the number written. Trying every choice is
// slow, so a part gets an empty list unless one that `is_wrong` so far depends on it.
pub fn find(
  scheme: Scheme,
  answers: [Answer],
  kept: [Number?],
  is_wrong: [Bool],
) -> List<List<Number>> {
  require answers.size == scheme.parts.size, kept.size == answers.size
  require is_wrong.size == answers.size

  claim result.size == answers.size
  claim every at, part in scheme.parts {
    if needed_parts(scheme, is_wrong)[at] {
      are_meanings(result[at], part, answers[at], kept[at], result[..at])
    } else {
      result[at].is_empty()
    }
  }

  is_needed = needed_parts(scheme, is_wrong)
  var meanings = List<List<Number>>()
  for at, part in scheme.parts {
    invariant meanings.size == at and every done in 0..at {
      if is_needed[done] {
        are_meanings(
          meanings[done],
          scheme.parts[done],
          answers[done],
          kept[done],
          meanings[..done],
        )
      } else {
        meanings[done].is_empty()
      }
    }

    spec earlier = meanings
    meanings.push(
      if is_needed[at] { meanings_of(part, answers[at], kept[at], meanings) } else { [] }
    )

    // The prover can do without these, but takes far longer.
    prove meanings[..at] == earlier
    prove every done in 0..at { meanings[..done] == earlier[..done] }
  }

  meanings
}

// Whether each part is used by one that's wrong so far, directly or through others.
pub fn needed_parts(scheme: Scheme, is_wrong: [Bool]) -> List<Bool> {
  require is_wrong.size == scheme.parts.size

  claim result.size == is_wrong.size
  claim every at, part in scheme.parts {
    if result[at] or is_wrong[at] { uses_only(part.method, result) }
  }

  var is_needed = List.filled(scheme.parts.size, false)
  for at, part in reverse scheme.parts {
    if is_needed[at] or is_wrong[at] {
      for used in part.method.used_parts() { is_needed[used] = true }
    }
  }

  is_needed
}

pub spec fn uses_only(method: Method, is_included: [Bool]) -> Bool {
  every input in method.inputs {
    if input is :part(at) { at < is_included.size and is_included[at] }
  }
}

fn meanings_of(part: Part, answer: Answer, kept: Number?, earlier: [List<Number>]) -> List<Number> {
  claim are_meanings(result, part, answer, kept, earlier)

  :number(given) = answer else return []
  var values: List<Number> = [number.exact(given)]
  if part.tolerance.accepts(given, part.true_value) { values.push_unique(part.true_value) }

  // It's among the matching values too, unless the part has too many choices.
  if kept is some(value) { values.push_unique(value) }

  spec others = values
  matching = matching_values(part, given, earlier)
  for at, value in matching {
    invariant values.all_distinct(each => each) and values.first() == number.exact(given)
    invariant every each in others { values.has(each) }
    invariant every done in 0..at { values.has(matching[done]) }

    values.push_unique(value)
  }

  values
}

// The values of a part's formula that `given` matches, from what the earlier answers can stand for.
pub fn matching_values(part: Part, given: Ratio, meanings: [List<Number>]) -> List<Number> {
  claim every value in result { can_reach(part, given, meanings, value) }
  claim if has_few_choices(part, meanings) {
    every value: Number {
      if can_reach(part, given, meanings, value) { result.has(value) }
    }
  }

  choices.within_limit(options(part.method, meanings))
    .filter_map(arguments => matching_value(part, given, arguments))
}

// The formula's value from these arguments, if it has one and `given` matches it.
pub fn matching_value(part: Part, given: Ratio, arguments: [Number]) -> Number? {
  claim if result is some(value) {
    part.method.apply(arguments) == :value(value) and part.accepts_own(given, value)
  }

  claim if part.method.apply(arguments) is :value(value) and part.accepts_own(given, value) {
    result == value
  }

  :value(value) = part.method.apply(arguments) else return none
  if part.accepts_own(given, value) { value } else { none }
}

pub fn has_too_many_choices(part: Part, meanings: [List<Number>]) -> Bool {
  claim result == choices.are_too_many(options_in(part.method, meanings))
  claim if has_few_choices(part, meanings) { not result }

  choices.are_too_many(options(part.method, meanings))
}

fn options(method: Method, meanings: [List<Number>]) -> List<List<Number>> {
  claim result == options_in(method, meanings)

  method.inputs.map(input => match input {
    :fixed(value) => [value]
    :part(at) => meanings[at]
  })
}
