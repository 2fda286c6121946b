// The page doesn't always show the digits that a candidate went on from. This estimates whether an
// answer could be sound work from those digits, which only a human with the script can settle.
import ./fraction
import ./marking { Answer }
import ./meanings
import ./number { Number }
import ./ratio { Ratio }
import ./scheme { Method, Scheme }
import ./tolerance { Tolerance }

const zero = number.exact(ratio.whole(0))

// Whether each part is in doubt. A part that isn't `earned` is marked wrong or flagged. `values` is
// what the answers can stand for, and only has to cover those that a wrong answer depends on.
pub fn find(scheme: Scheme, earned: [Bool], values: [List<Number>]) -> List<Bool> {
  require earned.size == scheme.parts.size, values.size == earned.size

  claim result.size == earned.size

  // Doubt starts at too many choices or at marks that weren't earned, and reaches all that follows.
  claim every at, part in scheme.parts {
    result[at]
      == (meanings.has_too_many_choices(part, values) or any input in part.method.inputs {
        input is :part(used) and (result[used] or not earned[used])
      })
  }

  var in_doubt = List<Bool>()
  for part in scheme.parts {
    inherits = part.method.used_parts().any(used => in_doubt[used] or not earned[used])
    in_doubt.push(inherits or meanings.has_too_many_choices(part, values))
  }

  in_doubt
}

// Whether a part's answer matches a value within the spread of `own`, which is what its formula
// gives from the written answers.
pub fn is_close(scheme: Scheme, answers: [Answer], at: Size, own: Number) -> Bool {
  // Answers to `exact` parts have no margin, so they never excuse a miss.
  claim if uses_only_exact_parts(scheme, scheme.parts[at].method) { not result }

  part = scheme.parts[at]
  :number(given) = answers[at] else return false
  reach = spread(scheme, answers, part.method, own)
  not reach.is_zero() and part.tolerance.accepts_near(given, own, reach)
}

pub proof fn close_is_within_the_spread(scheme: Scheme, answers: [Answer], at: Size, own: Number) {
  require at < scheme.parts.size, at < answers.size

  spec part = scheme.parts[at]
  claim if is_close(scheme, answers, at, own) returns is_found {
    if answers[at] is :number(given) {
      arguments = written_arguments(part.method, answers)
      reach = spread_of_first(arguments.size, scheme, part.method, arguments, own)
      is_found == (not reach.is_zero() and part.tolerance.accepts_near(given, own, reach))
    } else {
      not is_found
    }
  }
}

spec fn uses_only_exact_parts(scheme: Scheme, method: Method) -> Bool {
  every input in method.inputs {
    if input is :part(used) {
      used < scheme.parts.size and scheme.parts[used].tolerance is :exact
    }
  }
}

// How far a written answer may be from the value that was in the calculator.
pub fn margin_of(rule: Tolerance, answer: Ratio) -> Ratio {
  claim result.value().equals(match rule {
    :exact => fraction.whole(0)
    :within(amount) => amount.value()
    :percent(share) => answer.value().abs().times(share.value().percent())
    :places(n) => fraction.half_a_unit(n)
    :figures(_) if answer.value().top == 0 => fraction.whole(0)
    :figures(n) => fraction.half_a_unit(n - 1 - answer.value().leading_exponent())
  })

  match rule {
    :exact => ratio.whole(0)
    :within(amount) => amount
    :percent(share) => answer.abs().times(share).times(tolerance.hundredth)
    :places(n) => half_a_unit(n)
    :figures(_) if answer.is_zero() => ratio.whole(0)
    :figures(n) => half_a_unit(answer.places_for(n))
  }
}

fn half_a_unit(place: Int) -> Ratio {
  claim result.value().equals(fraction.half_a_unit(place))

  ratio.whole(5).times(ratio.power_of_ten(-place - 1))
}

fn written_arguments(method: Method, answers: [Answer]) -> List<Number> {
  claim result.size == method.inputs.size and every at, input in method.inputs {
    match input {
      :fixed(value) => result[at] == value
      :part(used) => answers[used].value() == result[at]
    }
  }

  method.inputs.map(input => match input {
    :fixed(value) => value
    :part(used) => answers[used].value() else panic("`own` was worked out from a number")
  })
}

// README.md's spread, from the first `count` of a formula's names.
spec fn spread_of_first(
  count: Int,
  scheme: Scheme,
  method: Method,
  arguments: [Number],
  own: Number,
) -> Number {
  if count <= 0 or count > method.inputs.size or count > arguments.size { return zero }
  position = count - 1
  others = spread_of_first(position, scheme, method, arguments, own)
  :part(used) = method.inputs[position] else return others
  source = scheme.parts.get(used) else return others
  margin = margin_of(source.tolerance, arguments[position].as_ratio())
  if margin.is_zero() { return others }
  others.shifted_by(change_within(margin, position, method, arguments, own))
}

// One argument is moved by `margin` each way, with the others left as they are.
spec fn change_within(
  margin: Ratio,
  position: Int,
  method: Method,
  arguments: [Number],
  own: Number,
) -> Number {
  require 0 <= position < arguments.size

  written = arguments[position].as_ratio()
  larger(
    change(method, arguments.with_item_at(position, number.exact(written.minus(margin))), own),
    change(method, arguments.with_item_at(position, number.exact(written.plus(margin))), own),
  )
}

// Adds up how far each answer that the formula uses can move its value from `own`.
fn spread(scheme: Scheme, answers: [Answer], method: Method, own: Number) -> Number {
  claim result
    == spread_of_first(method.inputs.size, scheme, method, written_arguments(method, answers), own)
  claim if uses_only_exact_parts(scheme, method) { result == zero }

  var arguments = written_arguments(method, answers), total = zero
  spec written = arguments
  for position, input in method.inputs {
    invariant arguments == written
    invariant total == spread_of_first(position, scheme, method, written, own)

    :part(used) = input else continue
    margin = margin_of(scheme.parts[used].tolerance, arguments[position].as_ratio())
    if margin.is_zero() { continue }

    total = total.shifted_by(larger_change(method, edit arguments, position, margin, own))
  }

  total
}

// Moves one argument down by `margin` and then up. It's put back, as a copy of them all is slow.
fn larger_change(
  method: Method,
  edit arguments: List<Number>,
  position: Size,
  margin: Ratio,
  own: Number,
) -> Number {
  require position < arguments.size

  claim arguments == old arguments
  claim result == change_within(margin, position, method, old arguments, own)

  written = arguments[position].as_ratio()
  original = replace(edit arguments[position], number.exact(written.minus(margin)))
  prove arguments == (old arguments).with_item_at(position, number.exact(written.minus(margin)))
  down = change(method, arguments, own)
  arguments[position] = number.exact(written.plus(margin))
  prove arguments == (old arguments).with_item_at(position, number.exact(written.plus(margin)))
  up = change(method, arguments, own)
  arguments[position] = original
  larger(down, up)
}

// How far the formula's value is from `own`, or none if it's impossible.
fn change(method: Method, arguments: [Number], own: Number) -> Number? {
  claim if method.apply(arguments) is :value(value) {
    result == value.shifted_by(own.negated()).abs()
  } else {
    result is none
  }

  :value(value) = method.apply(arguments) else return none
  value.shifted_by(own.negated()).abs()
}

// It skips a move that's impossible, and is zero if both are. Changes that agree to 13 figures tie.
fn larger(take down: Number?, take up: Number?) -> Number {
  spec changes = [old down, old up].filter_map(each => each)
  claim if changes.is_empty() { result == zero } else { changes.has(result) }
  claim if old down is some(first) and old up is some(second) {
    result
      == if first.exact_or_13_figures().value().is_at_most(second.exact_or_13_figures().value()) {
        second
      } else {
        first
      }
  }

  first = down else return up else zero
  if up is some(second) and first.exact_or_13_figures().is_at_most(second.exact_or_13_figures()) {
    second
  } else {
    first
  }
}
