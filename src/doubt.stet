// The page doesn't always show the digits that a candidate went on from. This estimates whether an
// answer could be sound work from those digits, which only a human with the script can settle.
import ./marking { Answer }
import ./meanings
import ./number { Number }
import ./ratio
import ./scheme { Part, Scheme }

const zero = number.exact(ratio.whole(0))

// Whether each part is in doubt. A part that isn't `earned` is marked wrong or flagged. `values` is
// what the answers can stand for, and only has to cover those that a wrong answer depends on.
pub fn find(scheme: Scheme, earned: [Bool], values: [List<Number>]) -> List<Bool> {
  require earned.size == scheme.parts.size

  claim result.size == earned.size

  // Doubt starts at too many choices or at marks that weren't earned, and reaches all that follows.
  claim every at, part in scheme.parts {
    result[at]
      == (meanings.has_too_many_choices(part, values) or any input in part.method.inputs {
        input is :part(used) and (result[used] or not earned[used])
      })
  }

  var in_doubt = List<Bool>()
  for part in scheme.parts {
    inherits = part.method.used_parts().any(used => in_doubt[used] or not earned[used])
    in_doubt.push(inherits or meanings.has_too_many_choices(part, values))
  }

  in_doubt
}

// Whether a part's answer matches a value within the spread of `own`, which is what its formula
// gives from the written answers.
pub fn is_close(scheme: Scheme, answers: [Answer], at: Size, own: Number) -> Bool {
  part = scheme.parts[at]
  :number(given) = answers[at] else return false
  reach = spread(scheme, answers, part, own)
  not reach.settled().is_zero() and part.tolerance.accepts_near(given, own, reach)
}

// Adds up how far each answer that the part uses can move its value from `own`.
fn spread(scheme: Scheme, answers: [Answer], part: Part, own: Number) -> Number {
  var arguments = part.method.inputs.map(input => match input {
    :fixed(value) => value
    :part(used) => answers[used].value() else panic("`own` was worked out from a number")
  })

  var total = zero
  for position, input in part.method.inputs {
    :part(used) = input else continue
    written = arguments[position].settled()
    margin = scheme.parts[used].tolerance.margin(written)
    if margin.is_zero() { continue }

    var larger = zero
    for moved in [written.minus(margin), written.plus(margin)] {
      arguments[position] = number.exact(moved)
      :value(value) = part.method.apply(arguments) else continue
      change = value.shifted_by(own.negated()).abs()
      if larger.settled().is_at_most(change.settled()) { larger = change }
    }

    arguments[position] = number.exact(written)
    total = total.shifted_by(larger)
  }

  total
}
