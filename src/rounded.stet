// A part is marked `exact` because its true value is tidy, but an earlier mistake can lead to one
// such as sqrt(32). This decides when an answer may be such a value, correctly rounded.
import ./fraction { Fraction }
import ./number { Number }
import ./ratio { Ratio }

// README.md's rule, with its two exceptions.
pub spec fn allows(answer: Fraction, value: Number, true_value: Number) -> Bool {
  is_rounding_of(answer, value.settled().value())
    and not value.settled().value().equals(true_value.settled().value())
    and (not true_value.is_exact or true_value.in_full().is_decimal())
}

pub spec fn is_rounding_of(answer: Fraction, value: Fraction) -> Bool {
  opaque

  any places: Int { is_rounding_to(places, answer, value) }
}

// It has to keep every whole digit, and at least three significant figures.
spec fn is_rounding_to(places: Int, answer: Fraction, value: Fraction) -> Bool {
  places >= 0
    and value.leading_exponent() + 1 + places >= 3
    and answer.equals(value.to_places(places))
}

pub fn accepts(answer: Ratio, value: Number, true_value: Number) -> Bool {
  claim result == allows(answer.value(), value, true_value)

  (settled, truth) = (value.settled(), true_value.settled())
  not settled.equals(truth)
    and rounds_to(settled, answer)
    and (not true_value.is_exact or truth.is_decimal())
}

fn rounds_to(value: Ratio, answer: Ratio) -> Bool {
  claim result == is_rounding_of(answer.value(), value.value())

  if answer.equals(value) { return value.is_decimal() }

  // Rounding leaves a gap that starts after its last place. If that's more than two places after,
  // the places in between are zeros, so only two roundings have to be tried.
  gap = answer.place_of_gap(value)
  fewest = max(value.places_for(3), 0)
  [gap - 1, gap - 2].any(places => places >= fewest and answer.equals(value.to_places(places)))
}
