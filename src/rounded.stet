// A part is marked `exact` because its true value is tidy, but an earlier mistake can lead to one
// such as sqrt(32). This decides when an answer may be such a value, correctly rounded.
import ./fraction { Fraction }
import ./number { Number }

// README.md's rule, with its two exceptions.
pub spec fn allows(answer: Fraction, value: Number, true_value: Number) -> Bool {
  is_rounding_of(answer, value.settled().value())
    and not value.settled().value().equals(true_value.settled().value())
    and (not true_value.is_exact or true_value.in_full().is_decimal())
}

pub spec fn is_rounding_of(answer: Fraction, value: Fraction) -> Bool {
  opaque

  any places: Int { is_rounding_to(places, answer, value) }
}

// It has to keep every whole digit, and at least three significant figures.
spec fn is_rounding_to(places: Int, answer: Fraction, value: Fraction) -> Bool {
  places >= 0
    and value.leading_exponent() + 1 + places >= 3
    and answer.equals(value.to_places(places))
}
