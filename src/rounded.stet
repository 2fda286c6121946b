// A part is marked `exact` because its true value is tidy, but an earlier mistake can lead to one
// such as sqrt(32). This decides when an answer may be such a value, correctly rounded.
import ./decimals
import ./fraction { Fraction }
import ./number { Number }
import ./ratio { Ratio }
import ./rounding_laws

// README.md's rule, with its two exceptions.
pub spec fn allows(answer: Fraction, value: Number, true_value: Number) -> Bool {
  is_rounding_of(answer, value.exact_or_18_figures().value())
    and not counts_as_true(value, true_value)
    and (not true_value.is_exact or true_value.in_full().is_decimal())
}

spec fn counts_as_true(value: Number, true_value: Number) -> Bool {
  (own, truth) = (value.in_full(), true_value.in_full())
  if value.is_exact and true_value.is_exact { return own.equals(truth) }
  own.to_figures(13).equals(truth.to_figures(13))
}

pub spec fn is_rounding_of(answer: Fraction, value: Fraction) -> Bool {
  opaque

  any places: Int { is_rounding_to(places, answer, value) }
}

// It has to keep every whole digit, and at least three significant figures.
spec fn is_rounding_to(places: Int, answer: Fraction, value: Fraction) -> Bool {
  places >= 0
    and value.leading_exponent() + 1 + places >= 3
    and answer.equals(value.to_places(places))
}

pub fn accepts(answer: Ratio, value: Number, true_value: Number) -> Bool {
  claim result == allows(answer.value(), value, true_value)

  // It's never a rounding of a value that's further than the computer's error from the real one.
  claim if result {
    any real: Fraction { value.may_be(real) and is_rounding_of(answer.value(), real) }
  }

  not is_true_value(value, true_value)
    and rounds_to(value.exact_or_18_figures(), answer)
    and (not true_value.is_exact or true_value.as_ratio().is_decimal())
}

// Beside an approximate value, an exact one is rounded too, or 5/13 would differ from 5 /
// sqrt(169).
fn is_true_value(value: Number, true_value: Number) -> Bool {
  claim result == counts_as_true(value, true_value)

  if value.is_exact and true_value.is_exact {
    return value.as_ratio().equals(true_value.as_ratio())
  }

  (own, truth) = (value.to_13_figures(), true_value.to_13_figures())
  own.equals(truth)
}

fn rounds_to(value: Ratio, answer: Ratio) -> Bool {
  claim result == is_rounding_of(answer.value(), value.value())

  fewest = max(value.places_for(3), 0)
  if answer.equals(value) {
    proof only_a_decimal_rounds_to_itself(answer.value(), value.value(), fewest)
    return value.is_decimal()
  }

  // Rounding leaves a gap that starts after its last place. If that's more than two places after,
  // the places in between are zeros, so only two roundings have to be tried.
  gap = answer.place_of_gap(value)
  prove every places: Int {
    if is_rounding_to(places, answer.value(), value.value()) {
      is_rounding_to(gap - 1, answer.value(), value.value())
        or is_rounding_to(gap - 2, answer.value(), value.value())
    }
  } by {
    decimals.a_rounding_reaches_its_gap(answer.value(), value.value(), places)
  }

  (gap - 1 >= fewest and answer.equals(value.to_places(gap - 1)))
    or (gap - 2 >= fewest and answer.equals(value.to_places(gap - 2)))
}

proof fn only_a_decimal_rounds_to_itself(answer: Fraction, value: Fraction, fewest: Int) {
  require answer.equals(value)
  require fewest == max(2 - value.leading_exponent(), 0), fewest <= Int.max_value()

  claim is_rounding_of(answer, value) == value.is_decimal()

  prove every places: Int {
    if places >= 0 and value.equals(value.to_places(places)) {
      is_rounding_to(max(places, fewest), answer, value)
    }
  } by {
    decimals.more_places_change_nothing(value, places, max(places, fewest))
  }
}

// A second mistake can't pass for rounding if it's out by more than a half, or by more than 0.5%.
pub proof fn a_rounding_is_near(answer: Fraction, value: Fraction) {
  require is_rounding_of(answer, value)

  claim is_near(answer, value)

  prove every places: Int {
    if is_rounding_to(places, answer, value) { is_near(answer, value) }
  } by {
    three_figures_are_near(places, answer, value)
  }
}

spec fn is_near(answer: Fraction, value: Fraction) -> Bool {
  half = Fraction { top: 1, bottom: 2 }
  answer.is_within(half, value) and answer.is_within(value.abs().times(half.percent()), value)
}

proof fn three_figures_are_near(places: Int, answer: Fraction, value: Fraction) {
  require is_rounding_to(places, answer, value)

  claim is_near(answer, value)

  (gap, most) = (answer.minus(value).abs(), fraction.half_a_unit(places))
  half = Fraction { top: 1, bottom: 2 }
  fraction.rounding_moves_at_most_half_a_unit(value, places)
  fraction.equals_are_as_near(value.to_places(places), answer, most, value)
  fraction.order_is_transitive(gap, most, half)
  if value.top != 0 {
    // The value is at least 100 units of the last place.
    rounding_laws.powers_keep_order(2 - places, value.leading_exponent())
    rounding_laws.exponents_add(2 - places, places)
    prove most.is_at_most(value.abs().times(half.percent()))
  }
}
