// The proofs that a few roundings are enough to tell whether a number is a decimal, or is another
// one rounded, and of how little a long rounding moves it. None of this runs.
import big
import ./fraction { Fraction, half_a_unit, power_of_ten }
import ./rounding_laws

// An answer that's `value` rounded to these places has its gap after them. It's also the value
// rounded to any more places, if they stop two before the gap.
pub proof fn a_rounding_reaches_its_gap(answer: Fraction, value: Fraction, places: Int) {
  require places >= 0, answer.equals(value.to_places(places)), not answer.equals(value)

  spec gap = -answer.minus(value).leading_exponent()
  claim places < gap
  claim if places <= gap - 2 { answer.equals(value.to_places(gap - 2)) }

  fraction.rounding_moves_at_most_half_a_unit(value, places)
  fraction.equals_are_as_near(value.to_places(places), answer, half_a_unit(places), value)
  rounding_laws.powers_keep_order(-places, -gap)
  if places <= gap - 2 {
    more = gap - 2
    units = value.times(power_of_ten(places)).nearest_whole()

    // The answer is a whole number of units in its last place.
    prove answer.top * big.power(10, places) == units * answer.bottom
    more_places_fit(answer, places, units, more)
    the_nearest_is_the_rounding(answer, value, more, units * big.power(10, more - places))
  }
}

// Whether `x` is just this many units of that decimal place.
spec fn has_units(x: Fraction, places: Int, units: Int) -> Bool {
  x.top * big.power(10, places) == units * x.bottom
}

proof fn more_places_fit(x: Fraction, places: Int, units: Int, more: Int) {
  require 0 <= places <= more, has_units(x, places, units)

  claim has_units(x, more, units * big.power(10, more - places))
}

proof fn the_nearest_is_the_rounding(answer: Fraction, value: Fraction, places: Int, units: Int) {
  require places >= 0, has_units(answer, places, units)
  require not power_of_ten(-places - 1).is_at_most(answer.minus(value).abs())

  claim answer.equals(value.to_places(places))

  scale = big.power(10, places)
  error = units * value.bottom - value.top * scale
  prove 10 * error.abs() * answer.bottom < value.bottom * answer.bottom
  fraction.only_one_whole_is_nearest(value.times(power_of_ten(places)), units)
}

pub proof fn more_places_change_nothing(x: Fraction, places: Int, more: Int) {
  require 0 <= places <= more, x.equals(x.to_places(places))

  claim x.equals(x.to_places(more))

  units = x.times(power_of_ten(places)).nearest_whole()
  more_places_fit(x, places, units, more)
  the_nearest_is_the_rounding(x, x, more, units * big.power(10, more - places))
}

pub proof fn eighteen_figures_are_near(x: Fraction, rounded: Fraction) {
  require rounded.equals(x.to_figures(18))

  claim rounded.is_within_share(power_of_ten(-17), x)

  places = 17 - x.leading_exponent()
  fraction.rounding_moves_at_most_half_a_unit(x, places)
  fraction.equals_are_as_near(x.to_places(places), rounded, half_a_unit(places), x)
  if x.top != 0 {
    // The value is at least 1e17 units of the last place.
    rounding_laws.exponents_add(x.leading_exponent(), places)
    reach = x.abs().times(power_of_ten(-17))
    prove half_a_unit(places).is_at_most(reach)
  }
}

// Each place that a decimal needs takes a 2 or a 5 out of its denominator.
pub proof fn a_place_for_each_bit_is_enough(x: Fraction, bits: Int) {
  require bits >= 0, x.bottom < big.power(2, bits)

  claim x.is_decimal() == x.equals(x.to_places(bits))

  prove every places: Int {
    if places >= 0 and x.equals(x.to_places(places)) { x.equals(x.to_places(bits)) }
  } by {
    units = x.times(power_of_ten(places)).nearest_whole()
    the_nearest_is_the_rounding(x, x, bits, units_at(bits, x, places, units))
  }
}

// How many units of the place `bits` are in `x`, given how many of another place are.
spec fn units_at(bits: Int, x: Fraction, places: Int, units: Int) -> Int {
  require bits >= 0, x.bottom < big.power(2, bits), places >= 0, has_units(x, places, units)
  decreases bits + places

  claim has_units(x, bits, result)

  if places == 0 { return units * big.power(10, bits) }
  if x.bottom % 2 == 0 {
    return 5 * units_at(bits - 1, Fraction { top: x.top, bottom: x.bottom / 2 }, places, 2 * units)
  }

  if x.bottom % 5 == 0 {
    return 2 * units_at(bits - 1, Fraction { top: x.top, bottom: x.bottom / 5 }, places, 5 * units)
  }

  prove units % 2 == 0
  prove units % 5 == 0 by { cases x.bottom % 5 }
  units_at(bits, x, places - 1, units / 10)
}
