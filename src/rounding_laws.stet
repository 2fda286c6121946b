// General facts about rounding and powers of ten, for other proofs to use: rounding never puts two
// numbers out of order, and rounding again changes nothing. None of this runs.
import big
import ./fraction { Fraction, equals_compare_alike, order_is_transitive, power_of_ten }

pub proof fn places_keep_order(x: Fraction, y: Fraction, places: Int) {
  claim if x.is_at_most(y) { x.to_places(places).is_at_most(y.to_places(places)) }

  if x.is_at_most(y) {
    scale = power_of_ten(places)
    prove x.times(scale).is_at_most(y.times(scale))
    wholes_keep_order(x.times(scale), y.times(scale))
  }
}

proof fn wholes_keep_order(x: Fraction, y: Fraction) {
  claim if x.is_at_most(y) { x.nearest_whole() <= y.nearest_whole() }
}

pub proof fn rounding_again_changes_nothing(x: Fraction, places: Int) {
  claim x.to_places(places).to_places(places).equals(x.to_places(places))

  fraction.only_one_whole_is_nearest(
    x.to_places(places).times(power_of_ten(places)),
    x.times(power_of_ten(places)).nearest_whole(),
  )
}

pub proof fn figures_keep_order(x: Fraction, y: Fraction, figures: Int) {
  require figures > 0

  claim if x.is_at_most(y) { x.to_figures(figures).is_at_most(y.to_figures(figures)) }

  if x.is_at_most(y) {
    if x.top > 0 {
      // This is the main case, and two negative numbers are its mirror image.
      positive_figures_keep_order(x, y, figures)
    } else if y.top < 0 {
      positive_figures_keep_order(y.negated(), x.negated(), figures)
      figures_ignore_sign(x, figures)
      figures_ignore_sign(y, figures)
    } else {
      prove x.to_figures(figures).top <= 0 and y.to_figures(figures).top >= 0
    }
  }
}

pub proof fn equals_round_alike(x: Fraction, y: Fraction, figures: Int) {
  require figures > 0

  claim if x.equals(y) { x.to_figures(figures).equals(y.to_figures(figures)) }

  figures_keep_order(x, y, figures)
  figures_keep_order(y, x, figures)
}

proof fn figures_ignore_sign(x: Fraction, figures: Int) {
  claim x.negated().to_figures(figures) == x.to_figures(figures).negated()

  prove x.negated().leading_exponent() == x.leading_exponent()
}

proof fn positive_figures_keep_order(x: Fraction, y: Fraction, figures: Int) {
  require figures > 0, x.top > 0, x.is_at_most(y)

  claim x.to_figures(figures).is_at_most(y.to_figures(figures))

  (first, last) = (x.leading_exponent(), y.leading_exponent())
  exponents_keep_order(x, y)
  if first == last {
    places_keep_order(x, y, figures - 1 - first)
  } else {
    figures_stay_in_their_decade(x, figures)
    figures_stay_in_their_decade(y, figures)
    powers_keep_order(first + 1, last)
  }
}

pub proof fn figures_again_change_nothing(x: Fraction, figures: Int) {
  require figures > 0

  claim x.to_figures(figures).to_figures(figures).equals(x.to_figures(figures))

  if x.top != 0 {
    positive_figures_again(x.abs(), figures)
    figures_ignore_sign(x.to_figures(figures), figures)
  }
}

proof fn positive_figures_again(x: Fraction, figures: Int) {
  require figures > 0, x.top > 0

  claim x.to_figures(figures).to_figures(figures).equals(x.to_figures(figures))

  (exponent, rounded) = (x.leading_exponent(), x.to_figures(figures))
  figures_stay_in_their_decade(x, figures)
  next = power_of_ten(exponent + 1)
  if next.is_at_most(rounded) {
    // It went up to a power of ten, as 9.996 does to three figures.
    prove not power_of_ten(exponent + 2).is_at_most(next)
    only_one_exponent_leads(rounded, exponent + 1)
    places = figures - 2 - exponent
    places_keep_order(rounded, next, places)
    places_keep_order(next, rounded, places)
    a_power_is_round(exponent + 1, places)
    equals_compare_alike(rounded.to_places(places), next.to_places(places), rounded, next)
  } else {
    only_one_exponent_leads(rounded, exponent)
    rounding_again_changes_nothing(x, figures - 1 - exponent)
  }
}

proof fn figures_stay_in_their_decade(x: Fraction, figures: Int) {
  require figures > 0, x.top > 0

  claim x.to_figures(figures)
    .is_between(power_of_ten(x.leading_exponent()), power_of_ten(x.leading_exponent() + 1))

  exponent = x.leading_exponent()
  (low, high, places) = (power_of_ten(exponent), power_of_ten(exponent + 1), figures - 1 - exponent)

  // Rounding keeps x between two powers of ten, which it leaves alone.
  places_keep_order(low, x, places)
  places_keep_order(x, high, places)
  a_power_is_round(exponent, places)
  a_power_is_round(exponent + 1, places)
}

proof fn a_power_is_round(exponent: Int, places: Int) {
  require exponent + places >= 0

  claim power_of_ten(exponent).to_places(places).equals(power_of_ten(exponent))

  exponents_add(exponent, places)
  fraction.only_one_whole_is_nearest(
    power_of_ten(exponent).times(power_of_ten(places)),
    big.power(10, exponent + places),
  )
}

pub proof fn exponents_add(a: Int, b: Int) {
  require a + b >= 0

  claim power_of_ten(a).times(power_of_ten(b)).equals(fraction.whole(big.power(10, a + b)))

  if a < 0 {
    big.exponents_add(10, -a, a + b)
  } else if b < 0 {
    big.exponents_add(10, -b, a + b)
  } else {
    big.exponents_add(10, a, b)
  }
}

pub proof fn powers_keep_order(a: Int, b: Int) {
  claim if a <= b { power_of_ten(a).is_at_most(power_of_ten(b)) }

  if a <= b { exponents_add(-a, b) }
}

proof fn only_one_exponent_leads(x: Fraction, exponent: Int) {
  require x.top > 0, x.starts_at(exponent)

  claim x.leading_exponent() == exponent

  found = x.leading_exponent()
  powers_keep_order(exponent + 1, found)
  powers_keep_order(found + 1, exponent)
}

proof fn exponents_keep_order(x: Fraction, y: Fraction) {
  require x.top > 0, x.is_at_most(y)

  claim y.top > 0 and x.leading_exponent() <= y.leading_exponent()

  (first, last) = (x.leading_exponent(), y.leading_exponent())
  powers_keep_order(last + 1, first)
  order_is_transitive(power_of_ten(first), x, y)
}
