// The proof that an answer outside a range can only match a value in it by matching an end. That
// comes down to rounding never putting two numbers out of order. None of this runs.
import big
import ./fraction { Fraction, equals_compare_alike, order_is_transitive, power_of_ten }
import ./tolerance { Tolerance }

pub proof fn the_ends_are_enough(rule: Tolerance, answer: Fraction, low: Fraction, high: Fraction) {
  claim if answer.is_between(low, high) { rule.allows_any_between(answer, low, high) }
  claim if rule.allows_any_between(answer, low, high) {
    is_in_range_or_matches_an_end(rule, answer, low, high)
  }

  prove every value: Fraction {
    if value.is_between(low, high) and rule.allows(answer, value) {
      is_in_range_or_matches_an_end(rule, answer, low, high)
    }
  } by {
    an_end_is_enough(rule, answer, low, value, high)
  }
}

pub spec fn is_in_range_or_matches_an_end(
  rule: Tolerance,
  answer: Fraction,
  low: Fraction,
  high: Fraction,
) -> Bool {
  answer.is_between(low, high)
    or (rule is not :exact and (rule.allows(answer, low) or rule.allows(answer, high)))
}

proof fn an_end_is_enough(
  rule: Tolerance,
  answer: Fraction,
  low: Fraction,
  value: Fraction,
  high: Fraction,
) {
  require low.is_at_most(value), value.is_at_most(high), rule.allows(answer, value)

  claim is_in_range_or_matches_an_end(rule, answer, low, high)

  if not answer.is_between(low, high) {
    end = if low.is_at_most(answer) { high } else { low }

    // The nearer end is on the way from the answer to the value.
    prove end.is_between(answer, value) or end.is_between(value, answer)
    if rule is :within(amount) {
      nearer_is_within(answer, end, value)

      // The end is no further away than the value, which is within the amount.
      order_is_transitive(answer.minus(end).abs(), answer.minus(value).abs(), amount.value())
    }

    if rule is :percent(share) {
      a_share_reaches_an_end(answer, share.value().percent(), low, value, high)
    }

    if rule is :places(n) {
      places_squeeze(answer, end, value, n)
      places_squeeze(answer, end, value, n + 1)
    }

    if rule is :figures(n) {
      figures_squeeze(answer, end, value, n)
      figures_squeeze(answer, end, value, n + 1)
    }
  }
}

proof fn nearer_is_within(answer: Fraction, end: Fraction, value: Fraction) {
  require end.is_between(answer, value) or end.is_between(value, answer)

  claim answer.minus(end).abs().is_at_most(answer.minus(value).abs())
}

proof fn a_share_reaches_an_end(
  answer: Fraction,
  share: Fraction,
  low: Fraction,
  value: Fraction,
  high: Fraction,
) {
  require value.is_between(low, high), not answer.is_between(low, high)
  require answer.is_within_share(share, value)

  claim answer.is_within_share(share, low) or answer.is_within_share(share, high)

  // Over a common denominator, they're all whole numbers.
  (a, l, v, h) = (answer.bottom, low.bottom, value.bottom, high.bottom)
  (given, least, middle, most) =
    (answer.top * l * v * h, low.top * a * v * h, value.top * a * l * h, high.top * a * l * v)
  scaling_keeps_shares(answer, share, low, v * h, given, least)
  scaling_keeps_shares(answer, share, value, l * h, given, middle)
  scaling_keeps_shares(answer, share, high, l * v, given, most)
  whole_share_reaches_an_end(given, share, least, middle, most)
}

spec fn reaches(answer: Int, share: Fraction, value: Int) -> Bool {
  (answer - value).abs() * share.bottom <= value.abs() * share.top
}

proof fn scaling_keeps_shares(
  answer: Fraction,
  share: Fraction,
  value: Fraction,
  scale: Int,
  scaled_answer: Int,
  scaled_value: Int,
) {
  require scale > 0
  require scaled_answer == answer.top * value.bottom * scale,
    scaled_value == value.top * answer.bottom * scale

  claim answer.is_within_share(share, value) == reaches(scaled_answer, share, scaled_value)

  (gap, size) = (answer.minus(value).abs().top, value.abs().top * answer.bottom)
  prove (scaled_answer - scaled_value).abs() == gap * scale
  prove scaled_value.abs() == size * scale
  prove answer.is_within_share(share, value) == (gap * share.bottom <= size * share.top)
}

proof fn whole_share_reaches_an_end(answer: Int, share: Fraction, low: Int, value: Int, high: Int) {
  require low <= value <= high, not low <= answer <= high, reaches(answer, share, value)

  claim reaches(answer, share, low) or reaches(answer, share, high)
}

proof fn places_squeeze(answer: Fraction, end: Fraction, value: Fraction, places: Int) {
  require end.is_between(answer, value) or end.is_between(value, answer)

  claim if answer.to_places(places).equals(value.to_places(places)) {
    answer.to_places(places).equals(end.to_places(places))
  }

  claim if answer.equals(value.to_places(places)) { answer.equals(end.to_places(places)) }

  places_keep_order(answer, end, places)
  places_keep_order(end, answer, places)
  places_keep_order(end, value, places)
  places_keep_order(value, end, places)
  places_keep_order(value.to_places(places), answer, places)
  places_keep_order(answer, value.to_places(places), places)
  rounding_again_changes_nothing(value, places)
}

proof fn figures_squeeze(answer: Fraction, end: Fraction, value: Fraction, figures: Int) {
  require figures > 0, end.is_between(answer, value) or end.is_between(value, answer)

  claim if answer.to_figures(figures).equals(value.to_figures(figures)) {
    answer.to_figures(figures).equals(end.to_figures(figures))
  }

  claim if answer.equals(value.to_figures(figures)) { answer.equals(end.to_figures(figures)) }

  // The end is still between the other two once they're all rounded.
  figures_keep_order(answer, end, figures)

  // The answer may be above the end.
  figures_keep_order(end, answer, figures)

  // Then the value is below it.
  figures_keep_order(value, end, figures)

  // Otherwise the value is above it.
  figures_keep_order(end, value, figures)

  figures_keep_order(answer, value.to_figures(figures), figures)
  figures_keep_order(value.to_figures(figures), answer, figures)
  figures_again_change_nothing(value, figures)
  squeeze(
    answer,
    answer.to_figures(figures),
    end.to_figures(figures),
    value.to_figures(figures),
    value.to_figures(figures).to_figures(figures),
  )
}

// `first`, `middle` and `last` are the answer, the end and the value once they're rounded.
proof fn squeeze(
  answer: Fraction,
  first: Fraction,
  middle: Fraction,
  last: Fraction,
  last_again: Fraction,
) {
  require middle.is_between(first, last) or middle.is_between(last, first)
  require last_again.equals(last), if answer.equals(last) { first.equals(last_again) }

  claim if first.equals(last) { first.equals(middle) }
  claim if answer.equals(last) { answer.equals(middle) }
}

proof fn places_keep_order(x: Fraction, y: Fraction, places: Int) {
  claim if x.is_at_most(y) { x.to_places(places).is_at_most(y.to_places(places)) }

  if x.is_at_most(y) {
    scale = power_of_ten(places)
    prove x.times(scale).is_at_most(y.times(scale))
    wholes_keep_order(x.times(scale), y.times(scale))
  }
}

proof fn wholes_keep_order(x: Fraction, y: Fraction) {
  claim if x.is_at_most(y) { x.nearest_whole() <= y.nearest_whole() }
}

proof fn rounding_again_changes_nothing(x: Fraction, places: Int) {
  claim x.to_places(places).to_places(places).equals(x.to_places(places))

  fraction.only_one_whole_is_nearest(
    x.to_places(places).times(power_of_ten(places)),
    x.times(power_of_ten(places)).nearest_whole(),
  )
}

proof fn figures_keep_order(x: Fraction, y: Fraction, figures: Int) {
  require figures > 0

  claim if x.is_at_most(y) { x.to_figures(figures).is_at_most(y.to_figures(figures)) }

  if x.is_at_most(y) {
    if x.top > 0 {
      // This is the main case, and two negative numbers are its mirror image.
      positive_figures_keep_order(x, y, figures)
    } else if y.top < 0 {
      positive_figures_keep_order(y.negated(), x.negated(), figures)
      figures_ignore_sign(x, figures)
      figures_ignore_sign(y, figures)
    } else {
      prove x.to_figures(figures).top <= 0 and y.to_figures(figures).top >= 0
    }
  }
}

pub proof fn equals_round_alike(x: Fraction, y: Fraction, figures: Int) {
  require figures > 0

  claim if x.equals(y) { x.to_figures(figures).equals(y.to_figures(figures)) }

  figures_keep_order(x, y, figures)
  figures_keep_order(y, x, figures)
}

proof fn figures_ignore_sign(x: Fraction, figures: Int) {
  claim x.negated().to_figures(figures) == x.to_figures(figures).negated()

  prove x.negated().leading_exponent() == x.leading_exponent()
}

proof fn positive_figures_keep_order(x: Fraction, y: Fraction, figures: Int) {
  require figures > 0, x.top > 0, x.is_at_most(y)

  claim x.to_figures(figures).is_at_most(y.to_figures(figures))

  (first, last) = (x.leading_exponent(), y.leading_exponent())
  exponents_keep_order(x, y)
  if first == last {
    places_keep_order(x, y, figures - 1 - first)
  } else {
    figures_stay_in_their_decade(x, figures)
    figures_stay_in_their_decade(y, figures)
    powers_keep_order(first + 1, last)
  }
}

proof fn figures_again_change_nothing(x: Fraction, figures: Int) {
  require figures > 0

  claim x.to_figures(figures).to_figures(figures).equals(x.to_figures(figures))

  if x.top != 0 {
    positive_figures_again(x.abs(), figures)
    figures_ignore_sign(x.to_figures(figures), figures)
  }
}

proof fn positive_figures_again(x: Fraction, figures: Int) {
  require figures > 0, x.top > 0

  claim x.to_figures(figures).to_figures(figures).equals(x.to_figures(figures))

  (exponent, rounded) = (x.leading_exponent(), x.to_figures(figures))
  figures_stay_in_their_decade(x, figures)
  next = power_of_ten(exponent + 1)
  if next.is_at_most(rounded) {
    // It went up to a power of ten, as 9.996 does to three figures.
    prove not power_of_ten(exponent + 2).is_at_most(next)
    only_one_exponent_leads(rounded, exponent + 1)
    places = figures - 2 - exponent
    places_keep_order(rounded, next, places)
    places_keep_order(next, rounded, places)
    a_power_is_round(exponent + 1, places)
    equals_compare_alike(rounded.to_places(places), next.to_places(places), rounded, next)
  } else {
    only_one_exponent_leads(rounded, exponent)
    rounding_again_changes_nothing(x, figures - 1 - exponent)
  }
}

proof fn figures_stay_in_their_decade(x: Fraction, figures: Int) {
  require figures > 0, x.top > 0

  claim x.to_figures(figures)
    .is_between(power_of_ten(x.leading_exponent()), power_of_ten(x.leading_exponent() + 1))

  exponent = x.leading_exponent()
  (low, high, places) = (power_of_ten(exponent), power_of_ten(exponent + 1), figures - 1 - exponent)

  // Rounding keeps x between two powers of ten, which it leaves alone.
  places_keep_order(low, x, places)
  places_keep_order(x, high, places)
  a_power_is_round(exponent, places)
  a_power_is_round(exponent + 1, places)
}

proof fn a_power_is_round(exponent: Int, places: Int) {
  require exponent + places >= 0

  claim power_of_ten(exponent).to_places(places).equals(power_of_ten(exponent))

  exponents_add(exponent, places)
  fraction.only_one_whole_is_nearest(
    power_of_ten(exponent).times(power_of_ten(places)),
    big.power(10, exponent + places),
  )
}

pub proof fn exponents_add(a: Int, b: Int) {
  require a + b >= 0

  claim power_of_ten(a).times(power_of_ten(b)).equals(fraction.whole(big.power(10, a + b)))

  if a < 0 {
    big.exponents_add(10, -a, a + b)
  } else if b < 0 {
    big.exponents_add(10, -b, a + b)
  } else {
    big.exponents_add(10, a, b)
  }
}

pub proof fn powers_keep_order(a: Int, b: Int) {
  claim if a <= b { power_of_ten(a).is_at_most(power_of_ten(b)) }

  if a <= b { exponents_add(-a, b) }
}

proof fn only_one_exponent_leads(x: Fraction, exponent: Int) {
  require x.top > 0, x.starts_at(exponent)

  claim x.leading_exponent() == exponent

  found = x.leading_exponent()
  powers_keep_order(exponent + 1, found)
  powers_keep_order(found + 1, exponent)
}

proof fn exponents_keep_order(x: Fraction, y: Fraction) {
  require x.top > 0, x.is_at_most(y)

  claim y.top > 0 and x.leading_exponent() <= y.leading_exponent()

  (first, last) = (x.leading_exponent(), y.leading_exponent())
  powers_keep_order(last + 1, first)
  order_is_transitive(power_of_ten(first), x, y)
}
