// The proof that an answer outside a range can only match a value in it by matching an end. It
// rests on the facts in rounding_laws.stet. None of this runs.
import ./fraction { Fraction, order_is_transitive }
import ./rounding_laws
import ./tolerance { Tolerance }

pub proof fn the_ends_are_enough(rule: Tolerance, answer: Fraction, low: Fraction, high: Fraction) {
  claim if answer.is_between(low, high) { rule.allows_any_between(answer, low, high) }
  claim if rule.allows_any_between(answer, low, high) {
    is_in_range_or_matches_an_end(rule, answer, low, high)
  }

  prove every value: Fraction {
    if value.is_between(low, high) and rule.allows(answer, value) {
      is_in_range_or_matches_an_end(rule, answer, low, high)
    }
  } by {
    an_end_is_enough(rule, answer, low, value, high)
  }
}

pub spec fn is_in_range_or_matches_an_end(
  rule: Tolerance,
  answer: Fraction,
  low: Fraction,
  high: Fraction,
) -> Bool {
  answer.is_between(low, high)
    or (rule is not :exact and (rule.allows(answer, low) or rule.allows(answer, high)))
}

proof fn an_end_is_enough(
  rule: Tolerance,
  answer: Fraction,
  low: Fraction,
  value: Fraction,
  high: Fraction,
) {
  require low.is_at_most(value), value.is_at_most(high), rule.allows(answer, value)

  claim is_in_range_or_matches_an_end(rule, answer, low, high)

  if not answer.is_between(low, high) {
    end = if low.is_at_most(answer) { high } else { low }

    // The nearer end is on the way from the answer to the value.
    prove end.is_between(answer, value) or end.is_between(value, answer)
    if rule is :within(amount) {
      nearer_is_within(answer, end, value)

      // The end is no further away than the value, which is within the amount.
      order_is_transitive(answer.minus(end).abs(), answer.minus(value).abs(), amount.value())
    }

    if rule is :percent(share) {
      a_share_reaches_an_end(answer, share.value().percent(), low, value, high)
    }

    if rule is :places(n) {
      places_squeeze(answer, end, value, n)
      places_squeeze(answer, end, value, n + 1)
    }

    if rule is :figures(n) {
      figures_squeeze(answer, end, value, n)
      figures_squeeze(answer, end, value, n + 1)
    }
  }
}

proof fn nearer_is_within(answer: Fraction, end: Fraction, value: Fraction) {
  require end.is_between(answer, value) or end.is_between(value, answer)

  claim answer.minus(end).abs().is_at_most(answer.minus(value).abs())
}

proof fn a_share_reaches_an_end(
  answer: Fraction,
  share: Fraction,
  low: Fraction,
  value: Fraction,
  high: Fraction,
) {
  require value.is_between(low, high), not answer.is_between(low, high)
  require answer.is_within_share(share, value)

  claim answer.is_within_share(share, low) or answer.is_within_share(share, high)

  // Over a common denominator, they're all whole numbers.
  (a, l, v, h) = (answer.bottom, low.bottom, value.bottom, high.bottom)
  (given, least, middle, most) =
    (answer.top * l * v * h, low.top * a * v * h, value.top * a * l * h, high.top * a * l * v)
  scaling_keeps_shares(answer, share, low, v * h, given, least)
  scaling_keeps_shares(answer, share, value, l * h, given, middle)
  scaling_keeps_shares(answer, share, high, l * v, given, most)
  whole_share_reaches_an_end(given, share, least, middle, most)
}

spec fn reaches(answer: Int, share: Fraction, value: Int) -> Bool {
  (answer - value).abs() * share.bottom <= value.abs() * share.top
}

proof fn scaling_keeps_shares(
  answer: Fraction,
  share: Fraction,
  value: Fraction,
  scale: Int,
  scaled_answer: Int,
  scaled_value: Int,
) {
  require scale > 0
  require scaled_answer == answer.top * value.bottom * scale,
    scaled_value == value.top * answer.bottom * scale

  claim answer.is_within_share(share, value) == reaches(scaled_answer, share, scaled_value)

  (gap, size) = (answer.minus(value).abs().top, value.abs().top * answer.bottom)
  prove (scaled_answer - scaled_value).abs() == gap * scale
  prove scaled_value.abs() == size * scale
  prove answer.is_within_share(share, value) == (gap * share.bottom <= size * share.top)
}

proof fn whole_share_reaches_an_end(answer: Int, share: Fraction, low: Int, value: Int, high: Int) {
  require low <= value <= high, not low <= answer <= high, reaches(answer, share, value)

  claim reaches(answer, share, low) or reaches(answer, share, high)
}

proof fn places_squeeze(answer: Fraction, end: Fraction, value: Fraction, places: Int) {
  require end.is_between(answer, value) or end.is_between(value, answer)

  claim if answer.to_places(places).equals(value.to_places(places)) {
    answer.to_places(places).equals(end.to_places(places))
  }

  claim if answer.equals(value.to_places(places)) { answer.equals(end.to_places(places)) }

  rounding_laws.places_keep_order(answer, end, places)
  rounding_laws.places_keep_order(end, answer, places)
  rounding_laws.places_keep_order(end, value, places)
  rounding_laws.places_keep_order(value, end, places)
  rounding_laws.places_keep_order(value.to_places(places), answer, places)
  rounding_laws.places_keep_order(answer, value.to_places(places), places)
  rounding_laws.rounding_again_changes_nothing(value, places)
}

proof fn figures_squeeze(answer: Fraction, end: Fraction, value: Fraction, figures: Int) {
  require figures > 0, end.is_between(answer, value) or end.is_between(value, answer)

  claim if answer.to_figures(figures).equals(value.to_figures(figures)) {
    answer.to_figures(figures).equals(end.to_figures(figures))
  }

  claim if answer.equals(value.to_figures(figures)) { answer.equals(end.to_figures(figures)) }

  // The end is still between the other two once they're all rounded.
  rounding_laws.figures_keep_order(answer, end, figures)

  // The answer may be above the end.
  rounding_laws.figures_keep_order(end, answer, figures)

  // Then the value is below it.
  rounding_laws.figures_keep_order(value, end, figures)

  // Otherwise the value is above it.
  rounding_laws.figures_keep_order(end, value, figures)

  rounding_laws.figures_keep_order(answer, value.to_figures(figures), figures)
  rounding_laws.figures_keep_order(value.to_figures(figures), answer, figures)
  rounding_laws.figures_again_change_nothing(value, figures)
  squeeze(
    answer,
    answer.to_figures(figures),
    end.to_figures(figures),
    value.to_figures(figures),
    value.to_figures(figures).to_figures(figures),
  )
}

// `first`, `middle` and `last` are the answer, the end and the value once they're rounded.
proof fn squeeze(
  answer: Fraction,
  first: Fraction,
  middle: Fraction,
  last: Fraction,
  last_again: Fraction,
) {
  require middle.is_between(first, last) or middle.is_between(last, first)
  require last_again.equals(last), if answer.equals(last) { first.equals(last_again) }

  claim if first.equals(last) { first.equals(middle) }
  claim if answer.equals(last) { answer.equals(middle) }
}
