// How close an answer has to be, and whether it is.
import ./fraction { Fraction }
import ./number { Number }
import ./ranges
import ./ratio { Ratio }

// Rounding builds a power of ten this long, so the count needs a limit.
pub const max_digits = 100

pub const hundredth = ratio.power_of_ten(-2)

pub type Places = Int where 0 <= it <= max_digits
pub type Figures = Int where 1 <= it <= max_digits

pub type Tolerance = exact | within(Ratio) | percent(Ratio) | places(Places) | figures(Figures)

// README.md's table of tolerances.
pub spec fn Tolerance.allows(self, answer: Fraction, value: Fraction) -> Bool {
  opaque

  match self {
    :exact => answer.equals(value)
    :within(amount) => answer.is_within(amount.value(), value)
    :percent(share) => answer.is_within_share(share.value().percent(), value)
    :places(n) =>
      answer.to_places(n).equals(value.to_places(n)) or answer.equals(value.to_places(n + 1))
    :figures(n) =>
      answer.to_figures(n).equals(value.to_figures(n)) or answer.equals(value.to_figures(n + 1))
  }
}

// However the rounding falls, an answer that's out by more than a unit in the last place is
// refused.
pub proof fn a_far_answer_is_refused(places: Places, answer: Fraction, value: Fraction) {
  require not answer.is_within(fraction.power_of_ten(-places), value)

  claim not Tolerance.places(places).allows(answer, value)

  fraction.rounding_moves_at_most_half_a_unit(value, places + 1)
  half = fraction.half_a_unit(places)
  if answer.to_places(places).equals(value.to_places(places)) {
    // Each is at most half a unit from what they both round to.
    fraction.rounding_moves_at_most_half_a_unit(answer, places)

    // The value's half makes up the whole unit.
    fraction.rounding_moves_at_most_half_a_unit(value, places)
    fraction.distances_add(answer, value.to_places(places), value, half, half)
    gap = answer.minus(value).abs()
    fraction.equals_compare_alike(gap, gap, half.plus(half), fraction.power_of_ten(-places))
  } else if answer.equals(value.to_places(places + 1)) {
    fraction.equals_are_as_near(
      value.to_places(places + 1),
      answer,
      fraction.half_a_unit(places + 1),
      value,
    )
    fraction.order_is_transitive(
      answer.minus(value).abs(),
      fraction.half_a_unit(places + 1),
      fraction.power_of_ten(-places),
    )
  }
}

// The table, for a value that may be approximate.
pub spec fn Tolerance.allows_for(self, answer: Fraction, target: Number) -> Bool {
  opaque

  match self {
    :exact => false
    :within(_) | :percent(_) => any value: Fraction {
      target.may_be(value) and @allows(answer, value)
    }
    :places(_) | :figures(_) => @allows(answer, target.exact_or_18_figures().value())
  }
}

pub fn Tolerance.accepts(self, answer: Ratio, target: Number) -> Bool {
  // No tolerance is so tight that it refuses the value itself.
  claim if target.agrees_with(answer) { result }

  // Any other answer matches just when the tolerance allows it.
  claim result == (target.agrees_with(answer) or @allows_for(answer.value(), target))

  if target.agrees_with(answer) { return true }
  if self is :exact { return false }
  if target.is_exact or self is :places(_) | :figures(_) {
    return @covers(answer, target.exact_or_18_figures())
  }

  // No count of figures puts 20/3 on its edge, so the value is tried at each end of its error.
  (least, most) = target.limits()
  proof reaching_a_limit_is_enough(self, answer.value(), target, least.value(), most.value())
  @covers(answer, least) or @covers(answer, most)
}

pub proof fn the_computers_error_costs_nothing(rule: Tolerance, answer: Ratio, target: Number) {
  // Nobody gains or loses a mark by a value that's further than that error from the real one.
  claim if rule.accepts(answer, target) returns is_match and not target.agrees_with(answer) {
    any value: Fraction {
      target.may_be(value)
        and is_match == (rule is not :exact and rule.allows(answer.value(), value))
    }
  }

  // Nor does it push an answer over an edge.
  claim if rule.accepts(answer, target) returns is_match and rule is :within(_) | :percent(_) {
    every value: Fraction {
      if target.may_be(value) and rule.allows(answer.value(), value) { is_match }
    }
  }

  prove target.may_be(target.in_full())
}

// An answer between the limits agrees with the value, and any other only has to be tried on them.
proof fn reaching_a_limit_is_enough(
  rule: Tolerance,
  answer: Fraction,
  target: Number,
  least: Fraction,
  most: Fraction,
) {
  require every value: Fraction { target.may_be(value) == value.is_between(least, most) }
  require not target.is_exact,
    not answer.is_within_share(fraction.power_of_ten(-12), target.in_full())

  claim target.may_be(least) and target.may_be(most)
  claim every value: Fraction {
    if target.may_be(value) and rule.allows(answer, value) {
      rule.allows(answer, least) or rule.allows(answer, most)
    }
  }

  prove target.may_be(target.in_full()) and not target.may_be(answer)

  fraction.order_is_transitive(least, target.in_full(), most)
  ranges.the_ends_are_enough(rule, answer, least, most)
}

fn Tolerance.covers(self, answer: Ratio, value: Ratio) -> Bool {
  claim result == @allows(answer.value(), value.value())

  match self {
    :exact => answer.equals(value)
    :within(amount) => answer.is_within(amount, value)
    :percent(share) => is_within_percent(answer, share, value)
    :places(n) => rounds_alike(answer, n, value, n)
    :figures(n) => rounds_alike(answer, answer.places_for(n), value, value.places_for(n))
  }
}

fn is_within_percent(answer: Ratio, percent: Ratio, value: Ratio) -> Bool {
  claim result == answer.value().is_within_share(percent.value().percent(), value.value())

  share = percent.times(hundredth)
  proof fraction.equal_shares_reach_alike(
    answer.value(),
    share.value(),
    percent.value().percent(),
    value.value(),
  )
  answer.is_within_share(share, value)
}

// Someone who gives 2.3449 as 2.345 is right to one more place than was asked, though their answer
// rounds to 2.35 and the value to 2.34. Only one extra digit can have that effect.
fn rounds_alike(answer: Ratio, answer_places: Int, value: Ratio, places: Int) -> Bool {
  claim result
    == (answer.value().to_places(answer_places).equals(value.value().to_places(places))
      or answer.value().equals(value.value().to_places(places + 1)))

  (rounded_answer, rounded) = (answer.to_places(answer_places), value.to_places(places))
  proof fraction.equals_compare_alike(
    rounded_answer.value(),
    answer.value().to_places(answer_places),
    rounded.value(),
    value.value().to_places(places),
  )
  if rounded_answer.equals(rounded) { return true }

  answer.equals(value.to_places(places + 1))
}

pub spec fn Tolerance.allows_any_between(
  self,
  answer: Fraction,
  low: Fraction,
  high: Fraction,
) -> Bool {
  opaque

  any value: Fraction {
    value.is_between(low, high) and (value == answer or @allows(answer, value))
  }
}

// Whether the answer matches any value that's at most `spread` from `center`.
pub fn Tolerance.accepts_near(self, answer: Ratio, center: Number, spread: Number) -> Bool {
  spec lowest = center.shifted_by(spread.negated())
  spec highest = center.shifted_by(spread)
  claim result
    == (@accepts(answer, lowest)
      or @accepts(answer, highest)
      or @allows_any_between(
        answer.value(),
        lowest.exact_or_18_figures().value(),
        highest.exact_or_18_figures().value(),
      ))

  (low, high) = (center.shifted_by(spread.negated()), center.shifted_by(spread))
  (least, most) = (low.exact_or_18_figures(), high.exact_or_18_figures())
  proof ranges.the_ends_are_enough(self, answer.value(), least.value(), most.value())

  // An answer outside the range can only match a value in it by matching an end. That's usually
  // the nearer end, but a share of over 100% can reach across zero from the farther one.
  (least.is_at_most(answer) and answer.is_at_most(most))
    or @accepts(answer, low)
    or @accepts(answer, high)
}

pub fn Tolerance.description(self) -> Text {
  match self {
    :exact => "exact"
    :within(amount) => "within {amount.text()}"
    :percent(share) => "within {share.text()}%"
    :places(n) => "to {n} dp"
    :figures(n) => "to {n} sf"
  }
}
