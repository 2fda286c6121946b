// Fractions as they're taught at school, for claims to say what the arithmetic means. They're never
// put in lowest terms, and none of this runs. The simplest facts about them are here, and the rest
// are in rounding_laws.stet and decimals.stet.
import big

pub spec data Fraction { top: Int, bottom: Int } where bottom > 0

pub spec fn whole(n: Int) -> Fraction { Fraction { top: n, bottom: 1 } }

pub spec fn power_of_ten(exponent: Int) -> Fraction {
  Fraction { top: big.power(10, exponent), bottom: big.power(10, -exponent) }
}

pub spec fn Fraction.equals(self, other: Fraction) -> Bool {
  @top * other.bottom == other.top * @bottom
}

pub spec fn Fraction.is_at_most(self, other: Fraction) -> Bool {
  @top * other.bottom <= other.top * @bottom
}

pub spec fn Fraction.is_between(self, low: Fraction, high: Fraction) -> Bool {
  low.is_at_most(self) and @is_at_most(high)
}

pub spec fn Fraction.negated(self) -> Fraction { Fraction { top: -@top, bottom: @bottom } }

pub spec fn Fraction.abs(self) -> Fraction {
  if @top < 0 { @negated() } else { self }
}

pub spec fn Fraction.plus(self, other: Fraction) -> Fraction {
  Fraction { top: @top * other.bottom + other.top * @bottom, bottom: @bottom * other.bottom }
}

pub spec fn Fraction.minus(self, other: Fraction) -> Fraction { @plus(other.negated()) }

pub spec fn Fraction.times(self, other: Fraction) -> Fraction {
  Fraction { top: @top * other.top, bottom: @bottom * other.bottom }
}

// Whether the two are at most `distance` apart.
pub spec fn Fraction.is_within(self, distance: Fraction, other: Fraction) -> Bool {
  @minus(other).abs().is_at_most(distance)
}

// Whether it's at most `share` of the other's size away from that.
pub spec fn Fraction.is_within_share(self, share: Fraction, other: Fraction) -> Bool {
  opaque

  @is_within(other.abs().times(share), other)
}

pub proof fn equal_shares_reach_alike(
  x: Fraction,
  share: Fraction,
  same_share: Fraction,
  other: Fraction,
) {
  require share.equals(same_share)

  claim x.is_within_share(share, other) == x.is_within_share(same_share, other)
}

pub proof fn a_share_makes_a_range(x: Fraction, share: Fraction, center: Fraction) {
  spec (inner, outer) = (center.times(whole(1).minus(share)), center.times(whole(1).plus(share)))
  claim x.is_within_share(share, center)
    == if center.top < 0 { x.is_between(outer, inner) } else { x.is_between(inner, outer) }

  (gap, size) = (x.minus(center).abs().top, center.abs().top * x.bottom)
  prove x.is_within_share(share, center) == (gap * share.bottom <= size * share.top)
}

pub spec fn Fraction.percent(self) -> Fraction { @times(Fraction { top: 1, bottom: 100 }) }

pub proof fn equals_compare_alike(a: Fraction, same_a: Fraction, b: Fraction, same_b: Fraction) {
  require a.equals(same_a), b.equals(same_b)

  claim a.is_at_most(b) == same_a.is_at_most(same_b)
  claim a.equals(b) == same_a.equals(same_b)
}

pub proof fn order_is_transitive(a: Fraction, b: Fraction, c: Fraction) {
  claim if a.is_at_most(b) and b.is_at_most(c) { a.is_at_most(c) }
}

pub proof fn equals_are_as_near(
  x: Fraction,
  same_x: Fraction,
  distance: Fraction,
  other: Fraction,
) {
  require x.equals(same_x)

  claim x.is_within(distance, other) == same_x.is_within(distance, other)

  equals_compare_alike(x.minus(other).abs(), same_x.minus(other).abs(), distance, distance)
}

pub proof fn distances_add(
  a: Fraction,
  middle: Fraction,
  b: Fraction,
  to_a: Fraction,
  to_b: Fraction,
) {
  require middle.is_within(to_a, a), middle.is_within(to_b, b)

  claim a.is_within(to_a.plus(to_b), b)

  (first, second) = (middle.minus(a), middle.minus(b))
  sums_keep_order(first.abs(), to_a, second.abs(), to_b)
  prove second.minus(first).abs().is_at_most(first.abs().plus(second.abs()))
  prove second.minus(first).equals(a.minus(b))
  equals_compare_alike(
    second.minus(first).abs(),
    a.minus(b).abs(),
    to_a.plus(to_b),
    to_a.plus(to_b),
  )
}

pub proof fn sums_keep_order(a: Fraction, most_a: Fraction, b: Fraction, most_b: Fraction) {
  require a.is_at_most(most_a), b.is_at_most(most_b)

  claim a.plus(b).is_at_most(most_a.plus(most_b))
}

// A half goes away from zero.
pub spec fn Fraction.nearest_whole(self) -> Int {
  opaque

  claim big.is_rounded_quotient(result, @top, @bottom, :half_up)

  size = (2 * @abs().top + @bottom) / (2 * @bottom)
  if @top < 0 { -size } else { size }
}

pub proof fn only_one_whole_is_nearest(x: Fraction, n: Int) {
  require big.is_rounded_quotient(n, x.top, x.bottom, :half_up)

  claim n == x.nearest_whole()
}

pub spec fn Fraction.to_places(self, places: Int) -> Fraction {
  opaque

  whole(@times(power_of_ten(places)).nearest_whole()).times(power_of_ten(-places))
}

// Whether some decimal equals it.
pub spec fn Fraction.is_decimal(self) -> Bool {
  opaque

  any places: Int { places >= 0 and @equals(@to_places(places)) }
}

pub spec fn half_a_unit(place: Int) -> Fraction {
  Fraction { top: 1, bottom: 2 }.times(power_of_ten(-place))
}

pub proof fn rounding_moves_at_most_half_a_unit(x: Fraction, places: Int) {
  claim x.to_places(places).is_within(half_a_unit(places), x)
}

// Whether its first digit that isn't 0 stands for this power of ten.
pub spec fn Fraction.starts_at(self, exponent: Int) -> Bool {
  power_of_ten(exponent).is_at_most(@abs()) and not power_of_ten(exponent + 1).is_at_most(@abs())
}

pub spec fn Fraction.leading_exponent(self) -> Int {
  opaque

  claim @top == 0 or @starts_at(result) by {
    if @top != 0 {
      digits_bound_a_fraction(@abs(), decimal(@abs().top).size - 1, decimal(@bottom).size - 1)
    }
  }

  estimate = decimal(@abs().top).size - decimal(@bottom).size
  if power_of_ten(estimate).is_at_most(@abs()) { estimate } else { estimate - 1 }
}

pub spec fn Fraction.to_figures(self, figures: Int) -> Fraction {
  @to_places(figures - 1 - @leading_exponent())
}

proof fn digits_bound_a_number(n: Int) {
  require n > 0

  claim decimal(n).size >= 1
  claim big.power(10, decimal(n).size - 1) <= n < big.power(10, decimal(n).size)

  if n >= 10 { digits_bound_a_number(n / 10) }
}

proof fn digits_bound_a_fraction(x: Fraction, above: Int, below: Int) {
  require x.top > 0, above == decimal(x.top).size - 1, below == decimal(x.bottom).size - 1

  claim power_of_ten(above - below - 1).is_at_most(x)
  claim not power_of_ten(above - below + 1).is_at_most(x)

  digits_bound_a_number(x.top)
  digits_bound_a_number(x.bottom)
  exponents_subtract(above, below + 1)
  exponents_subtract(above + 1, below)
}

proof fn exponents_subtract(a: Int, b: Int) {
  require a >= 0, b >= 0

  claim power_of_ten(a - b).equals(Fraction { top: big.power(10, a), bottom: big.power(10, b) })
}
