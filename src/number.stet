// The values that formulas work with. Each is a fraction, which is exact until it meets something
// like pi or a square root. Those can only be worked out so far, and make the value approximate.
//
// An approximate value is taken to one of three precisions, and a method that rounds names its own:
// - 50 figures are stored, since a subtraction can cancel the first ones.
// - 18 judge an answer, so that only the computer's error is rounded off.
// - 13 tell two values apart, and find the whole number that a value stands for.
import ./decimals
import ./fraction { Fraction }
import ./ratio { Ratio }
import ./series

// Repeated squaring doubles a fraction's length each time, so a longer result is rounded.
const max_bits = 4_096

// What's stored of such a result, of pi, and of a function's value.
const stored_figures = 50

// As on a calculator, a result above this range is an error, and one below it is zero.
const largest = ratio.power_of_ten(1_000)
const smallest = ratio.power_of_ten(-1_000)

// Functions and fractional powers have a narrower range, from 1e-308 to 1e308.
const largest_for_functions = ratio.power_of_ten(308)
const smallest_for_functions = ratio.power_of_ten(-308)

// A power of e that's past this either way is outside that range.
const largest_logarithm = ratio.whole(710)

// An edge needn't be a decimal, so it has what 18 figures allow as a share: 1 part in 1e17 each
// way.
const just_under = ratio.whole(1).minus(ratio.power_of_ten(-17))
const just_over = ratio.whole(1).plus(ratio.power_of_ten(-17))

// An approximate result this small, as a share of the values that it came from, is only error.
const noise = ratio.power_of_ten(-30)

// How far a written number may be from an approximate value, as a share of it, and count as equal.
const agreement = ratio.power_of_ten(-12)

pub type Number { value: Ratio, pub readonly is_exact: Bool }

// All of its figures, with none rounded off.
pub spec fn Number.in_full(self) -> Fraction { @value.value() }

// Whether it's the value itself, or is approximate and well within 1 part in 1e16 of it.
pub spec fn Number.may_be(self, value: Fraction) -> Bool {
  opaque

  if @is_exact { return value == @in_full() }
  value.is_within_share(fraction.power_of_ten(-17), @in_full())
}

// Why a formula has no value.
pub table Fault    | reason: Str {
  division_by_zero | "it divides by zero"
  out_of_range     | "a value in it is out of range"
  zero_to_the_zero | "it raises 0 to the power 0"
  negative_base    | "it raises a negative number to a fractional power"
  negative_root    | "it takes the square root of a negative number"
  bad_logarithm    | "it takes the logarithm of zero or a negative number"
  not_a_sine       | "it takes asin or acos of a number outside -1 to 1"
  right_angle      | "it takes the tangent of a right angle"
}

pub fn exact(take value: Ratio) -> Number { Number { value, is_exact: true } }

pub fn approximate(value: Ratio) -> Number {
  Number { value: value.to_figures(stored_figures), is_exact: false }
}

// Makes the result of a function or a fractional power.
pub fn of_function(value: Ratio) -> Number {
  size = value.abs()
  if not size.is_at_most(largest_for_functions) { fail Fault.out_of_range }
  approximate(if smallest_for_functions.is_at_most(size) { value } else { ratio.whole(0) })
}

pub fn exp(x: Ratio) -> Number {
  if x.abs().is_at_most(largest_logarithm) { return of_function(series.exp(x)) }
  if x.is_negative() { approximate(ratio.whole(0)) } else { fail Fault.out_of_range }
}

// Only a result above 1e1000 in size is too large for a formula.
pub spec fn is_in_range(answer: Ratio) -> Bool {
  opaque

  answer.value().abs().is_at_most(fraction.power_of_ten(1_000))
}

// Makes the result of an operation in a formula.
fn bounded(take value: Ratio, is_exact: Bool) -> Number {
  claim succeeds == is_in_range(old value)

  if not value.abs().is_at_most(largest) { fail Fault.out_of_range }
  shortened(value, is_exact)
}

// Keeps a result to a length that's quick to work with.
fn shortened(take value: Ratio, is_exact: Bool) -> Number {
  if value.bit_length() <= max_bits { return Number { value, is_exact } }

  is_tiny = value.abs().is_at_most(smallest)
  Number {
    value: if is_tiny { ratio.whole(0) } else { value.to_figures(stored_figures) },
    is_exact: false,
  }
}

// Returns zero for a result that's only the rounding error of values as large as `source`. That way
// sqrt(2)^2 - 2 is zero, and dividing by it is a fault and not a huge number.
pub fn Number.without_noise(take self, source: Number) -> Number {
  spec limit = source.in_full().abs().times(fraction.power_of_ten(-30))
  claim if (old self).is_exact or not (old self).in_full().abs().is_at_most(limit) {
    result == old self
  } else {
    result.in_full().top == 0 and not result.is_exact
  }

  if @is_exact or not @value.abs().is_at_most(source.value.abs().times(noise)) { return self }
  Number { value: ratio.whole(0), is_exact: false }
}

// All of its figures, for a function or a fractional power to work from.
pub fn Number.argument(self) -> Ratio {
  size = @value.abs()
  is_allowed = smallest_for_functions.is_at_most(size) and size.is_at_most(largest_for_functions)
  if is_allowed or size.is_zero() { @value } else { fail Fault.out_of_range }
}

// It compares all of their figures, since a later subtraction may leave only the last ones.
pub fn Number.is_at_most(self, other: Number) -> Bool { @value.is_at_most(other.value) }

// Rounding never changes a sign, so these two need none.
pub fn Number.is_zero(self) -> Bool {
  claim result == (@in_full().top == 0)

  @value.is_zero()
}

pub fn Number.is_negative(self) -> Bool {
  claim result == (@in_full().top < 0)

  @value.is_negative()
}

// Nothing is rounded off, so it's for a number that's known to be exact, such as a written answer.
pub fn Number.as_ratio(self) -> Ratio {
  claim result.value() == @in_full()

  @value
}

// The value to judge an answer by. The computer's error can reach the 20th figure, after the most
// that may be cancelled. Only that is rounded off, so sqrt(2) * sqrt(3.125) is the half that it
// stands for, and a value that's further from a half isn't moved onto it.
pub fn Number.exact_or_18_figures(self) -> Ratio {
  claim if @is_exact {
    result.value() == @in_full()
  } else {
    result.value().equals(@in_full().to_figures(18))
  }

  claim @may_be(result.value())

  if @is_exact { return @value }
  rounded = @value.to_figures(18)
  proof decimals.eighteen_figures_are_near(@in_full(), rounded.value())
  rounded
}

// The least and the most that an approximate value may be. They aren't in lowest terms.
pub fn Number.limits(self) -> (Ratio, Ratio) {
  require not @is_exact

  claim every value: Fraction {
    @may_be(value) == value.is_between(result.0.value(), result.1.value())
  } by {
    fraction.a_share_makes_a_range(value, fraction.power_of_ten(-17), @in_full())
  }

  (inner, outer) = (@value.unreduced_times(just_under), @value.unreduced_times(just_over))
  if @value.is_negative() { (outer, inner) } else { (inner, outer) }
}

// The value for `floor` and the like, and for telling values apart. It's too coarse to judge an
// answer by.
pub fn Number.exact_or_13_figures(self) -> Ratio {
  claim if @is_exact {
    result.value() == @in_full()
  } else {
    result.value().equals(@in_full().to_figures(13))
  }

  if @is_exact { @value } else { @value.to_figures(13) }
}

// It's rounded even if it's exact, for comparing it with a value that isn't.
pub fn Number.to_13_figures(self) -> Ratio {
  claim result.value().equals(@in_full().to_figures(13))

  @value.to_figures(13)
}

// Whether a written number is this value, as far as the value is known.
pub fn Number.agrees_with(self, written: Ratio) -> Bool {
  claim result
    == if @is_exact {
      written.value().equals(@in_full())
    } else {
      written.value().is_within_share(Fraction { top: 1, bottom: 1_000_000_000_000 }, @in_full())
    }

  if @is_exact { written.equals(@value) } else { written.is_within_share(agreement, @value) }
}

// Another value, which is approximate just if this one is.
pub fn Number.like(self, take value: Ratio) -> Number { Number { value, is_exact: @is_exact } }

pub fn Number.negated(self) -> Number {
  claim result.in_full() == @in_full().negated() and result.is_exact == @is_exact

  Number { ..self, value: @value.negated() }
}

pub fn Number.abs(self) -> Number {
  claim result.in_full() == @in_full().abs() and result.is_exact == @is_exact

  Number { ..self, value: @value.abs() }
}

pub fn Number.to_whole(self, rounding: Round) -> Number {
  exact(@exact_or_13_figures().to_whole(rounding))
}

// The result of arithmetic on exact numbers is exact, unless it outgrows 4,096 bits.
pub spec fn Number.loses_nothing_of(self, answer: Ratio, left: Number, right: Number) -> Bool {
  if left.is_exact and right.is_exact and answer.bit_length() <= 4_096 {
    @is_exact and @value == answer
  } else {
    not @is_exact
  }
}

pub fn Number.plus(self, other: Number) -> Number {
  claim succeeds == is_in_range(@value.plus(other.value))
  claim if succeeds {
    result.loses_nothing_of(@value.plus(other.value), self, other)
  }

  bounded(@value.plus(other.value), @is_exact and other.is_exact).without_noise(self)
}

pub fn Number.minus(self, other: Number) -> Number {
  claim succeeds == is_in_range(@value.minus(other.value))
  claim if succeeds {
    result.loses_nothing_of(@value.minus(other.value), self, other)
  }

  @plus(other.negated())
}

// A sum that isn't part of a formula, and so can't be out of range.
pub fn Number.shifted_by(self, amount: Number) -> Number {
  // It's the sum, unless that's too long to keep or is only noise.
  spec sum = @value.plus(amount.value)
  claim if sum.bit_length() <= 4_096 {
    result == Number { value: sum, is_exact: @is_exact and amount.is_exact }.without_noise(self)
  }

  shortened(@value.plus(amount.value), @is_exact and amount.is_exact).without_noise(self)
}

pub fn Number.times(self, other: Number) -> Number {
  claim succeeds == is_in_range(@value.times(other.value))
  claim if succeeds {
    result.loses_nothing_of(@value.times(other.value), self, other)
  }

  bounded(@value.times(other.value), @is_exact and other.is_exact)
}

pub fn Number.divided_by(self, divisor: Number) -> Number {
  claim succeeds == (@value.divided_by(divisor.value) is some(share) and is_in_range(share))
  claim if succeeds {
    @value.divided_by(divisor.value) is some(share)
      and result.loses_nothing_of(share, self, divisor)
  }

  quotient = @value.divided_by(divisor.value) else fail Fault.division_by_zero
  bounded(quotient, @is_exact and divisor.is_exact)
}

pub fn Number.power(self, exponent: Number) -> Number {
  // It's approximate if its base or its exponent is, however tidy they are.
  claim if succeeds and result.is_exact { @is_exact and exponent.is_exact }

  // A negative base needs a whole exponent, and rounding error mustn't hide that it has one.
  times = if @value.is_negative() { exponent.exact_or_13_figures() } else { exponent.value }
  if @value.is_zero() and times.is_zero() { fail Fault.zero_to_the_zero }
  if @value.is_negative() and not times.is_whole() { fail Fault.negative_base }
  if times.is_negative() {
    return exact(ratio.whole(1)).divided_by(self).power(exponent.negated())
  }

  if times.to_int() is some(n) {
    product = @whole_power(n)
    return Number { ..product, is_exact: product.is_exact and @is_exact and exponent.is_exact }
  }

  (base, power) = (@argument(), exponent.argument())
  if base.is_zero() { return approximate(base) }
  size = exp(series.ln(base.abs()).times(power))
  if base.is_negative() and times.is_odd() { size.negated() } else { size }
}

fn Number.whole_power(self, exponent: Int) -> Number {
  require exponent >= 0

  if exponent == 0 { return exact(ratio.whole(1)) }
  half = @whole_power(exponent / 2)
  square = half.times(half)
  if exponent % 2 == 0 { square } else { square.times(self) }
}
