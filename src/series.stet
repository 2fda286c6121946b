// Pi, roots, logarithms and trigonometry, to more than 50 figures. A float's 16 aren't enough,
// since a formula can subtract the first figures away and leave only the rounding error.
import big { Integer }
import ./ratio { Ratio }

// Series are added up in whole numbers of 2^-places, which is far quicker than in fractions.
const places = 224
type Fixed = Integer

const unit = Integer.from_int(1).shl(places)
const one = ratio.whole(1)
const two = ratio.whole(2)
const half = over(one, two)

// This is Machin's formula.
const quarter_pi = small_atan(over(one, ratio.whole(5)))
  .times(ratio.whole(4))
  .minus(small_atan(over(one, ratio.whole(239))))

const half_pi = quarter_pi.times(two)
pub const pi = half_pi.times(two)

const ln_2 = ln_near_one(two)
const ln_10 = ln(ratio.whole(10))

pub fn sqrt(x: Ratio) -> Ratio {
  require not x.is_negative()

  shift = places - x.binary_exponent() / 2
  ratio.of_binary(x.to_binary(2 * shift).magnitude.sqrt().to_integer(), -shift)
}

pub fn cbrt(x: Ratio) -> Ratio {
  if x.is_zero() { return x }
  root = exp(over(ln(x.abs()), ratio.whole(3)))
  if x.is_negative() { root.negated() } else { root }
}

// The result has about as many digits as x is large, so the caller has to limit that.
pub fn exp(x: Ratio) -> Ratio {
  (doublings, rest) = divide(fixed(x), fixed(ln_2))
  var sum = unit, term = unit, count = 0
  while not term.is_zero() {
    count += 1
    term = share(times(term, rest), count)
    sum = sum.add(term)
  }

  ratio.of_binary(sum, doublings - places)
}

pub fn ln(x: Ratio) -> Ratio {
  require not x.is_at_most(ratio.whole(0))

  // Near 1 the result is tiny, and would be lost if it were the difference of two logarithms.
  if half.is_at_most(x) and x.is_at_most(two) { return ln_near_one(x) }
  doublings = x.binary_exponent()
  rest = ratio.of_binary(x.to_binary(places - doublings), -places)
  ln_near_one(rest).plus(ln_2.times(ratio.whole(doublings)))
}

pub fn log10(x: Ratio) -> Ratio { over(ln(x), ln_10) }

// For an x from a half to 2.
fn ln_near_one(x: Ratio) -> Ratio {
  z = over(x.minus(one), x.plus(one))
  scaled(z, odd_series(square(z)).mul_int(2))
}

// Each figure of the angle before its point costs one of the 67 after the result's.
pub fn sin(angle: Ratio) -> Ratio {
  (half_turns, _) = divide(fixed(angle), fixed(pi))
  rest = angle.minus(pi.times(ratio.whole(half_turns)))
  step = square(rest).neg()
  var sum = unit, term = unit, power = 1
  while not term.is_zero() {
    power += 2
    term = share(times(term, step), power * (power - 1))
    sum = sum.add(term)
  }

  scaled(rest, if half_turns % 2 == 0 { sum } else { sum.neg() })
}

pub fn cos(angle: Ratio) -> Ratio { sin(angle.plus(half_pi)) }

// The angle from the x axis to a point other than the origin, from -pi to pi.
pub fn angle_to(x: Ratio, y: Ratio) -> Ratio {
  require not (x.is_zero() and y.is_zero())

  if y.is_negative() { return angle_to(x, y.negated()).negated() }
  if x.is_negative() { return pi.minus(angle_to(x.negated(), y)) }
  if y.times(two).is_at_most(x) { return small_atan(over(y, x)) }
  if x.times(two).is_at_most(y) { return half_pi.minus(small_atan(over(x, y))) }
  quarter_pi.plus(small_atan(over(y.minus(x), y.plus(x))))
}

// For an x from minus a half to a half.
fn small_atan(x: Ratio) -> Ratio { scaled(x, odd_series(square(x).neg())) }

// 1 + step/3 + step^2/5 and so on, for a step of at most a quarter in size.
fn odd_series(step: Fixed) -> Fixed {
  var sum = unit, power = unit, term = unit, divisor = 1
  while not term.is_zero() {
    power = times(power, step)
    divisor += 2
    term = share(power, divisor)
    sum = sum.add(term)
  }

  sum
}

fn fixed(x: Ratio) -> Fixed { x.to_binary(places) }

// A tiny x stays a fraction, and so keeps all of its figures.
fn scaled(x: Ratio, factor: Fixed) -> Ratio { x.times(ratio.of_binary(factor, -places)) }

fn square(x: Ratio) -> Fixed { times(fixed(x), fixed(x)) }

fn times(a: Fixed, b: Fixed) -> Fixed { a.mul(b).shr(places) }

// It rounds toward zero, so that a series' terms get there.
fn share(amount: Fixed, count: Int) -> Fixed {
  (amount.div_rem_truncated(Integer.from_int(count)) else panic("a count starts at 1")).quotient
}

// Returns the nearest whole number of steps, and what's left over.
fn divide(amount: Fixed, step: Fixed) -> (Int, Fixed) {
  count = amount.div_rounded(step, :half_up)?.to_int() else panic("arguments are limited")
  (count, amount.sub(step.mul_int(count)))
}

fn over(top: Ratio, bottom: Ratio) -> Ratio {
  top.divided_by(bottom) else panic("each caller rules out zero")
}
