// Exact fractions of any size. Everything that a person writes is read as one, so that no
// comparison depends on how a decimal happens to round in binary.
import big { Integer, Nat }
import ./decimals
import ./fraction { Fraction }

// The largest power of ten that can be written. Without it, a few bytes such as 1e999999999 would
// take hours to read.
const max_exponent = 5_000

// It has a positive denominator. Unless it's from `unreduced_times`, it's in lowest terms, and then
// `==` compares values.
pub type Ratio { numerator: Integer, denominator: Integer }
  claim @denominator.value() > 0

pub spec fn Ratio.value(self) -> Fraction {
  Fraction { top: @numerator.value(), bottom: @denominator.value() }
}

fn reduced(numerator: Integer, denominator: Integer) -> Ratio {
  require not denominator.is_zero()

  claim result.value().top * denominator.value() == numerator.value() * result.value().bottom

  common = numerator.magnitude.gcd(denominator.magnitude)
  divisor = Integer.from_sign_and_magnitude(denominator.negative, common)
  Ratio {
    numerator: exact_quotient(numerator, divisor),
    denominator: exact_quotient(denominator, divisor),
  }
}

// The library doesn't prove that its gcd is a divisor, so that's checked here.
fn exact_quotient(dividend: Integer, divisor: Integer) -> Integer {
  claim result.value() * divisor.value() == dividend.value()

  division = dividend.div_rem_truncated(divisor) else panic("a denominator is never zero")
  if not division.remainder.is_zero() { panic("a common divisor leaves no remainder") }
  division.quotient
}

fn quotient(dividend: Integer, divisor: Integer, rounding: Round) -> Integer {
  dividend.div_rounded(divisor, rounding) else panic("a denominator is never zero")
}

pub fn whole(n: Int) -> Ratio {
  claim result.value() == fraction.whole(n)

  of_integer(Integer.from_int(n))
}

fn of_integer(take n: Integer) -> Ratio { Ratio { numerator: n, denominator: Integer.from_int(1) } }

pub fn power_of_ten(exponent: Int) -> Ratio {
  claim result.value() == fraction.power_of_ten(exponent)

  power = Integer.from_int(10).pow(exponent.abs())
  if exponent >= 0 { return of_integer(power) }
  Ratio { numerator: Integer.from_int(1), denominator: power }
}

// Reads a decimal such as 12, -0.5, .5 or 6.02e23.
pub fn read_decimal(text: Str) -> Ratio? {
  lowered = text.lower_ascii()
  (mantissa, exponent_text) = lowered.cut('e')
  exponent = try (exponent_text else "0").to_int()
  if not -max_exponent <= exponent <= max_exponent { return none }

  is_negative = mantissa.starts_with("-")
  unsigned = mantissa.strip_prefix("-") else mantissa.trim_prefix("+")
  (before_point, after_point) = unsigned.cut('.')
  fraction = after_point else ""
  digits = try Nat.parse_decimal("{before_point}{fraction}")
  scaled = of_integer(Integer.from_sign_and_magnitude(is_negative, digits))
  scaled.times(power_of_ten(exponent - fraction.size))
}

// Reads a decimal, or a fraction such as 3/4.
pub fn read(text: Str) -> Ratio? {
  (top, some(bottom)) = text.cut('/') else return read_decimal(text)
  (try read_decimal(top.trim())).divided_by(try read_decimal(bottom.trim()))
}

// Returns `units` times 2 to this power.
pub fn of_binary(units: Integer, exponent: Int) -> Ratio {
  if exponent >= 0 { return of_integer(units.shl(exponent)) }
  reduced(units, Integer.from_int(1).shl(-exponent))
}

// Returns the whole number that's nearest to it, once it's multiplied by 2 to this power.
pub fn Ratio.to_binary(self, exponent: Int) -> Integer {
  quotient(@numerator.shl(max(exponent, 0)), @denominator.shl(max(-exponent, 0)), :half_up)
}

// A power of 2 that's more than half its size and less than twice it, unless it's zero.
pub fn Ratio.binary_exponent(self) -> Int {
  @numerator.magnitude.bit_length() - @denominator.magnitude.bit_length()
}

// Returns none unless it's a whole number that fits.
pub fn Ratio.to_int(self) -> Int? {
  if @is_whole() { @numerator.to_int() } else { none }
}

// The number of bits in the longer of its numerator and denominator.
pub fn Ratio.bit_length(self) -> Int {
  max(@numerator.magnitude.bit_length(), @denominator.magnitude.bit_length())
}

pub fn Ratio.is_odd(self) -> Bool { @is_whole() and @numerator.magnitude.is_odd() }

pub fn Ratio.is_zero(self) -> Bool {
  claim result == (@value().top == 0)

  @numerator.is_zero()
}

pub fn Ratio.is_negative(self) -> Bool {
  claim result == (@value().top < 0)

  @numerator.sign() < 0
}

pub fn Ratio.is_whole(self) -> Bool { @denominator == Integer.from_int(1) }

// Unlike `==`, this doesn't need them to be in lowest terms, which `Number.limits` aren't. Nor does
// a proof have to know that they are.
pub fn Ratio.equals(self, other: Ratio) -> Bool {
  claim result == @value().equals(other.value())

  @numerator.mul(other.denominator).compare(other.numerator.mul(@denominator)) == 0
}

pub fn Ratio.is_at_most(self, other: Ratio) -> Bool {
  claim result == @value().is_at_most(other.value())

  @numerator.mul(other.denominator).compare(other.numerator.mul(@denominator)) <= 0
}

pub fn Ratio.negated(self) -> Ratio {
  claim result.value() == @value().negated()

  Ratio { ..self, numerator: @numerator.neg() }
}

pub fn Ratio.abs(self) -> Ratio {
  claim result.value() == @value().abs()

  Ratio { ..self, numerator: @numerator.abs() }
}

pub fn Ratio.plus(self, other: Ratio) -> Ratio {
  claim result.value().equals(@value().plus(other.value()))

  numerator = @numerator.mul(other.denominator).add(other.numerator.mul(@denominator))
  reduced(numerator, @denominator.mul(other.denominator))
}

pub fn Ratio.minus(self, other: Ratio) -> Ratio {
  claim result.value().equals(@value().minus(other.value()))

  @plus(other.negated())
}

pub fn Ratio.distance_to(self, other: Ratio) -> Ratio {
  claim result.value().equals(@value().minus(other.value()).abs())

  @minus(other).abs()
}

// Every answer is put to these two tests many times, so they spend no time on lowest terms.
pub fn Ratio.is_within(self, distance: Ratio, other: Ratio) -> Bool {
  claim result == @value().is_within(distance.value(), other.value())

  gap = @numerator.mul(other.denominator).sub(other.numerator.mul(@denominator)).abs()
  reach = distance.numerator.mul(@denominator.mul(other.denominator))
  gap.mul(distance.denominator).compare(reach) <= 0
}

pub fn Ratio.is_within_share(self, share: Ratio, other: Ratio) -> Bool {
  claim result == @value().is_within_share(share.value(), other.value())

  @is_within(other.abs().unreduced_times(share), other)
}

pub fn Ratio.times(self, other: Ratio) -> Ratio {
  claim result.value().equals(@value().times(other.value()))

  reduced(@numerator.mul(other.numerator), @denominator.mul(other.denominator))
}

// It spends no time on lowest terms, so the product is only for a test such as `is_within`.
pub fn Ratio.unreduced_times(self, other: Ratio) -> Ratio {
  claim result.value() == @value().times(other.value())

  Ratio {
    numerator: @numerator.mul(other.numerator),
    denominator: @denominator.mul(other.denominator),
  }
}

// Returns none if the divisor is zero.
pub fn Ratio.divided_by(self, divisor: Ratio) -> Ratio? {
  claim (result is none) == (divisor.value().top == 0)
  claim if result is some(share) { share.value().times(divisor.value()).equals(@value()) }

  if divisor.is_zero() { return none }
  reduced(@numerator.mul(divisor.denominator), @denominator.mul(divisor.numerator))
}

pub fn Ratio.to_whole(self, rounding: Round) -> Ratio {
  of_integer(quotient(@numerator, @denominator, rounding))
}

// Halves round away from zero, as they do at school. With -2 places, it rounds to hundreds.
pub fn Ratio.to_places(self, places: Int) -> Ratio {
  claim result.value().equals(@value().to_places(places))

  // The scaled fraction is only divided, so no time is spent on putting it in lowest terms.
  scale = power_of_ten(places)
  units = quotient(@numerator.mul(scale.numerator), @denominator.mul(scale.denominator), :half_up)
  proof fraction.only_one_whole_is_nearest(@value().times(scale.value()), units.value())
  reduced(units.mul(scale.denominator), scale.numerator)
}

pub fn Ratio.to_figures(self, figures: Int) -> Ratio {
  require figures > 0

  claim result.value().equals(@value().to_figures(figures))

  @to_places(@places_for(figures))
}

// The decimal place that this many figures reach, such as 1 for three figures of 78.54.
pub fn Ratio.places_for(self, figures: Int) -> Int { figures - 1 - @leading_exponent() }

// The decimal place where the gap between them starts, such as 3 for 4.29 and 30/7. Every wrong
// `exact` answer is put to this, so it spends no time on lowest terms.
pub fn Ratio.place_of_gap(self, other: Ratio) -> Int {
  claim result == -@value().minus(other.value()).leading_exponent()

  gap = Ratio {
    numerator: @numerator.mul(other.denominator).sub(other.numerator.mul(@denominator)),
    denominator: @denominator.mul(other.denominator),
  }

  gap.places_for(1)
}

// Whether some decimal equals it.
pub fn Ratio.is_decimal(self) -> Bool {
  claim result == @value().is_decimal()

  places = @denominator.magnitude.bit_length()
  proof decimals.a_place_for_each_bit_is_enough(@value(), places)
  @equals(@to_places(places))
}

// The power of ten of the first digit that isn't 0, such as 2 for 314 and -2 for 0.05.
fn Ratio.leading_exponent(self) -> Int {
  claim result == @value().leading_exponent()

  estimate = @numerator.magnitude.decimal().size - @denominator.decimal().size
  if power_of_ten(estimate).is_at_most(@abs()) { estimate } else { estimate - 1 }
}

// Writes the number exactly, as a decimal if it has one, and otherwise as a fraction.
pub fn Ratio.text(self) -> Text {
  if @is_zero() { return "0" }

  // If any power of ten clears the denominator, this one does.
  scaled = @times(power_of_ten(@denominator.magnitude.bit_length()))
  if not scaled.is_whole() { return "{@numerator}/{@denominator}" }

  sign = if @is_negative() { "-" } else { "" }
  digits = scaled.numerator.magnitude.decimal()
  sign + place_point(digits.trim_chars("0"), @leading_exponent())
}

// Writes significant digits, the first of which stands for this power of ten.
fn place_point(digits: Str, exponent: Int) -> Text {
  if not -6 <= exponent <= 14 { return "{place_point(digits, 0)}e{exponent}" }
  if exponent < 0 { return "0.{"0".repeat(-exponent - 1)}{digits}" }

  whole_size = exponent + 1
  if digits.size <= whole_size { return digits.pad_end(whole_size, '0') }
  "{digits.first_bytes(whole_size)}.{digits.last_bytes(digits.size - whole_size)}"
}
