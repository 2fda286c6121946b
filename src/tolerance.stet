// How close an answer has to be.
import scan { Scanner }
import ./line
import ./number { Number }
import ./ratio { Ratio }

// Rounding builds a power of ten this long, so the count needs a limit.
const max_digits = 100

// A value is shown to at least this many significant figures.
const shown_figures = 6

pub type Places = Int where 0 <= it <= max_digits
pub type Figures = Int where 1 <= it <= max_digits

pub type Tolerance = exact | within(Ratio) | percent(Ratio) | places(Places) | figures(Figures)

// Reads what follows the word `within`, such as `0.05` or `2%`.
pub fn parse_within(edit input: Scanner) -> Tolerance {
  amount = line.expect_decimal(edit input)
  if input.eat_token("%") { :percent(amount) } else { :within(amount) }
}

// Reads what follows the word `to`, such as `2 dp` or `3 sf`.
pub fn parse_rounding(edit input: Scanner) -> Tolerance {
  count = line.expect_decimal(edit input).to_int()
  unit = line.eat_name(edit input)
  if count is some(n) {
    if unit == "dp" and Places.of(n) is some(places) { return :places(places) }
    if unit == "sf" and Figures.of(n) is some(figures) { return :figures(figures) }
  }

  fail input.error("expected 0 to {max_digits} dp, or 1 to {max_digits} sf")
}

pub fn Tolerance.accepts(self, answer: Ratio, target: Number) -> Bool {
  // No tolerance is so tight that it refuses the value itself.
  claim if target.agrees_with(answer) { result }

  if target.agrees_with(answer) { return true }

  value = target.settled()
  match self {
    :exact => false
    :within(amount) => answer.distance_to(value).is_at_most(amount)
    :percent(share) =>
      answer.distance_to(value).times(ratio.whole(100)).is_at_most(value.abs().times(share))
    // Someone who gives 2.3449 as 2.345 is right to one more place than was asked, though their
    // answer rounds to 2.35 and the value to 2.34. Only one extra digit can have that effect.
    :places(n) => answer.to_places(n) == value.to_places(n) or answer == value.to_places(n + 1)
    :figures(n) => answer.to_figures(n) == value.to_figures(n) or answer == value.to_figures(n + 1)
  }
}

// Whether the answer matches any value that's at most `spread` from `center`.
pub fn Tolerance.accepts_near(self, answer: Ratio, center: Number, spread: Number) -> Bool {
  (low, high) = (center.shifted_by(spread.negated()), center.shifted_by(spread))

  // An answer outside the range can only match a value in it by matching an end. That's usually
  // the nearer end, but a share of over 100% can reach across zero from the farther one.
  (low.settled().is_at_most(answer) and answer.is_at_most(high.settled()))
    or @accepts(answer, low)
    or @accepts(answer, high)
}

// How far a written answer may be from the value that was in the calculator.
pub fn Tolerance.margin(self, answer: Ratio) -> Ratio {
  match self {
    :exact => ratio.whole(0)
    :within(amount) => amount
    :percent(share) => answer.abs().times(share).times(ratio.power_of_ten(-2))
    :places(n) => half_a_unit(n)
    :figures(_) if answer.is_zero() => ratio.whole(0)
    :figures(n) => half_a_unit(answer.places_for(n))
  }
}

fn half_a_unit(place: Int) -> Ratio { ratio.whole(5).times(ratio.power_of_ten(-place - 1)) }

// Writes a target briefly, but with enough figures that it's a right answer and rounds the same
// way.
pub fn Tolerance.show(self, target: Number) -> Text {
  value = target.settled()
  for figures in shown_figures..=max_digits {
    rounded = value.to_figures(figures)
    if @accepts(rounded, target) and @accepts(value, number.exact(rounded)) {
      return rounded.text()
    }
  }

  value.text()
}

pub fn Tolerance.description(self) -> Text {
  match self {
    :exact => "exact"
    :within(amount) => "within {amount.text()}"
    :percent(share) => "within {share.text()}%"
    :places(n) => "to {n} dp"
    :figures(n) => "to {n} sf"
  }
}
