// Chooses how many figures a value is shown to, by README.md's rules and within its limits.
import ./marking { Answer }
import ./number { Number }
import ./ratio { Ratio }
import ./scheme { Part }
import ./tolerance { Tolerance }

const fewest_figures = 6

// An approximate value has at most this many, before it's lengthened.
const max_approximate_figures = 13
const max_lengthened_figures = 15

// A value as it's to be shown, and the count of figures that it was rounded to.
data Form { value: Ratio, figures: Int }

// Writes a value that has no verdict to bear out.
pub fn alone(rule: Tolerance, target: Number) -> Text { usual_form(rule, target).value.text() }

// Writes a part's true value, which an answer only matches by being within tolerance.
pub fn true_value(part: Part, answer: Answer) -> Text {
  alike(
    part.tolerance,
    part.true_value,
    value => answer is :number(given) and part.tolerance.accepts(given, value),
  )
}

// Writes a value from the candidate's own work, which an answer may also match by rounding it.
pub fn own_value(part: Part, answer: Answer, own: Number) -> Text {
  alike(part.tolerance, own, value => answer is :number(given) and part.accepts_own(given, value))
}

// Writes a target with any more figures that it takes for `matches` to say the same of what's
// written as it does of the target.
fn alike(rule: Tolerance, target: Number, matches: fn(Number) -> Bool) -> Text {
  is_match = matches(target)
  form =
    usual_form(rule, target).lengthened(target, value => matches(target.like(value)) == is_match)
  form.value.text()
}

// Under `within` an amount, what's shown is off by at most a hundredth of it.
fn usual_form(rule: Tolerance, target: Number) -> Form {
  shortest = shortest_form(rule, target)
  :within(amount) = rule else return shortest
  (leeway, real) = (amount.times(tolerance.hundredth), target.exact_or_18_figures())
  shortest.lengthened(target, value => value.is_within(leeway, real))
}

// It has enough figures that it's a right answer and rounds the same way, or else the most that it
// may have.
fn shortest_form(rule: Tolerance, target: Number) -> Form {
  real = target.exact_or_18_figures()
  most = if target.is_exact { tolerance.max_digits + 1 } else { max_approximate_figures }
  for figures in fewest_figures..most {
    value = real.to_figures(figures)
    if rule.accepts(value, target) and rule.accepts(real, number.exact(value)) {
      return Form { value, figures }
    }
  }

  Form { value: target.exact_or_13_figures(), figures: most }
}

// Adds the fewest figures that are enough, or none if the most that may be added aren't.
fn Form.lengthened(take self, target: Number, is_enough: fn(Ratio) -> Bool) -> Form {
  if is_enough(@value) { return self }

  real = target.exact_or_18_figures()
  for figures in @figures + 1..=max_lengthened_figures {
    value = real.to_figures(figures)
    if is_enough(value) { return Form { value, figures } }
  }

  self
}
