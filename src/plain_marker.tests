// Marks generated papers on generated questions, and compares the verdicts with a plain marker's.
import ./helpers { fraction_of, scheme_of }
import ./marking { Answer, Verdict, mark }
import ./number
import ./ratio { Ratio }
import ./scheme { Part, Scheme }

// One part of a generated question, and how a candidate goes about it. The formula is
// `x * factor / 7 + y * 10 / 3`, where x is the part above and y is any earlier one.
data Step {
  factor: Factor,
  other: u8,
  rounding: Rounding,
  keeps_x: Bool,  // whether they use the value in the calculator, or retype what they wrote
  keeps_y: Bool,
}

type Factor = Int where -30 <= it <= 30
type Steps = List<Step> where 3 <= it.size <= 8

table Rounding | tolerance: Str {
  one_place    | "to 1 dp"
  two_figures  | "to 2 sf"
  distance     | "within 0.05"
  share        | "within 0.5%"
}

fn Rounding.apply(self, value: Ratio) -> Ratio {
  match self {
    :one_place | :distance => value.to_places(1)
    :two_figures => value.to_figures(2)
    :share => value.to_figures(3)
  }
}

fn Step.formula(self, x: Ratio, y: Ratio) -> Ratio {
  x.times(fraction_of(@factor, 7)).plus(y.times(fraction_of(10, 3)))
}

// The part that each step uses as its y. It's none, and y is 1, where a second part could make more
// than 200 choices. An answer stands for itself, its true value and at most one value per choice.
fn other_parts(steps: [Step]) -> List<Int?> {
  var others: List<Int?> = [none], most_values: List<Int> = [2]
  for at in 1..steps.size {
    other = Int(steps[at].other) % at
    choices = most_values[at - 1] * most_values[other]
    is_used = other < at - 1 and choices <= 190
    others.push(if is_used { other } else { none })
    most_values.push(2 + if is_used { choices } else { most_values[at - 1] })
  }

  others
}

// In the first part, x is 1.
fn question_of(steps: [Step]) -> Scheme {
  var text = ""
  for at, other in other_parts(steps) {
    x = if at > 0 { "p{at - 1}" } else { "1" }
    y = if other is some(part) { "p{part}" } else { "1" }
    text += "part p{at} = {x} * {steps[at].factor} / 7 + {y} * 10 / 3;"
    for name in [x, y] {
      if name != "1" { text += "uses {name};" }
    }

    text += "{steps[at].rounding.tolerance}; marks 1;"
  }

  scheme_of(text)
}

// What a candidate writes if they're out by `errors[at]` in each part, and otherwise work soundly.
// Unless they keep their mistakes in the calculator, they go on from those as written.
fn sit(steps: [Step], errors: [Int], keeps_mistakes: Bool = false) -> List<Ratio> {
  one = ratio.whole(1)
  var written = List<Ratio>(), kept = List<Ratio>()
  for at, other in other_parts(steps) {
    step = steps[at]
    x = if at == 0 { one } else if step.keeps_x { kept[at - 1] } else { written[at - 1] }
    y = if other is not some(part) {
      one
    } else if step.keeps_y {
      kept[part]
    } else {
      written[part]
    }

    value = step.formula(x, y).plus(fraction_of(errors[at], 10))
    written.push(step.rounding.apply(value))
    kept.push(if errors[at] == 0 or keeps_mistakes { value } else { written[at] })
  }

  written
}

// What a slow, plain marker knows about a part: its true value, the number written, what that was
// if nothing was ever retyped, and all that it can stand for.
data Known {
  truth: Ratio,
  written: Ratio?,
  kept: Ratio?,
  values: List<Ratio>,
  margin: Ratio = ratio.whole(0),
  casts_doubt: Bool = false,  // whether it's in doubt, marked wrong or flagged
}

fn model_verdicts(steps: [Step], paper: [Answer], question: Scheme) -> List<Verdict> {
  one = ratio.whole(1)
  constant = Known { truth: one, written: one, kept: one, values: [one] }
  var known = List<Known>(), verdicts = List<Verdict>()
  for at, other in other_parts(steps) {
    x = known.last() else constant
    y = if other is some(part) { known[part] } else { constant }
    (verdict, learned) = model_part(steps[at], question.parts[at], paper[at], x, y)
    verdicts.push(verdict)
    known.push(learned)
  }

  verdicts
}

fn model_part(step: Step, part: Part, answer: Answer, x: Known, y: Known) -> (Verdict, Known) {
  truth = step.formula(x.truth, y.truth)
  no_number = Known { truth, written: none, kept: none, values: [], casts_doubt: true }
  if answer is :no_response { return (:no_response, no_number) }
  :number(given) = answer else return (:flagged(:blank), no_number)
  is_in_doubt = x.casts_doubt or y.casts_doubt

  matched = x.values
    .flat_map(a => y.values.map(b => step.formula(a, b)))
    .filter(value => part.tolerance.accepts(given, number.exact(value)))
  is_true = part.tolerance.accepts(given, number.exact(truth))
  from_kept = step.formula_if_known(x.kept, y.kept)
  matched_kept = matched.first_where(value => value == from_kept)
  verdict: Verdict = if is_true {
    :correct
  } else if step.formula_if_known(x.written, y.written) is not some(own) {
    :flagged(:blank)
  } else if matched.has(own) {
    :follows_through(number.exact(own))
  } else if (matched_kept else model_closest(given, matched)) is some(value) {
    :follows_kept(number.exact(value))
  } else if is_in_doubt and model_is_close(part, given, own, step.spread(x.margin, y.margin)) {
    :flagged(:close(number.exact(own)))
  } else {
    :wrong(number.exact(own))
  }

  fallback = if is_true { truth } else { given }
  (
    verdict,
    Known {
      truth,
      written: given,
      kept: matched_kept else fallback,
      values: matched + [given, fallback],
      margin: step.rounding.margin(given),
      casts_doubt: is_in_doubt or verdict is :wrong(_) | :flagged(_),
    },
  )
}

fn Rounding.margin(self, written: Ratio) -> Ratio {
  match self {
    :one_place | :distance => fraction_of(5, 100)
    :share => written.abs().times(fraction_of(5, 1000))
    :two_figures => {
      if written.is_zero() { return written }
      var first_figure = 20
      while not ratio.power_of_ten(first_figure).is_at_most(written.abs()) { first_figure -= 1 }
      ratio.power_of_ten(first_figure).times(fraction_of(5, 100))
    }
  }
}

// The formula is a straight line in each of x and y, so nothing has to be moved.
fn Step.spread(self, x_margin: Ratio, y_margin: Ratio) -> Ratio {
  x_margin.times(fraction_of(Int(@factor).abs(), 7)).plus(y_margin.times(fraction_of(10, 3)))
}

// Under these tolerances, an answer that matches any value in a range matches the nearest.
fn model_is_close(part: Part, given: Ratio, own: Ratio, spread: Ratio) -> Bool {
  if spread.is_zero() { return false }
  if given.distance_to(own).is_at_most(spread) { return true }
  nearest = if given.is_at_most(own) { own.minus(spread) } else { own.plus(spread) }
  part.tolerance.accepts(given, number.exact(nearest))
}

fn Step.formula_if_known(self, x: Ratio?, y: Ratio?) -> Ratio? { @formula(try x, try y) }

fn model_closest(given: Ratio, values: [Ratio]) -> Ratio? {
  nearest =
    values.filter(a => values.all(b => a.minus(given).abs().is_at_most(b.minus(given).abs())))
  nearest.first_where(a => nearest.all(b => a.is_at_most(b)))
}

// Small errors land near the values that an answer could have come from.
type Nudge = Int where -3 <= it <= 3

fn expect_model_agrees(steps: [Step], paper: [Answer]) {
  question = question_of(steps)

  // The model doesn't say which part has no number.
  verdicts = mark(question, paper)
    .map(v => if v is :flagged(:missing(_, _)) { Verdict.flagged(:blank) } else { v })
  expect verdicts == model_verdicts(steps, paper, question)
}

test "one mistake costs at most its own part, whichever values are retyped or kept" (
  steps: Steps,
  place: u8,
  error: i8,
) {
  slip = Int(place) % steps.size
  written = sit(steps, List.filled_by(steps.size, at => if at == slip { Int(error) } else { 0 }))
  for at, verdict in mark(question_of(steps), written.map(n => Answer.number(n))) {
    expect verdict.earns_marks() or (at == slip and error != 0)
  }
}

test "once a mistake is marked wrong, work from its hidden digits is never wrong" (
  steps: Steps,
  place: u8,
  error: i8,
) {
  slip = Int(place) % steps.size
  errors = List.filled_by(steps.size, at => if at == slip { Int(error) } else { 0 })
  written = sit(steps, errors, keeps_mistakes: true)
  verdicts = mark(question_of(steps), written.map(n => Answer.number(n)))
  if verdicts[slip] is :wrong(_) { expect verdicts.count(verdict => verdict is :wrong(_)) == 1 }
}

test "every verdict agrees with a plain marker's" (
  steps: Steps,
  first_error: i8,
  nudges: List<Nudge>,
  blank: u8,
  skips: List<u8>,
) {
  errors = [Int(first_error)] + List.filled_by(steps.size - 1, at => Int(nudges.get(at) else 0))
  var paper = sit(steps, errors).map(n => Answer.number(n))
  if blank % 24 < paper.size { paper[blank % 24] = :blank }
  expect_model_agrees(steps, paper)

  for skip in skips.first_items(3) {
    paper[Int(skip) % paper.size] = :no_response
    expect_model_agrees(steps, paper)
  }
}
