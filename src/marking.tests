import math
import printf
import ./helpers { fraction_of, scheme_of }

// The true values are 5, 78.54, 942.5 and 1.061.
fn cylinder() -> Scheme {
  scheme_of(
    "part radius = 10 / 2; exact; marks 1;"
      + "part area = pi * radius^2; uses radius; to 4 sf; marks 2;"
      + "part volume = area * 12; uses area; to 4 sf; marks 4;"
      + "part density = 1000 / volume; uses volume; to 4 sf; marks 8"
  )
}

// In `row`, a _ is a blank.
fn answers_of(row: Str) -> List<Answer> {
  row.words().map(word => {
    if ratio.read(word) is some(n) {
      Answer.number(n)
    } else if word == "NR" {
      :no_response
    } else if word == "_" {
      :blank
    } else {
      :unreadable
    }
  })
}

fn outline(scheme: Scheme, row: Str) -> Text {
  mark(scheme, answers_of(row))
    .map(verdict => match verdict {
      :correct => "correct"
      :follows_through(_) => "follows"
      :follows_unrounded(_) => "unrounded"
      :wrong(_) => "wrong"
      :no_response => "NR"
      :flagged(:blank) => "blank"
      :flagged(:unreadable) => "unreadable"
      :flagged(:missing(at)) => "missing({at})"
      :flagged(:impossible(fault)) => "impossible({fault})"
      :flagged(:close(_)) => "close"
      :decided(_, _) => "decided"
    })
    .join(" ")
}

test "true values are correct" {
  expect outline(cylinder(), "5 78.54 942.5 1.061") == "correct correct correct correct"
}

test "one mistake is wrong once" {
  expect outline(cylinder(), "10 314.2 3770 0.2653") == "wrong follows follows follows"
  expect outline(cylinder(), "5 31.42 377 2.653") == "correct wrong follows follows"
}

test "a second mistake is wrong too" {
  expect outline(cylinder(), "10 314.2 3000 0.3333") == "wrong follows wrong follows"
}

test "a true value is correct even if it doesn't follow" {
  expect outline(cylinder(), "10 78.54 0 1.061") == "wrong correct wrong correct"
  expect outline(cylinder(), "_ 78.54 x 1.061") == "blank correct unreadable correct"
}

test "a blank flags itself and the next part, and the rest is marked" {
  expect outline(cylinder(), "_ 100 1200 0.5") == "blank missing(0) follows wrong"
}

test "an NR is never flagged, whatever the answer that it would use" {
  expect outline(cylinder(), "5 78.54 {each("942.5", "0", "_", "x", "NR")} NR").ends_with(" NR")
}

test "an answer that uses an NR is correct or goes to a human, and the rest is marked" {
  expect outline(cylinder(), "NR 78.54 942.5 1.061") == "NR correct correct correct"
  expect outline(cylinder(), "NR 100 1200 0.5") == "NR missing(0) follows wrong"
}

test "a value that can't be worked from flags the part that needs it" {
  expect outline(cylinder(), "0 0 0 7") == "wrong follows follows impossible(division_by_zero)"
}

test "a part that uses several takes each from the candidate" {
  diamond = scheme_of(
    "part a = 2; exact; marks 1; part b = a + 1; uses a; exact; marks 1;"
      + "part c = 10; exact; marks 1; part d = c - a * b; uses a, b, c; exact; marks 1"
  )
  expect outline(diamond, "3 4 10 -2") == "wrong follows correct follows"
  expect outline(diamond, "3 4 10 1") == "wrong follows correct wrong"
  expect outline(diamond, "3 4 _ -2") == "wrong follows blank missing(2)"
}

test "going on from the value in the calculator isn't a second mistake" {
  // A radius of 2 gives an area of 12.566, and then a volume of 150.796 and a density of 6.6315.
  expect outline(cylinder(), "2 12.57 150.8 6.631") == "wrong follows follows follows"

  // A radius of 6 gives an area of 113.097, a volume of 1357.17 and a density of 0.73683.
  expect outline(cylinder(), "6 113.1 1357 0.7369") == "wrong follows follows follows"
  expect outline(cylinder(), "6 113.1 1357 0.7368") == "wrong follows follows unrounded"
  expect outline(cylinder(), "6 113.1 1357 0.7367") == "wrong follows follows close"
  expect outline(cylinder(), "6 113.1 1357 0.7365") == "wrong follows follows wrong"
}

test "a wrong answer doesn't stand for the value that it should have been" {
  expect outline(cylinder(), "6 113.1 1400 0.7368") == "wrong follows wrong wrong"
}

test "a correct answer stands for the true value, even after a blank" {
  sum = scheme_of(
    "part a = 1; exact; marks 1; part b = a / 3; uses a; to 1 dp; marks 1;"
      + "part c = 1; exact; marks 1; part d = 3 * b + c; uses b, c; exact; marks 1"
  )
  expect outline(sum, "_ 0.3 5 6") == "blank correct wrong unrounded"
}

type WrongRadius = Int where 6 <= it <= 1_000_000

test "a wrong radius costs nothing further when it's worked through in full" (radius: WrongRadius) {
  area = math.pi * F64(radius * radius)
  row = [area, area * 12.0, 1000.0 / (area * 12.0)].map(x => printf.format_double(x, 'e', 3))
  verdicts = mark(cylinder(), answers_of("{radius} {row.join(" ")}"))
  expect verdicts.map(verdict => verdict.earns_marks()) == [false, true, true, true]
}

// One part of a generated question, and how a candidate goes about it. The formula is
// `x * factor / 7 + y * 10 / 3`, where x is the part above and y is any earlier one.
data Step {
  factor: Factor,
  other: u8,
  rounding: Rounding,
  keeps_x: Bool,  // whether they use the value in the calculator, or retype what they wrote
  keeps_y: Bool,
}

type Factor = Int where -30 <= it <= 30
type Steps = List<Step> where 3 <= it.size <= 8

table Rounding | tolerance: Str {
  one_place    | "to 1 dp"
  two_figures  | "to 2 sf"
  distance     | "within 0.05"
  share        | "within 0.5%"
}

fn Rounding.apply(self, value: Ratio) -> Ratio {
  match self {
    :one_place | :distance => value.to_places(1)
    :two_figures => value.to_figures(2)
    :share => value.to_figures(3)
  }
}

fn Step.formula(self, x: Ratio, y: Ratio) -> Ratio {
  x.times(fraction_of(@factor, 7)).plus(y.times(fraction_of(10, 3)))
}

// The part that each step uses as its y. It's none, and y is 1, where a second part could make more
// than 200 choices. An answer stands for itself, its true value and at most one value per choice.
fn other_parts(steps: [Step]) -> List<Int?> {
  var others: List<Int?> = [none], most_values: List<Int> = [2]
  for at in 1..steps.size {
    other = Int(steps[at].other) % at
    choices = most_values[at - 1] * most_values[other]
    is_used = other < at - 1 and choices <= 190
    others.push(if is_used { other } else { none })
    most_values.push(2 + if is_used { choices } else { most_values[at - 1] })
  }

  others
}

// In the first part, x is 1.
fn question_of(steps: [Step]) -> Scheme {
  var text = ""
  for at, other in other_parts(steps) {
    x = if at > 0 { "p{at - 1}" } else { "1" }
    y = if other is some(part) { "p{part}" } else { "1" }
    text += "part p{at} = {x} * {steps[at].factor} / 7 + {y} * 10 / 3;"
    for name in [x, y] {
      if name != "1" { text += "uses {name};" }
    }

    text += "{steps[at].rounding.tolerance}; marks 1;"
  }

  scheme_of(text)
}

// What a candidate writes if they're out by `errors[at]` in each part, and otherwise work soundly.
// Unless they keep their mistakes in the calculator, they go on from those as written.
fn sit(steps: [Step], errors: [Int], keeps_mistakes: Bool = false) -> List<Ratio> {
  one = ratio.whole(1)
  var written = List<Ratio>(), kept = List<Ratio>()
  for at, other in other_parts(steps) {
    step = steps[at]
    x = if at == 0 { one } else if step.keeps_x { kept[at - 1] } else { written[at - 1] }
    y = if other is not some(part) {
      one
    } else if step.keeps_y {
      kept[part]
    } else {
      written[part]
    }

    value = step.formula(x, y).plus(fraction_of(errors[at], 10))
    written.push(step.rounding.apply(value))
    kept.push(if errors[at] == 0 or keeps_mistakes { value } else { written[at] })
  }

  written
}

test "one mistake costs at most its own part, whichever values are retyped or kept" (
  steps: Steps,
  place: u8,
  error: i8,
) {
  slip = Int(place) % steps.size
  written = sit(steps, List.filled_by(steps.size, at => if at == slip { Int(error) } else { 0 }))
  for at, verdict in mark(question_of(steps), written.map(n => Answer.number(n))) {
    expect verdict.earns_marks() or (at == slip and error != 0)
  }
}

test "once a mistake is marked wrong, going on from its hidden digits never is" (
  steps: Steps,
  place: u8,
  error: i8,
) {
  slip = Int(place) % steps.size
  errors = List.filled_by(steps.size, at => if at == slip { Int(error) } else { 0 })
  written = sit(steps, errors, keeps_mistakes: true)
  verdicts = mark(question_of(steps), written.map(n => Answer.number(n)))
  if verdicts[slip] is :wrong(_) { expect verdicts.count(verdict => verdict is :wrong(_)) == 1 }
}

type Thousandths = Int where 1 <= it <= 20_000

test "nor is it where the formulas aren't straight lines" (thousandths: Thousandths) {
  question = scheme_of(
    "part radius = 50; within 0.05; marks 1;"
      + "part area = pi * radius^2; uses radius; to 3 sf; marks 1;"
      + "part volume = area * 12; uses area; to 3 sf; marks 1;"
      + "part density = 750e3 / volume; uses volume; to 4 sf; marks 1"
  )
  radius = F64(thousandths) / 1000.0
  area = math.pi * radius * radius
  row = [(radius, 2), (area, 2), (area * 12.0, 2), (750e3 / (area * 12.0), 3)].map(
    ((x, places)) => printf.format_double(x, 'e', places)
  )
  verdicts = mark(question, answers_of(row.join(" ")))
  expect verdicts.map(verdict => verdict is :wrong(_)) == [true, false, false, false]
}

// What a slow, plain marker knows about a part: its true value, the number written, what that was
// if nothing was ever retyped, and all that it can stand for.
data Known {
  truth: Ratio,
  written: Ratio?,
  unrounded: Ratio?,
  values: List<Ratio>,
  margin: Ratio = ratio.whole(0),
  casts_doubt: Bool = false,  // whether it's in doubt, marked wrong or flagged
}

fn model_verdicts(steps: [Step], paper: [Answer], question: Scheme) -> List<Verdict> {
  one = ratio.whole(1)
  constant = Known { truth: one, written: one, unrounded: one, values: [one] }
  var known = List<Known>(), verdicts = List<Verdict>()
  for at, other in other_parts(steps) {
    x = known.last() else constant
    y = if other is some(part) { known[part] } else { constant }
    (verdict, learned) = model_part(steps[at], question.parts[at], paper[at], x, y)
    verdicts.push(verdict)
    known.push(learned)
  }

  verdicts
}

fn model_part(step: Step, part: Part, answer: Answer, x: Known, y: Known) -> (Verdict, Known) {
  truth = step.formula(x.truth, y.truth)
  no_number = Known { truth, written: none, unrounded: none, values: [], casts_doubt: true }
  if answer is :no_response { return (:no_response, no_number) }
  :number(given) = answer else return (:flagged(:blank), no_number)
  is_in_doubt = x.casts_doubt or y.casts_doubt

  matched = x.values
    .flat_map(a => y.values.map(b => step.formula(a, b)))
    .filter(value => part.tolerance.accepts(given, number.exact(value)))
  is_true = part.tolerance.accepts(given, number.exact(truth))
  precise = step.formula_if_known(x.unrounded, y.unrounded)
  kept = matched.first_where(value => value == precise)
  verdict: Verdict = if is_true {
    :correct
  } else if step.formula_if_known(x.written, y.written) is not some(own) {
    :flagged(:blank)
  } else if matched.has(own) {
    :follows_through(number.exact(own))
  } else if (kept else model_closest(given, matched)) is some(value) {
    :follows_unrounded(number.exact(value))
  } else if is_in_doubt and model_is_close(part, given, own, step.spread(x.margin, y.margin)) {
    :flagged(:close(number.exact(own)))
  } else {
    :wrong(number.exact(own))
  }

  fallback = if is_true { truth } else { given }
  (
    verdict,
    Known {
      truth,
      written: given,
      unrounded: kept else fallback,
      values: matched + [given, fallback],
      margin: step.rounding.margin(given),
      casts_doubt: is_in_doubt or verdict is :wrong(_) | :flagged(_),
    },
  )
}

fn Rounding.margin(self, written: Ratio) -> Ratio {
  match self {
    :one_place | :distance => fraction_of(5, 100)
    :share => written.abs().times(fraction_of(5, 1000))
    :two_figures => {
      if written.is_zero() { return written }
      var first_figure = 20
      while not ratio.power_of_ten(first_figure).is_at_most(written.abs()) { first_figure -= 1 }
      ratio.power_of_ten(first_figure).times(fraction_of(5, 100))
    }
  }
}

// The formula is a straight line in each of x and y, so nothing has to be moved.
fn Step.spread(self, x_margin: Ratio, y_margin: Ratio) -> Ratio {
  x_margin.times(fraction_of(Int(@factor).abs(), 7)).plus(y_margin.times(fraction_of(10, 3)))
}

// Under these tolerances, an answer that matches any value in a range matches the nearest.
fn model_is_close(part: Part, given: Ratio, own: Ratio, spread: Ratio) -> Bool {
  if spread.is_zero() { return false }
  if given.distance_to(own).is_at_most(spread) { return true }
  nearest = if given.is_at_most(own) { own.minus(spread) } else { own.plus(spread) }
  part.tolerance.accepts(given, number.exact(nearest))
}

fn Step.formula_if_known(self, x: Ratio?, y: Ratio?) -> Ratio? { @formula(try x, try y) }

fn model_closest(given: Ratio, values: [Ratio]) -> Ratio? {
  nearest =
    values.filter(a => values.all(b => a.minus(given).abs().is_at_most(b.minus(given).abs())))
  nearest.first_where(a => nearest.all(b => a.is_at_most(b)))
}

// Small errors land near the values that an answer could have come from.
type Nudge = Int where -3 <= it <= 3

test "every verdict agrees with a plain marker's" (
  steps: Steps,
  first_error: i8,
  nudges: List<Nudge>,
  blank: u8,
  skips: List<u8>,
) {
  errors = [Int(first_error)] + List.filled_by(steps.size - 1, at => Int(nudges.get(at) else 0))
  var paper = sit(steps, errors).map(n => Answer.number(n))
  if blank % 24 < paper.size { paper[blank % 24] = :blank }
  expect_model_agrees(steps, paper)

  for skip in skips.first_items(3) {
    paper[Int(skip) % paper.size] = :no_response
    expect_model_agrees(steps, paper)
  }
}

fn expect_model_agrees(steps: [Step], paper: [Answer]) {
  question = question_of(steps)

  // The model doesn't say which part has no number.
  verdicts = mark(question, paper)
    .map(v => if v is :flagged(:missing(_)) { Verdict.flagged(:blank) } else { v })
  expect verdicts == model_verdicts(steps, paper, question)
}

// Both b and c are written as 1.3, from a wrong a, so each stands for 1.3 and 4/3.
fn after_two_thirds(last_part: Str, answer: Str) -> Verdict {
  question = scheme_of(
    "part a = 2; exact; marks 1; part b = a / 3; uses a; to 1 dp; marks 1;"
      + "part c = a / 3; uses a; to 1 dp; marks 1; part d = {last_part}; uses b, c; marks 1"
  )
  mark(question, answers_of("4 1.3 1.3 {answer}"))[3]
}

fn unrounded(value: Int) -> Verdict { :follows_unrounded(number.exact(ratio.whole(value))) }

test "the value shown is the closest that matches, or the smaller of two" {
  // Retyping both gives 1000, keeping both 1030, and keeping one 1014 or 1016.
  (b, c) = each((420, 480), (480, 420))
  last_part = "{b} * b + {c} * c - 170; within 2"
  expect after_two_thirds(last_part, "1015.1") == unrounded(1016)
  expect after_two_thirds(last_part, "1015") == unrounded(1014)
  expect after_two_thirds("-({b} * b + {c} * c - 170); within 2", "-1015") == unrounded(-1016)
}

test "an answer that follows from keeping every value shows that, even if a mix is closer" {
  expect after_two_thirds("420 * b + 480 * c - 170; within 15", "1016") == unrounded(1030)
}

test "a correctly rounded answer can come from a mix, and stands for that value" {
  question = scheme_of(
    "part a = 21; exact; marks 1; part b = a / 3; uses a; exact; marks 1;"
      + "part c = a / 7; uses a; exact; marks 1; part d = b * c; uses b, c; exact; marks 1;"
      + "part e = 3 * d; uses d; exact; marks 1"
  )

  // Keeping b and retyping c gives 0.761333, and keeping both gives 0.761905.
  expect outline(question, "4 1.33 0.571 0.761 2.284").ends_with("follows unrounded unrounded")
  expect outline(question, "4 1.33 0.571 0.762 16/7").ends_with("follows unrounded unrounded")
  expect outline(question, "4 1.33 0.571 0.761 16/7").ends_with("follows unrounded wrong")
}

test "a choice that can't be worked out doesn't stop the others" {
  expect after_two_thirds("(3 * b - 3) / (4 - 3 * c); exact", "10") == unrounded(10)
  expect after_two_thirds("(3 * b - 3) / (4 - 3 * c); exact", "11") is :flagged(:close(_))
}

test "a part has one value, however often a formula mentions it" {
  expect after_two_thirds("900 * b * b + c - c; exact", "1560") is :flagged(:close(_))
}

test "a part stays flagged if the written values are impossible, but can be gone on from" {
  question = scheme_of(
    "part a = 30; exact; marks 1; part b = a / 30; uses a; to 1 dp; marks 1;"
      + "part c = 1 / (7 * b); uses b; to 1 dp; marks 1; part d = 1 / 3; to 1 dp; marks 1;"
      + "part e = 70 * c * d; uses c, d; exact; marks 1"
  )
  expect outline(question, "1 0.0 4.3 0.3 90")
    == "wrong follows impossible(division_by_zero) correct unrounded"
}

// A question that adds up these formulas, each to 1 dp, and then multiplies the sum by 100.
fn sum_of(formulas: [Str]) -> Scheme {
  var text = "part a = 2; exact; marks 1;"
  for at, formula in formulas { text += "part p{at} = {formula}; uses a; to 1 dp; marks 1;" }

  names = List.filled_by(formulas.size, at => "p{at}")
  scheme_of(
    "{text} part sum = {names.join(" + ")}; uses {names.join(", ")}; to 2 dp; marks 1;"
      + "part last = 100 * sum; uses sum; to 1 dp; marks 1"
  )
}

test "past the limit, retyping everything and keeping everything still follow through" {
  // Eight parts make 256 choices.
  question = sum_of(List.filled(8, "a / 3"))
  row = "4 {"1.3 ".repeat(8)}"
  expect outline(question, "{row} 10.4 1040").ends_with("follows follows")
  expect outline(question, "{row} 10.67 1066.7").ends_with("unrounded unrounded")
  expect outline(question, "{row} 10.43 1043").ends_with("close follows")
  expect outline(question, "{row} 10.81 1081").ends_with("wrong follows")
}

test "values that only differ in being approximate count once for the limit" {
  question = sum_of(["a / 3", "a / 3"] + List.filled(8, each("sqrt(a)", "a * sin(radians(30))")))
  expect outline(question, "4 1.3 1.3 {"2 ".repeat(8)} 18.63 1863.3")
    .ends_with("unrounded unrounded")
}

test "doubt passes through a part that's correct, but not to a part that doesn't use it" {
  question = scheme_of(
    "part a = 2; exact; marks 1; part b = a / 3; uses a; to 1 dp; marks 1;"
      + "part c = 100 * b; uses b; to 0 dp; marks 1; part d = 2 / 3; to 1 dp; marks 1;"
      + "part e = 100 * d; uses d; to 0 dp; marks 1"
  )
  expect outline(question, "{each("4", "_", "x", "NR")} 0.7 72 0.7 72")
    .ends_with("correct close correct wrong")
}

// The first part's true value is 7, and the second is worked out from it.
fn after_a_mistake(tolerance: Str, second_part: Str, row: Str) -> Text {
  question = scheme_of("part a = 7; {tolerance}; marks 1; part b = {second_part}; uses a; marks 1")
  outline(question, row).trim_prefix("wrong ")
}

test "the larger change counts on both sides, and includes its ends" {
  // From 1, the value goes down by 0.75 and up by 1.25.
  (answer, verdict) =
    each(("-0.26", "wrong"), ("-0.25", "close"), ("2.25", "close"), ("2.26", "wrong"))
  expect after_a_mistake("to 0 dp", "a * a; exact", "{each("1", "-1")} {answer}") == verdict
}

test "nothing is close if the moves change nothing, or are both impossible" {
  expect after_a_mistake("to 1 dp", "floor(a); exact", "4.5 4.01") == "wrong"
  expect after_a_mistake("to 1 dp", "sqrt(a)^2 - a + 1; exact", "2 1.001") == "wrong"
  expect after_a_mistake("to 1 dp", "(a - 8)^a; exact", "2 36.1") == "wrong"
}

test "a range can reach past the largest value that a formula can have" {
  expect after_a_mistake("within 50%", "a * 1; exact", "9e999 1.3e1000") == "close"
  expect after_a_mistake("within 50%", "a * 1; exact", "9e999 1.4e1000") == "wrong"
  expect after_a_mistake("within 200%", "a; exact", "1e4000 -1e4000") == "close"
}

// One term of a sum, whose true value is `sevenths` / 7, and whether the candidate keeps that.
data Term { sevenths: i8, is_kept: Bool }
type Terms = List<Term> where 6 <= it.size <= 12

test "sound work is never wrong, however many choices there are" (terms: Terms, keeps_sum: Bool) {
  var written: List<Ratio> = [ratio.whole(2)], sum = ratio.whole(0)
  for term in terms {
    value = fraction_of(term.sevenths, 7)
    written.push(value.to_places(1))
    sum = sum.plus(if term.is_kept { value } else { value.to_places(1) })
  }

  last = ratio.whole(100).times(if keeps_sum { sum } else { sum.to_places(2) })
  written.extend([sum.to_places(2), last.to_places(1)])
  formulas = terms.map(term => "a * {term.sevenths} / 14")
  verdicts = mark(sum_of(formulas.map(text => text[..])), written.map(n => Answer.number(n)))
  expect not verdicts.any(verdict => verdict is :wrong(_))
}

test "a near miss among right answers is only in doubt past the limit" {
  // Seven parts make 128 choices, and eight make 256.
  expect outline(sum_of(List.filled(7, "a / 3")), "2 {"0.7 ".repeat(7)} 4.91 491")
    .ends_with("correct wrong follows")
  expect outline(sum_of(List.filled(8, "a / 3")), "2 {"0.7 ".repeat(8)} 5.61 561")
    .ends_with("correct close follows")

  // Each of these stands for an exact 1 and an approximate one, which count once.
  expect outline(sum_of(List.filled(8, "sqrt(a / 2)")), "2 {"1 ".repeat(8)} 8.01 801")
    .ends_with("correct wrong follows")
}
