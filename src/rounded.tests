import ./helpers { scheme_of, written }
import ./marking { Answer }

fn earned(question: Str, paper: [Ratio]) -> List<Bool> {
  marking.mark(scheme_of(question), paper.map(n => Answer.number(n)))
    .map(verdict => verdict.earns_marks())
}

// Those of the answers that earn an `exact` part's marks, if its formula has a = 4 in place of 3.
fn accepted(formula: Str, answers: Str) -> Text {
  question = "part a = 3; exact; marks 1; part b = {formula}; uses a; exact; marks 1"
  answers.words().filter(answer => earned(question, [written("4"), written(answer)])[1]).join(" ")
}

test "only the answer's value counts, and it can have any number of places" {
  expect accepted("a / 3", "1.3 1.30 1.330 133/100 133e-2 1.34 399/299") == "1.330 133/100 133e-2"
  long = "1.{"3".repeat(4_000)}"
  expect accepted("a / 3", "{long} {long}4") == long
}

test "a half goes away from zero, unless the answer is also right to fewer places" {
  expect accepted("a - 5.235", "-1.23 -1.24 1.24") == "-1.24"
  expect accepted("a - 2.7695", "1.230 1.231 1.232") == "1.230 1.231"
  expect accepted("a - 2.795", "1.20 1.21") == "1.21"
}

test "the three figures are the value's, even if it rounds up to a power of ten" {
  expect accepted("a * 24.99", "100 99.9") == "100"
  expect accepted("a * 24.9", "100 99.6") == "99.6"
  expect accepted("a / 3e9", "0 1.3e-9 1.33e-9") == "1.33e-9"
}

test "an approximate value is on a half if it's within the computer's error of it" {
  expect accepted("sqrt(a) - 0.765 - 1e-20", "1.23 1.24") == "1.24"
  expect accepted("sqrt(a) - 0.765 - 1.235e-16", "1.23 1.24") == "1.23"
  expect accepted("a / 2 - 0.765 - 1e-20", "1.23 1.24") == "1.23"
}

test "values that agree to 13 figures are the same, unless both are exact" {
  expect accepted("sqrt(2) + a * 1e-20", "1.41 1.414") == ""
  expect accepted("1.4142 + a * 1e-20", "1.41 1.414") == "1.41 1.414"
}

test "a value is the true one if they agree to 13 figures, whichever is approximate" {
  // In the formula, a = 3 picks the first of the two, and a = 4 the second.
  (truth, own) = each(("sqrt(1)", "1"), ("1", "sqrt(1)"), ("sqrt(1)", "sqrt(1)"))
  (value, earning) = each(("1.23456789012349", ""), ("1.2345678901235", "1.23 1.235"))
  formula = "max({truth} * 1.2345678901231, {own} * {value} * a / 4)"
  expect accepted(formula, "1.23 1.235") == earning
}

test "a true value that's approximate doesn't ask for a fraction" {
  expect accepted("a * pi", "12.6 12.57 13") == "12.6 12.57"
  expect accepted("a / 7", "0.571 4/7") == "4/7"
}

test "a correct rounding only counts under exact, and never makes an answer close" {
  rule = each("within 0", "within 0.001%", "to 4 dp", "to 5 sf")
  question = "part a = 3; to 4 dp; marks 1; part b = a / 3; uses a; {rule}; marks 1"
  expect earned(question, [written("4"), written("1.33")]) == [false, false]

  // This is only a correct rounding of the spread's upper end.
  exact = scheme_of(question.replace("a; {rule}", "a; exact"))
  expect marking.mark(exact, [:number(written("4.00499")), :number(written("1.34"))])[1]
    is :wrong(_)
}

type WrongSide = Int where 4 <= it <= 500
type Places = Int where 0 <= it <= 5

test "a wrong side costs nothing further, however its root is rounded and gone on from" (
  side: WrongSide,
  extra_places: Places,
  cost_places: Places,
  keeps: Bool,
) {
  question = "part a = 3; exact; marks 1; part h = sqrt(a^2 + 16); uses a; exact; marks 1;"
    + "part cost = 120 * h; uses h; exact; marks 1"
  root = F64(side * side + 16).sqrt()
  h = written(root.to_fixed(2 + extra_places))
  cost = if keeps {
    written((120.0 * root).to_fixed(cost_places))
  } else {
    h.times(ratio.whole(120)).to_places(cost_places)
  }

  expect earned(question, [ratio.whole(side), h, cost]) == [false, true, true]
}

type Whole = Int where 2 <= it <= 98
type Figures = Int where 3 <= it <= 10

test "a rounding only earns marks after a mistake, however the true value was reached" (
  n: Whole,
  top: Whole,
  figures: Figures,
) {
  way = each("n", "sqrt(n^2)", "sqrt(n)^2", "exp(ln(n))", "n / pi * pi", "2 * n * sin(pi / 6)")
  question =
    "given n = {n}; part a = {way}; exact; marks 1;" + "part b = {top} / a; uses a; exact; marks 1"
  truth = written("{top}/{n}")
  right = truth.to_figures(figures)
  expect earned(question, [ratio.whole(n), right]) == [true, right == truth]

  // Only an exact true value can ask for a fraction.
  own = written("{top}/{n + 1}")
  follows = own.to_figures(figures)
  wants_fraction = way == "n" and truth.text().has('/')
  expect earned(question, [ratio.whole(n + 1), follows])
    == [false, follows == own or not wants_fraction]
}

// One `exact` part of a generated chain, whose formula is `top / bottom` times the part above, and
// how a candidate goes about it.
data Link {
  top: i8,
  bottom: Bottom,
  keeps: Bool,  // whether they use the value in the calculator, or retype what they wrote
  places: Places,
  is_miscopied: Bool,  // whether their last digit is one too high
}

type Bottom = Int where 1 <= it <= 16
type Chain = List<Link> where 1 <= it.size <= 6
type Start = Int where 19 <= it <= 23

// Thirds and sevenths of this are tidy, and those of a wrong start aren't.
const true_start = 21

fn Link.formula(self, above: Ratio) -> Ratio { above.times(written("{@top}/{@bottom}")) }

// The part at `root` is multiplied by sqrt(1), which only makes its value approximate.
fn question_of(links: [Link], root: Int?) -> Text {
  var text = "part p0 = {true_start}{root_factor(root, 0)}; exact; marks 1;"
  for at, link in links {
    formula = "p{at} * {link.top} / {link.bottom}{root_factor(root, at + 1)}"
    text += "part p{at + 1} = {formula}; uses p{at}; exact; marks 1;"
  }

  text
}

fn root_factor(root: Int?, at: Int) -> Str {
  if root == at { " * sqrt(1)" } else { "" }
}

fn sit(start: Int, links: [Link]) -> List<Ratio> {
  var kept = ratio.whole(start), paper: List<Ratio> = [ratio.whole(start)]
  for at, link in links {
    kept = link.formula(if link.keeps { kept } else { paper[at] })
    paper.push(kept.to_places(link.places).plus(written("{Int(link.is_miscopied)}e-{link.places}")))
  }

  paper
}

// A rounding keeps three figures if there are at least 100 units of its last place in the value.
fn model_is_rounding(answer: Ratio, value: Ratio) -> Bool {
  for places in 0..=30 {
    units = value.abs().times(ratio.power_of_ten(places))
    if ratio.whole(100).is_at_most(units) and value.to_places(places) == answer { return true }
  }

  false
}

// A value as the plain marker holds it.
data Value { full: Ratio, is_exact: Bool }

fn Value.after(self, link: Link, has_root: Bool) -> Value {
  Value { full: link.formula(@full), is_exact: @is_exact and not has_root }
}

fn Value.is_written_as(self, answer: Ratio) -> Bool {
  leeway = @full.abs().times(written(if @is_exact { "0" } else { "1e-12" }))
  answer.distance_to(@full).is_at_most(leeway)
}

fn Value.may_be_rounded_to(self, answer: Ratio, truth: Value) -> Bool {
  is_true_value = @full == truth.full
    or (not (@is_exact and truth.is_exact) and @full.to_figures(13) == truth.full.to_figures(13))
  wants_fraction = truth.is_exact and truth.full.text().has('/')
  not is_true_value and not wants_fraction and model_is_rounding(answer, @full)
}

// A slow, plain marker, which lists every value that each answer can stand for.
fn model_earned(links: [Link], root: Int?, paper: [Ratio]) -> List<Bool> {
  var truth = Value { full: ratio.whole(true_start), is_exact: root != 0 }
  var values = List<Value>(), earns = List<Bool>()
  for at, answer in paper {
    if at > 0 {
      truth = truth.after(links[at - 1], root == at)
      values = values
        .map(value => value.after(links[at - 1], root == at))
        .filter(value => value.is_written_as(answer) or value.may_be_rounded_to(answer, truth))
    }

    if truth.is_written_as(answer) { values.push(truth) }
    earns.push(not values.is_empty())
    values.push(Value { full: answer, is_exact: true })
  }

  earns
}

test "under exact, just the answers that a plain marker accepts earn their marks" (
  start: Start,
  links: Chain,
  place: u8,
) {
  paper = sit(start, links)
  root: Int? = if each(false, true) { Int(place) % paper.size } else { none }
  expect earned(question_of(links, root), paper) == model_earned(links, root, paper)
}

type Units = Int where 101 <= it <= 99_999_999_999
type Depth = Int where 3 <= it <= 16

test "a value near a half follows through the same way, with or without a root" (
  units: Units,
  places: Places,
  depth: Depth,
) {
  offset = "{each(-1, 0, 1)}e{"{units}".size - places - depth}"
  own = "(a - 3) * ({units}.5e-{places} + {offset})"
  answers = "{units}e-{places} {units + 1}e-{places}"
  expect accepted("{own} * {each("sqrt(2)^2 / 2", "sqrt(3)^2 / 3")}", answers)
    == accepted(own, answers)
}
