import ./marking { Answer }
import ./scheme { Scheme }

fn written(text: Str) -> Ratio { ratio.read(text) else panic("the test wrote a number") }

fn earned(question: Str, paper: [Ratio]) -> List<Bool> {
  marking.mark(scheme.read(question.replace(";", "\n")), paper.map(n => Answer.number(n)))
    .map(verdict => verdict.earns_marks())
}

// Those of the answers that earn an `exact` part's marks, if its formula has a = 4 in place of 3.
fn accepted(formula: Str, answers: Str) -> Text {
  question = "part a = 3; exact; marks 1; part b = {formula}; uses a; exact; marks 1"
  answers.words().filter(answer => earned(question, [written("4"), written(answer)])[1]).join(" ")
}

test "only the answer's value counts, and it can have any number of places" {
  expect accepted("a / 3", "1.3 1.30 1.330 133/100 133e-2 1.34 399/299") == "1.330 133/100 133e-2"
  long = "1.{"3".repeat(4_000)}"
  expect accepted("a / 3", "{long} {long}4") == long
}

test "a half goes away from zero, unless the answer is also right to fewer places" {
  expect accepted("a - 5.235", "-1.23 -1.24 1.24") == "-1.24"
  expect accepted("a - 2.7695", "1.230 1.231 1.232") == "1.230 1.231"
  expect accepted("a - 2.795", "1.20 1.21") == "1.21"
}

test "the three figures are the value's, even if it rounds up to a power of ten" {
  expect accepted("a * 24.99", "100 99.9") == "100"
  expect accepted("a * 24.9", "100 99.6") == "99.6"
  expect accepted("a / 3e9", "0 1.3e-9 1.33e-9") == "1.33e-9"
}

test "an approximate value is taken to 13 figures first" {
  expect accepted("sqrt(a) - 0.765 - 1e-20", "1.23 1.24") == "1.24"
  expect accepted("a / 2 - 0.765 - 1e-20", "1.23 1.24") == "1.23"

  // So these are the same as the true value, unless they're exact.
  expect accepted("sqrt(2) + a * 1e-20", "1.41 1.414") == ""
  expect accepted("1.4142 + a * 1e-20", "1.41 1.414") == "1.41 1.414"
}

test "a true value that's approximate doesn't ask for a fraction" {
  expect accepted("a * pi", "12.6 12.57 13") == "12.6 12.57"
  expect accepted("a / 7", "0.571 4/7") == "4/7"
}

test "no other tolerance accepts more than it did, and no more is close" {
  rule = each("within 0", "within 0.001%", "to 4 dp", "to 5 sf")
  question = "part a = 3; to 4 dp; marks 1; part b = a / 3; uses a; {rule}; marks 1"
  expect earned(question, [written("4"), written("1.33")]) == [false, false]

  // This is only a correct rounding of the spread's upper end.
  exact = scheme.read(question.replace("a; {rule}", "a; exact").replace(";", "\n"))
  expect marking.mark(exact, [:number(written("4.00499")), :number(written("1.34"))])[1]
    is :wrong(_)
}

type WrongSide = Int where 4 <= it <= 500
type Places = Int where 0 <= it <= 5

test "a wrong side costs nothing further, however its root is rounded and gone on from" (
  side: WrongSide,
  extra_places: Places,
  cost_places: Places,
  keeps: Bool,
) {
  question = "part a = 3; exact; marks 1; part h = sqrt(a^2 + 16); uses a; exact; marks 1;"
    + "part cost = 120 * h; uses h; exact; marks 1"
  root = F64(side * side + 16).sqrt()
  h = written(root.to_fixed(2 + extra_places))
  cost = if keeps {
    written((120.0 * root).to_fixed(cost_places))
  } else {
    h.times(ratio.whole(120)).to_places(cost_places)
  }

  expect earned(question, [ratio.whole(side), h, cost]) == [false, true, true]
}

// One `exact` part of a generated chain, whose formula is `top / bottom` times the part above, and
// how a candidate goes about it.
data Link {
  top: i8,
  bottom: Bottom,
  keeps: Bool,  // whether they use the value in the calculator, or retype what they wrote
  places: Places,
  is_miscopied: Bool,  // whether their last digit is one too high
}

type Bottom = Int where 1 <= it <= 16
type Chain = List<Link> where 1 <= it.size <= 6
type Start = Int where 19 <= it <= 23

// Thirds and sevenths of this are tidy, and those of a wrong start aren't.
const true_start = 21

fn Link.formula(self, above: Ratio) -> Ratio { above.times(written("{@top}/{@bottom}")) }

fn question_of(links: [Link]) -> Text {
  var text = "part p0 = {true_start}; exact; marks 1;"
  for at, link in links {
    text += "part p{at + 1} = p{at} * {link.top} / {link.bottom}; uses p{at}; exact; marks 1;"
  }

  text
}

fn sit(start: Int, links: [Link]) -> List<Ratio> {
  var kept = ratio.whole(start), paper: List<Ratio> = [ratio.whole(start)]
  for at, link in links {
    kept = link.formula(if link.keeps { kept } else { paper[at] })
    paper.push(kept.to_places(link.places).plus(written("{Int(link.is_miscopied)}e-{link.places}")))
  }

  paper
}

// A rounding keeps three figures if there are at least 100 units of its last place in the value.
fn model_is_rounding(answer: Ratio, value: Ratio) -> Bool {
  for places in 0..=30 {
    units = value.abs().times(ratio.power_of_ten(places))
    if ratio.whole(100).is_at_most(units) and value.to_places(places) == answer { return true }
  }

  false
}

// A slow, plain marker, which lists every value that each answer can stand for.
fn model_earned(links: [Link], paper: [Ratio]) -> List<Bool> {
  var truth = ratio.whole(true_start), values: List<Ratio> = [paper[0]]
  var earns: List<Bool> = [paper[0] == truth]
  for at, link in links {
    answer = paper[at + 1]
    truth = link.formula(truth)
    wants_fraction = truth.text().has('/')
    values = values.map(value => link.formula(value)).filter(value => {
      answer == value
        or (value != truth and not wants_fraction and model_is_rounding(answer, value))
    })

    earns.push(answer == truth or not values.is_empty())
    values.push(answer)
  }

  earns
}

test "under exact, just the answers that a plain marker accepts earn their marks" (
  start: Start,
  links: Chain,
) {
  paper = sit(start, links)
  expect earned(question_of(links), paper) == model_earned(links, paper)
}
