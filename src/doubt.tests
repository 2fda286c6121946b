import math
import printf
import ./helpers { fraction_of, scheme_of, written }
import ./marking { answers_of, mark, outline, sum_of }
import ./syntax { tolerance_of }

// The first part's true value is 7, and the second is worked out from it.
fn after_a_mistake(tolerance: Str, second_part: Str, row: Str) -> Text {
  question = scheme_of("part a = 7; {tolerance}; marks 1; part b = {second_part}; uses a; marks 1")
  outline(question, row).trim_prefix("wrong ")
}

// One term of a sum, whose true value is `sevenths` / 7, and whether the candidate keeps that.
data Term { sevenths: i8, is_kept: Bool }
type Terms = List<Term> where 6 <= it.size <= 12

type Thousandths = Int where 1 <= it <= 20_000

test "doubt passes through a part that's correct, but not to a part that doesn't use it" {
  question = scheme_of(
    "part a = 2; exact; marks 1; part b = a / 3; uses a; to 1 dp; marks 1;"
      + "part c = 100 * b; uses b; to 0 dp; marks 1; part d = 2 / 3; to 1 dp; marks 1;"
      + "part e = 100 * d; uses d; to 0 dp; marks 1"
  )
  expect outline(question, "{each("4", "_", "x", "NR")} 0.7 72 0.7 72")
    .ends_with("correct close correct wrong")
}

test "a near miss among right answers is only in doubt past the limit" {
  // Seven parts make 128 choices, and eight make 256.
  expect outline(sum_of(List.filled(7, "a / 3")), "2 {"0.7 ".repeat(7)} 4.91 491")
    .ends_with("correct wrong follows")
  expect outline(sum_of(List.filled(8, "a / 3")), "2 {"0.7 ".repeat(8)} 5.61 561")
    .ends_with("correct close follows")

  // Each of these stands for an exact 1 and an approximate one, which count once.
  expect outline(sum_of(List.filled(8, "sqrt(a / 2)")), "2 {"1 ".repeat(8)} 8.01 801")
    .ends_with("correct wrong follows")
}

test "an answer's margin comes from its tolerance" {
  (rule, answer, margin) = each(
    ("exact", "7", "0"),
    ("within 0.05", "0", "0.05"),
    ("within 2%", "-150", "3"),
    ("to 0 dp", "0", "0.5"),
    ("to 2 dp", "1.23456", "0.005"),
    ("to 3 sf", "-1270", "5"),
    ("to 3 sf", "9.996", "0.005"),
    ("to 3 sf", "10", "0.05"),
    ("to 1 sf", "1/30", "0.005"),
    ("to 3 sf", "0", "0"),
  )
  expect margin_of(tolerance_of(rule), written(answer)) == written(margin)
}

test "the larger change counts on both sides, and includes its ends" {
  // From 1, the value goes down by 0.75 and up by 1.25.
  (answer, verdict) =
    each(("-0.26", "wrong"), ("-0.25", "close"), ("2.25", "close"), ("2.26", "wrong"))
  expect after_a_mistake("to 0 dp", "a * a; exact", "{each("1", "-1")} {answer}") == verdict
}

test "nothing is close if the moves change nothing, or are both impossible" {
  expect after_a_mistake("to 1 dp", "floor(a); exact", "4.5 4.01") == "wrong"
  expect after_a_mistake("to 1 dp", "sqrt(a)^2 - a + 1; exact", "2 1.001") == "wrong"
  expect after_a_mistake("to 1 dp", "(a - 8)^a; exact", "2 36.1") == "wrong"
}

test "a range can reach past the largest value that a formula can have" {
  expect after_a_mistake("within 50%", "a * 1; exact", "9e999 1.3e1000") == "close"
  expect after_a_mistake("within 50%", "a * 1; exact", "9e999 1.4e1000") == "wrong"
  expect after_a_mistake("within 200%", "a; exact", "1e4000 -1e4000") == "close"
}

test "going on from a wrong radius's hidden digits is never wrong, though the formulas curve" (
  thousandths: Thousandths,
) {
  question = scheme_of(
    "part radius = 50; within 0.05; marks 1;"
      + "part area = pi * radius^2; uses radius; to 3 sf; marks 1;"
      + "part volume = area * 12; uses area; to 3 sf; marks 1;"
      + "part density = 750e3 / volume; uses volume; to 4 sf; marks 1"
  )
  radius = F64(thousandths) / 1000.0
  area = math.pi * radius * radius
  row = [(radius, 2), (area, 2), (area * 12.0, 2), (750e3 / (area * 12.0), 3)].map(
    ((x, places)) => printf.format_double(x, 'e', places)
  )
  verdicts = mark(question, answers_of(row.join(" ")))
  expect verdicts.map(verdict => verdict is :wrong(_)) == [true, false, false, false]
}

test "sound work is never wrong, however many choices there are" (terms: Terms, keeps_sum: Bool) {
  var paper: List<Ratio> = [ratio.whole(2)], sum = ratio.whole(0)
  for term in terms {
    value = fraction_of(term.sevenths, 7)
    paper.push(value.to_places(1))
    sum = sum.plus(if term.is_kept { value } else { value.to_places(1) })
  }

  last = ratio.whole(100).times(if keeps_sum { sum } else { sum.to_places(2) })
  paper.extend([sum.to_places(2), last.to_places(1)])
  formulas = terms.map(term => "a * {term.sevenths} / 14")
  verdicts = mark(sum_of(formulas.map(text => text[..])), paper.map(n => Answer.number(n)))
  expect not verdicts.any(verdict => verdict is :wrong(_))
}
