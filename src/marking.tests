import math
import printf
import ./helpers { scheme_of }

// The true values are 5, 78.54, 942.5 and 1.061.
fn cylinder() -> Scheme {
  scheme_of(
    "part radius = 10 / 2; exact; marks 1;"
      + "part area = pi * radius^2; uses radius; to 4 sf; marks 2;"
      + "part volume = area * 12; uses area; to 4 sf; marks 4;"
      + "part density = 1000 / volume; uses volume; to 4 sf; marks 8"
  )
}

// In `row`, a _ is a blank.
pub fn answers_of(row: Str) -> List<Answer> {
  row.words().map(word => {
    if ratio.read(word) is some(n) {
      Answer.number(n)
    } else if word == "NR" {
      :no_response
    } else if word == "_" {
      :blank
    } else {
      :unreadable
    }
  })
}

pub fn outline(scheme: Scheme, row: Str) -> Text {
  mark(scheme, answers_of(row))
    .map(verdict => match verdict {
      :correct => "correct"
      :follows_through(_) => "follows"
      :follows_kept(_) => "kept"
      :wrong(_) => "wrong"
      :no_response => "NR"
      :flagged(:blank) => "blank"
      :flagged(:unreadable) => "unreadable"
      :flagged(:missing(at, _)) => "missing({at})"
      :flagged(:impossible(fault)) => "impossible({fault})"
      :flagged(:close(_)) => "close"
      :decided(_, _) => "decided"
    })
    .join(" ")
}

type WrongRadius = Int where 6 <= it <= 1_000_000

// Both b and c are written as 1.3, from a wrong a, so each stands for 1.3 and 4/3.
fn after_two_thirds(last_part: Str, answer: Str) -> Verdict {
  question = scheme_of(
    "part a = 2; exact; marks 1; part b = a / 3; uses a; to 1 dp; marks 1;"
      + "part c = a / 3; uses a; to 1 dp; marks 1; part d = {last_part}; uses b, c; marks 1"
  )
  mark(question, answers_of("4 1.3 1.3 {answer}"))[3]
}

fn follows_kept(value: Int) -> Verdict { :follows_kept(number.exact(ratio.whole(value))) }

// A question that adds up these formulas, each to 1 dp, and then multiplies the sum by 100.
pub fn sum_of(formulas: [Str]) -> Scheme {
  var text = "part a = 2; exact; marks 1;"
  for at, formula in formulas { text += "part p{at} = {formula}; uses a; to 1 dp; marks 1;" }

  names = List.filled_by(formulas.size, at => "p{at}")
  scheme_of(
    "{text} part sum = {names.join(" + ")}; uses {names.join(", ")}; to 2 dp; marks 1;"
      + "part last = 100 * sum; uses sum; to 1 dp; marks 1"
  )
}

test "true values are correct" {
  expect outline(cylinder(), "5 78.54 942.5 1.061") == "correct correct correct correct"
}

test "one mistake is wrong once" {
  expect outline(cylinder(), "10 314.2 3770 0.2653") == "wrong follows follows follows"
  expect outline(cylinder(), "5 31.42 377 2.653") == "correct wrong follows follows"
}

test "a second mistake is wrong too" {
  expect outline(cylinder(), "10 314.2 3000 0.3333") == "wrong follows wrong follows"
}

test "a true value is correct even if it doesn't follow" {
  expect outline(cylinder(), "10 78.54 0 1.061") == "wrong correct wrong correct"
  expect outline(cylinder(), "_ 78.54 x 1.061") == "blank correct unreadable correct"
}

test "a blank flags itself and the next part, and the rest is marked" {
  expect outline(cylinder(), "_ 100 1200 0.5") == "blank missing(0) follows wrong"
}

test "an NR is never flagged, whatever the answer that it would use" {
  expect outline(cylinder(), "5 78.54 {each("942.5", "0", "_", "x", "NR")} NR").ends_with(" NR")
}

test "an answer that uses an NR is correct or goes to a human, and the rest is marked" {
  expect outline(cylinder(), "NR 78.54 942.5 1.061") == "NR correct correct correct"
  expect outline(cylinder(), "NR 100 1200 0.5") == "NR missing(0) follows wrong"
}

test "a value that can't be worked from flags the part that needs it" {
  expect outline(cylinder(), "0 0 0 7") == "wrong follows follows impossible(division_by_zero)"
}

test "a part that uses several takes each from the candidate" {
  diamond = scheme_of(
    "part a = 2; exact; marks 1; part b = a + 1; uses a; exact; marks 1;"
      + "part c = 10; exact; marks 1; part d = c - a * b; uses a, b, c; exact; marks 1"
  )
  expect outline(diamond, "3 4 10 -2") == "wrong follows correct follows"
  expect outline(diamond, "3 4 10 1") == "wrong follows correct wrong"
  expect outline(diamond, "3 4 _ -2") == "wrong follows blank missing(2)"
}

test "going on from the value in the calculator isn't a second mistake" {
  // A radius of 2 gives an area of 12.566, and then a volume of 150.796 and a density of 6.6315.
  expect outline(cylinder(), "2 12.57 150.8 6.631") == "wrong follows follows follows"

  // A radius of 6 gives an area of 113.097, a volume of 1357.17 and a density of 0.73683.
  expect outline(cylinder(), "6 113.1 1357 0.7369") == "wrong follows follows follows"
  expect outline(cylinder(), "6 113.1 1357 0.7368") == "wrong follows follows kept"
  expect outline(cylinder(), "6 113.1 1357 0.7367") == "wrong follows follows close"
  expect outline(cylinder(), "6 113.1 1357 0.7365") == "wrong follows follows wrong"
}

test "a wrong answer doesn't stand for the value that it should have been" {
  expect outline(cylinder(), "6 113.1 1400 0.7368") == "wrong follows wrong wrong"
}

test "a correct answer stands for the true value, even after a blank" {
  sum = scheme_of(
    "part a = 1; exact; marks 1; part b = a / 3; uses a; to 1 dp; marks 1;"
      + "part c = 1; exact; marks 1; part d = 3 * b + c; uses b, c; exact; marks 1"
  )
  expect outline(sum, "_ 0.3 5 6") == "blank correct wrong kept"
}

test "a wrong radius costs nothing further when it's worked through in full" (radius: WrongRadius) {
  area = math.pi * F64(radius * radius)
  row = [area, area * 12.0, 1000.0 / (area * 12.0)].map(x => printf.format_double(x, 'e', 3))
  verdicts = mark(cylinder(), answers_of("{radius} {row.join(" ")}"))
  expect verdicts.map(verdict => verdict.earns_marks()) == [false, true, true, true]
}

test "the value shown is the closest that matches, or the smaller of two" {
  // Retyping both gives 1000, keeping both 1030, and keeping one 1014 or 1016.
  (b, c) = each((420, 480), (480, 420))
  last_part = "{b} * b + {c} * c - 170; within 2"
  expect after_two_thirds(last_part, "1015.1") == follows_kept(1016)
  expect after_two_thirds(last_part, "1015") == follows_kept(1014)
  expect after_two_thirds("-({b} * b + {c} * c - 170); within 2", "-1015") == follows_kept(-1016)
}

test "an answer that follows from keeping every value shows that, even if a mix is closer" {
  expect after_two_thirds("420 * b + 480 * c - 170; within 15", "1016") == follows_kept(1030)
}

test "a correctly rounded answer can come from a mix, and stands for that value" {
  question = scheme_of(
    "part a = 21; exact; marks 1; part b = a / 3; uses a; exact; marks 1;"
      + "part c = a / 7; uses a; exact; marks 1; part d = b * c; uses b, c; exact; marks 1;"
      + "part e = 3 * d; uses d; exact; marks 1"
  )

  // Keeping b and retyping c gives 0.761333, and keeping both gives 0.761905.
  expect outline(question, "4 1.33 0.571 0.761 2.284").ends_with("follows kept kept")
  expect outline(question, "4 1.33 0.571 0.762 16/7").ends_with("follows kept kept")
  expect outline(question, "4 1.33 0.571 0.761 16/7").ends_with("follows kept wrong")
}

test "a choice that can't be worked out doesn't stop the others" {
  expect after_two_thirds("(3 * b - 3) / (4 - 3 * c); exact", "10") == follows_kept(10)
  expect after_two_thirds("(3 * b - 3) / (4 - 3 * c); exact", "11") is :flagged(:close(_))
}

test "a part has one value, however often a formula mentions it" {
  expect after_two_thirds("900 * b * b + c - c; exact", "1560") is :flagged(:close(_))
}

test "a part stays flagged if the written values are impossible, but can be gone on from" {
  question = scheme_of(
    "part a = 30; exact; marks 1; part b = a / 30; uses a; to 1 dp; marks 1;"
      + "part c = 1 / (7 * b); uses b; to 1 dp; marks 1; part d = 1 / 3; to 1 dp; marks 1;"
      + "part e = 70 * c * d; uses c, d; exact; marks 1"
  )
  expect outline(question, "1 0.0 4.3 0.3 90")
    == "wrong follows impossible(division_by_zero) correct kept"
}

test "past the limit, retyping everything and keeping everything still follow through" {
  // Eight parts make 256 choices.
  question = sum_of(List.filled(8, "a / 3"))
  row = "4 {"1.3 ".repeat(8)}"
  expect outline(question, "{row} 10.4 1040").ends_with("follows follows")
  expect outline(question, "{row} 10.67 1066.7").ends_with("kept kept")
  expect outline(question, "{row} 10.43 1043").ends_with("close follows")
  expect outline(question, "{row} 10.81 1081").ends_with("wrong follows")
}

test "values that only differ in being approximate count once for the limit" {
  question = sum_of(["a / 3", "a / 3"] + List.filled(8, each("sqrt(a)", "a * sin(radians(30))")))
  expect outline(question, "4 1.3 1.3 {"2 ".repeat(8)} 18.63 1863.3").ends_with("kept kept")
}
