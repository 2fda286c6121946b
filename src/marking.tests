import math
import printf

fn scheme_of(lines: Str) -> Scheme { scheme.read(lines.replace(";", "\n")) }

// The true values are 5, 78.54, 942.5 and 1.061.
fn tank() -> Scheme {
  scheme_of(
    "part radius = 10 / 2; exact; marks 1;"
      + "part area = pi * radius^2; uses radius; to 4 sf; marks 2;"
      + "part volume = area * 12; uses area; to 4 sf; marks 4;"
      + "part density = 1000 / volume; uses volume; to 4 sf; marks 8"
  )
}

// In `row`, a _ is a blank.
fn answers_of(row: Str) -> List<Answer> {
  row.words().map(word => {
    if ratio.read(word) is some(n) {
      Answer.number(n)
    } else if word == "_" {
      :blank
    } else {
      :unreadable
    }
  })
}

fn outline(scheme: Scheme, row: Str) -> Text {
  mark(scheme, answers_of(row))
    .map(verdict => match verdict {
      :correct => "correct"
      :follows_through(_) => "follows"
      :follows_unrounded(_) => "unrounded"
      :wrong(_) => "wrong"
      :flagged(flag) => "{flag}"
    })
    .join(" ")
}

test "true values are correct" {
  expect outline(tank(), "5 78.54 942.5 1.061") == "correct correct correct correct"
}

test "one mistake is wrong once" {
  expect outline(tank(), "10 314.2 3770 0.2653") == "wrong follows follows follows"
  expect outline(tank(), "5 31.42 377 2.653") == "correct wrong follows follows"
}

test "a second mistake is wrong too" {
  expect outline(tank(), "10 314.2 3000 0.3333") == "wrong follows wrong follows"
}

test "a true value is correct even if it doesn't follow" {
  expect outline(tank(), "10 78.54 0 1.061") == "wrong correct wrong correct"
  expect outline(tank(), "_ 78.54 x 1.061") == "blank correct unreadable correct"
}

test "a blank flags itself and the next part, and the rest is marked" {
  expect outline(tank(), "_ 100 1200 0.5") == "blank missing(0) follows wrong"
}

test "a value that can't be worked from flags the part that needs it" {
  expect outline(tank(), "0 0 0 7") == "wrong follows follows impossible(division_by_zero)"
}

test "a part that uses several takes each from the candidate" {
  diamond = scheme_of(
    "part a = 2; exact; marks 1; part b = a + 1; uses a; exact; marks 1;"
      + "part c = 10; exact; marks 1; part d = c - a * b; uses a, b, c; exact; marks 1"
  )
  expect outline(diamond, "3 4 10 -2") == "wrong follows correct follows"
  expect outline(diamond, "3 4 10 1") == "wrong follows correct wrong"
  expect outline(diamond, "3 4 _ -2") == "wrong follows blank missing(2)"
}

test "going on from the value in the calculator isn't a second mistake" {
  // A radius of 2 gives an area of 12.566, and then a volume of 150.796 and a density of 6.6315.
  expect outline(tank(), "2 12.57 150.8 6.631") == "wrong follows follows follows"

  // A radius of 6 gives an area of 113.097, a volume of 1357.17 and a density of 0.73683.
  expect outline(tank(), "6 113.1 1357 0.7369") == "wrong follows follows follows"
  expect outline(tank(), "6 113.1 1357 0.7368") == "wrong follows follows unrounded"
  expect outline(tank(), "6 113.1 1357 0.7367") == "wrong follows follows wrong"
}

test "a wrong answer doesn't stand for the value that it should have been" {
  expect outline(tank(), "6 113.1 1400 0.7368") == "wrong follows wrong wrong"
}

test "a correct answer stands for the true value, even after a blank" {
  sum = scheme_of(
    "part a = 1; exact; marks 1; part b = a / 3; uses a; to 1 dp; marks 1;"
      + "part c = 1; exact; marks 1; part d = 3 * b + c; uses b, c; exact; marks 1"
  )
  expect outline(sum, "_ 0.3 5 6") == "blank correct wrong unrounded"
}

type WrongRadius = Int where 6 <= it <= 1_000_000

test "a wrong radius costs nothing further when it's worked through in full" (radius: WrongRadius) {
  area = math.pi * F64(radius * radius)
  row = [area, area * 12.0, 1000.0 / (area * 12.0)].map(x => printf.format_double(x, 'e', 3))
  verdicts = mark(tank(), answers_of("{radius} {row.join(" ")}"))
  expect verdicts.map(verdict => verdict.earns_marks()) == [false, true, true, true]
}
