fn scheme_of(lines: Str) -> Scheme { scheme.read(lines.replace(";", "\n")) }

// The true values are 5, 78.54, 942.5 and 1.061.
fn tank() -> Scheme {
  scheme_of(
    "part radius = 10 / 2; exact; marks 1;"
      + "part area = pi * radius^2; uses radius; to 4 sf; marks 2;"
      + "part volume = area * 12; uses area; to 4 sf; marks 4;"
      + "part density = 1000 / volume; uses volume; to 4 sf; marks 8"
  )
}

// In `row`, a _ is a blank.
fn answers_of(row: Str) -> List<Answer> {
  row.words().map(word => {
    if ratio.read(word) is some(n) {
      Answer.number(n)
    } else if word == "_" {
      :blank
    } else {
      :unreadable
    }
  })
}

fn outline(scheme: Scheme, row: Str) -> Text {
  mark(scheme, answers_of(row))
    .map(verdict => match verdict {
      :correct => "correct"
      :follows_through(_) => "follows"
      :wrong(_) => "wrong"
      :flagged(flag) => "{flag}"
    })
    .join(" ")
}

test "true values are correct" {
  expect outline(tank(), "5 78.54 942.5 1.061") == "correct correct correct correct"
}

test "one mistake is wrong once" {
  expect outline(tank(), "10 314.2 3770 0.2653") == "wrong follows follows follows"
  expect outline(tank(), "5 31.42 377 2.653") == "correct wrong follows follows"
}

test "a second mistake is wrong too" {
  expect outline(tank(), "10 314.2 3000 0.3333") == "wrong follows wrong follows"
}

test "a true value is correct even if it doesn't follow" {
  expect outline(tank(), "10 78.54 0 1.061") == "wrong correct wrong correct"
  expect outline(tank(), "_ 78.54 x 1.061") == "blank correct unreadable correct"
}

test "a blank flags itself and the next part, and the rest is marked" {
  expect outline(tank(), "_ 100 1200 0.5") == "blank missing(0) follows wrong"
}

test "a value that can't be worked from flags the part that needs it" {
  expect outline(tank(), "0 0 0 7") == "wrong follows follows impossible(division_by_zero)"
}

test "a part that uses several takes each from the candidate" {
  diamond = scheme_of(
    "part a = 2; exact; marks 1; part b = a + 1; uses a; exact; marks 1;"
      + "part c = 10; exact; marks 1; part d = c - a * b; uses a, b, c; exact; marks 1"
  )
  expect outline(diamond, "3 4 10 -2") == "wrong follows correct follows"
  expect outline(diamond, "3 4 10 1") == "wrong follows correct wrong"
  expect outline(diamond, "3 4 _ -2") == "wrong follows blank missing(2)"
}
