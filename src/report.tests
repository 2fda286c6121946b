import ./doubt
import ./helpers { scheme_of, written }
import ./ratio { Ratio }

// The second part's true value comes from a = 7, and someone who writes 9 gets another.
data Question { top: Top, bottom: Bottom, scale: Scale, has_root: Bool }

type Top = i32 where it != 0
type Bottom = Int where 1 <= it <= 64
type Scale = Int where -6 <= it <= 1
type Depth = Int where 0 <= it <= 14

fn Question.under(self, rule: Str) -> Scheme {
  formula = "{if @has_root { "sqrt(a)" } else { "a" }} * {@top}e{@scale} / {@bottom}"
  scheme_of("part a = 7; exact; marks 1; part b = {formula}; uses a; {rule}; marks 1")
}

fn own_value(part: Part) -> Number {
  :value(own) = part.method.apply([number.exact(ratio.whole(9))]) else panic("9 has a root")
  own
}

// The second part's reason, for someone who writes this after a wrong 9.
fn reason_for(question: Scheme, cell: Str) -> Text {
  candidate = Candidate { name: "Ann", line: 2, cells: ["9", cell] }
  reason(question, candidate, 1, marking.mark(question, candidate.answers())[1])
}

// The values that a reason shows, each beside the real one.
fn values_in(why: Str, part: Part) -> List<(Ratio, Number)> {
  words = why.words().map(word => Text(word.trim_chars(",")))
  var values = List<(Ratio, Number)>()
  for at in 1..words.size {
    shown = ratio.read(words[at]) else continue
    if words.get(at + 1) == "from" {
      values.push((shown, own_value(part)))
    } else if words[at - 1] is "matches" | "expected" | "is" {
      values.push((shown, part.true_value))
    }
  }

  values
}

// Whether the answer would match `real`, if that were `shown`.
fn would_match(part: Part, answer: Ratio, shown: Ratio, real: Number) -> Bool {
  value = if real.is_exact { number.exact(shown) } else { number.approximate(shown) }
  if real == part.true_value {
    part.tolerance.accepts(answer, value)
  } else {
    part.accepts_own(answer, value)
  }
}

// Answers on and just beside the places where a verdict on this value can change.
fn testing_answers(part: Part, value: Ratio, depth: Int) -> List<Ratio> {
  margin = doubt.margin_of(part.tolerance, value)
  edges = [value.minus(margin), value.plus(margin)].map(edge => edge.to_figures(depth + 3))
  edges.flat_map(
    edge => [-1, 0, 1].map(
      step => edge.plus(ratio.whole(step).times(ratio.power_of_ten(-edge.places_for(depth + 3))))
    )
  )
}

test "the values in a reason bear out its verdict, unless 15 figures can't" (
  drawn: Question,
  depth: Depth,
) {
  question = drawn.under(each("exact", "within 0.05", "within 3%", "to 2 dp", "to 7 sf"))
  part = question.parts[1]
  target = each(part.true_value, own_value(part))
  for answer in testing_answers(part, target.exact_or_18_figures(), depth) {
    why = reason_for(question, answer.text())
    is_match = why.starts_with("matches")
    expect is_match or why.starts_with("expected")
    values = values_in(why, part)
    expect not values.is_empty()
    for (shown, real) in values {
      if would_match(part, answer, shown, real) == is_match { continue }

      // It's shown as it is with no answer beside it, and no longer form would have done.
      expect shown.text() == display.alone(part.tolerance, real)
      for figures in 6..=15 {
        longer = real.exact_or_18_figures().to_figures(figures)
        if shown.to_figures(figures) == shown and longer != shown {
          expect would_match(part, answer, longer, real) != is_match
        }
      }
    }
  }
}

type Amount = Int where 1 <= it <= 99

test "under within an amount, a value is shown to a hundredth of it, unless 15 figures can't" (
  drawn: Question,
  amount: Amount,
  depth: Depth,
) {
  question = drawn.under("within {amount}e-{depth}")
  part = question.parts[1]
  listed = true_values(question).lines()[1].words().get(1) else panic("check lists a value")
  cells: List<Text> = ["", "NR", "0", own_value(part).exact_or_18_figures().text()]
  values = cells.flat_map(cell => values_in(reason_for(question, cell), part))
  expect values.size >= cells.size

  leeway = written("{amount}e-{depth + 2}")
  for (shown, real) in values + [(written(listed), part.true_value)] {
    if real.exact_or_18_figures().to_figures(15).is_within(leeway, real.exact_or_18_figures()) {
      expect shown.is_within(leeway, real.exact_or_18_figures())
    }
  }
}
