import ./marking { Answer }
import ./ratio

// One part of a generated scheme: `factor` times an earlier part, plus another, plus `offset`.
data Link { first: u8, second: u8, factor: Factor, offset: i8, marks: u8 }
type Factor = Int where -2 <= it <= 2
type Chain = List<Link> where 1 <= it.size <= 12

fn question_of(links: [Link]) -> Scheme {
  var text = ""
  for at, link in links {
    if at == 0 {
      text += "part p0 = {link.offset}\n"
    } else {
      (first, second) = (Int(link.first) % at, Int(link.second) % at)
      text += "part p{at} = {link.factor} * p{first} + p{second} + {link.offset}\n"
      text += "uses p{first}, p{second}\n"
    }

    text += "exact\nmarks {link.marks}\n"
  }

  scheme.read(text)
}

// What a candidate writes if they add `errors[at]` to each part, and go on from what they wrote.
fn work_through(links: [Link], errors: [Int]) -> List<Int> {
  var written = List<Int>()
  for at, link in links {
    var value = Int(link.offset) + errors[at]
    if at > 0 {
      value += link.factor * written[Int(link.first) % at] + written[Int(link.second) % at]
    }

    written.push(value)
  }

  written
}

test "marks are lost just where a new mistake leaves the answer untrue" (
  links: Chain,
  slips: List<Factor>,
) {
  errors = List.filled_by(links.size, at => Int(slips.get(at) else 0))
  written = work_through(links, errors)
  truth = work_through(links, List.filled(links.size, 0))
  var expected = 0
  for at, link in links {
    if errors[at] == 0 or written[at] == truth[at] { expected += link.marks }
  }

  question = question_of(links)
  verdicts = marking.mark(question, written.map(n => Answer.number(ratio.whole(n))))
  expect total(question, verdicts) == Score { earned: expected, flagged: 0 }
}

test "flagged marks are counted apart from those that are earned or lost" {
  question = question_of([1, 2, 4, 8].map(marks => Link {
    first: 0,
    second: 0,
    factor: 0,
    offset: 0,
    marks: u8(marks),
  }))

  value = question.parts[0].true_value
  expect total(question, [:correct, :wrong(value), :follows_through(value), :flagged(:blank)])
    == Score { earned: 5, flagged: 8 }
}
