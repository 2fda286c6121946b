import ./helpers { scheme_of }
import ./ratio { Ratio }

fn refusal_of(lines: Str) -> Text {
  _ = scheme_of(lines) catch e { return "{e.line}: {e.message}" }
  "accepted"
}

test "true values follow from the givens" {
  scheme = scheme_of(
    "given d = 10; given r = d / 2; part a = r^2; exact; marks 1;"
      + "given pi = 3.14; part b = pi * a; uses a; exact; marks 2;"
      + "part c = b - a; uses a; uses b; exact; marks 4"
  )
  expect scheme.parts.map(part => part.true_value.exact_or_13_figures().text())
    == ["25", "78.5", "53.5"]
  expect scheme.parts[2].method.used_parts() == [1, 0]
  expect scheme.total_marks() == 7
}

test "pi is built in" {
  expect scheme_of("part a = pi; exact; marks 1").parts[0].true_value == functions.pi()
}

test "unknown names and circles are refused" {
  expect refusal_of("part a = x; exact; marks 1") == "1: a mentions x, which isn't defined"
  expect refusal_of("part a = b; uses b; exact; marks 1; part b = a; uses a; exact; marks 1")
    == "1: circular dependency: a -> b -> a"
}

test "`uses` has to match the formula" {
  start = "given g = 1; part a = g; exact; marks 1;"
  expect refusal_of(start + "part b = a; exact; marks 1")
    == "5: b mentions the part a, so it needs the line `uses a`"
  used = each("a", "b", "g", "unknown")
  expect refusal_of(start + "part b = g; uses {used}; exact; marks 1")
    == "5: b says that it uses {used}, which isn't a part in its formula"
}

test "a given can't hide a use of a part" {
  expect refusal_of("part a = 1; exact; marks 1; given g = a")
    == "4: g is a given, so it can't depend on the part a"
}

test "a scheme that's incomplete or has no true values is refused" {
  expect refusal_of(each("", "given g = 1")) == "1: the scheme has no parts"
  expect refusal_of("part a = 1; marks 1").starts_with("1: a needs a tolerance")
  expect refusal_of("part a = 1; exact").starts_with("1: a needs its marks")
  expect refusal_of("given g = 0; part a = 1 / g; exact; marks 1")
    == "2: a can't be worked out, as it divides by zero"
}

// A formula as a tree. A name is that of any definition above, counting around.
type Tree = whole(u8) | name(u8) | negated(Tree) | joined(Tree, Sign, Tree)

table Sign | symbol: Str | binding: Int {
  plus     | "+"         | 1
  minus    | "-"         | 1
  times    | "*"         | 2
  over     | "/"         | 2
}

data Line { tree: Tree, is_part: Bool }
type Lines = List<Line> where 3 <= it.size <= 6

// They're out of order, and some only differ in case or length.
const line_names: List<Text> = ["b", "ab", "pi", "a", "B", "a_1"]

// Writes it with only the brackets that it needs, beside an operator that binds this tightly.
fn Tree.text(self, above: Int, binding: Int = 0) -> Text {
  match self {
    :name(n) if above > 0 => line_names[Int(n) % above]
    :whole(n) | :name(n) => "{n}"
    :negated(inner) => "-{inner.text(above, 3)}"
    :joined(left, sign, right) => {
      text = "{left.text(above, sign.binding)} {sign.symbol} {right.text(above, sign.binding + 1)}"
      if sign.binding < binding { "({text})" } else { text }
    }
  }
}

// Returns none if it divides by zero.
fn Tree.value(self, above: [Ratio]) -> Ratio? {
  match self {
    :name(n) if not above.is_empty() => above[Int(n) % above.size]
    :whole(n) | :name(n) => ratio.whole(n)
    :negated(inner) => (try inner.value(above)).negated()
    :joined(left, sign, right) => {
      (x, y) = (try left.value(above), try right.value(above))
      match sign {
        :plus => x.plus(y)
        :minus => x.minus(y)
        :times => x.times(y)
        :over => x.divided_by(y)
      }
    }
  }
}

fn Tree.cut_to(self, depth: Int) -> Tree {
  match self {
    :negated(inner) | :joined(inner, _, _) if depth == 0 => inner.cut_to(0)
    :negated(inner) => :negated(inner.cut_to(depth - 1))
    :joined(left, sign, right) => :joined(left.cut_to(depth - 1), sign, right.cut_to(depth - 1))
    else => self
  }
}

fn Tree.mentions(self, above: Int) -> List<Int> {
  match self {
    :name(n) if above > 0 => [Int(n) % above]
    :whole(_) | :name(_) => []
    :negated(inner) => inner.mentions(above)
    :joined(left, _, right) => left.mentions(above) + right.mentions(above)
  }
}

test "a good scheme is accepted, and its true values are those of its formulas" (lines: Lines) {
  var text = "", values = List<Ratio>(), parts = List<Int>()
  for at, line in lines {
    // Sixteen values of up to 200 bits can't outgrow an exact fraction, so a longer one is the
    // last.
    tree = line.tree.cut_to(4)
    value = tree.value(values)
    is_last = at == lines.size - 1 or (value?.bit_length() else 0) > 200
    used = tree.mentions(at).filter(each => parts.has(each))
    is_part = line.is_part or is_last or not used.is_empty()
    text += "{if is_part { "part" } else { "given" }} {line_names[at]} = {tree.text(at)};"
    if is_part {
      for each in used { text += "uses {line_names[each]};" }
      text += "exact; marks {at};"
      parts.push(at)
    }

    truth = value else {
      expect refusal_of(text)
        .ends_with("{line_names[at]} can't be worked out, as it divides by zero")
      return
    }

    values.push(truth)
    if is_last { break }
  }

  expect scheme_of(text).parts.map(part => (part.name, part.true_value, Int(part.marks)))
    == parts.map(at => (line_names[at], number.exact(values[at]), at))
}

// Each of these is just x, if that's from 0 to 1. Between them they use pi, powers, and every
// function that's approximate or that picks a value.
const ways_to_write_x: List<Text> = [
  "sqrt(x)^2",
  "cbrt(x)^3",
  "(x^0.7)^(1 / 0.7)",
  "exp(ln(x))",
  "ln(exp(x))",
  "10^log10(x)",
  "sin(asin(x))",
  "cos(acos(x))",
  "tan(atan(x))",
  "x * (sin(1 / x)^2 + cos(1 / x)^2)",
  "2 * x * sin(radians(30))",
  "x * degrees(atan(1)) / 45",
  "x * acos(-1) / pi",
  "max(sqrt(x)^2, x - gap)",
  "min(x + gap, sqrt(x)^2)",
  "x * 2^(1 + sqrt(gap)^2) / 2 / 2^gap",
]

type TenThousandths = Int where 1 <= it <= 10_000
type SharedFigures = Int where 0 <= it <= 29

test "a difference is right to 13 figures, though the figures before those cancel" (
  size: TenThousandths,
  shared: SharedFigures,
) {
  gap = ratio.whole(size).times(ratio.power_of_ten(-4 - shared)).text()
  for way in ways_to_write_x {
    question = scheme_of(
      "given x = {size}e-4; given gap = {gap}; part a = {way} - (x - gap); exact; marks 1"
    )
    expect "{way}: {question.parts[0].true_value.exact_or_13_figures().text()}" == "{way}: {gap}"
  }
}
