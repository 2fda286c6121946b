// A formula, such as `pi * radius^2`: how it's read, and how it's worked out.
import scan { Scanner }
import ./functions { Function }
import ./number { Number }
import ./tokens

type Operator = add | subtract | multiply | divide | power

// Each step takes its operands from a stack, and leaves its result there. Steps are used in place
// of a tree so that a long sum needs no deep recursion.
type Step = literal(Number) | name(Size) | negate | operate(Operator) | call(Function)

// `names` has each name that the formula mentions, once.
pub type Formula { pub readonly names: List<Text> = [], steps: List<Step> = [] }
  // A name keeps its position, so a step that refers to it goes on doing so.
  claim every method { (old @names).is_prefix_of(@names) }

// Reads as much of the line as makes a formula.
pub fn parse(edit input: Scanner) -> Formula {
  var formula = Formula {}
  formula.parse_sum(edit input) catch TooDeep(_) {
    fail input.error("the formula is nested too deeply")
  }

  formula
}

fn Formula.parse_sum(edit self, edit input: Scanner) {
  @parse_product(edit input)
  while eat_operator(edit input, [("+", :add), ("-", :subtract)]) is some(operator) {
    @parse_product(edit input)
    @steps.push(:operate(operator))
  }
}

fn Formula.parse_product(edit self, edit input: Scanner) {
  @parse_factor(edit input)
  while eat_operator(edit input, [("*", :multiply), ("/", :divide)]) is some(operator) {
    @parse_factor(edit input)
    @steps.push(:operate(operator))
  }
}

fn eat_operator(edit input: Scanner, choices: [(Str, Operator)]) -> Operator? {
  for (symbol, operator) in choices {
    if input.eat_token(symbol) { return operator }
  }

  none
}

// As in mathematics, -x^2 is -(x^2), and a^b^c is a^(b^c).
fn Formula.parse_factor(edit self, edit input: Scanner) {
  max_depth 500

  if input.eat_token("-") {
    @parse_factor(edit input)
    @steps.push(:negate)
    return
  }

  @parse_operand(edit input)
  if input.eat_token("^") {
    @parse_factor(edit input)
    @steps.push(:operate(:power))
  }
}

fn Formula.parse_operand(edit self, edit input: Scanner) {
  _ = input.skip_to_token()
  start = input.offset()
  if input.eat_token("(") {
    @parse_sum(edit input)
    input.expect_token(")")
  } else if tokens.eat_name(edit input) is some(name) {
    if not input.eat_token("(") { return @push_name(name) }
    function =
      Function.from_name(name) else fail input.error_at(start, "there's no function called {name}")
    if @parse_arguments(edit input) != function.arity {
      fail input.error_at(start, "{name} takes {function.arity.with_noun("value", "values")}")
    }

    @steps.push(:call(function))
  } else if input.skip_to_token() is some('0'..='9' | '.') {
    @steps.push(:literal(number.exact(tokens.expect_decimal(edit input))))
  } else {
    fail input.error("expected a number, a name or a bracket")
  }
}

// Reads as far as the closing bracket, and returns how many arguments there were.
fn Formula.parse_arguments(edit self, edit input: Scanner) -> Int {
  var count = 0
  loop {
    @parse_sum(edit input)
    count += 1
    if not input.eat_token(",") { break }
  }

  input.expect_token(")")
  count
}

fn Formula.push_name(edit self, take name: Text) {
  claim @steps.size == (old @steps).size + 1 and (old @steps).is_prefix_of(@steps)
  claim @steps.last() is some(:name(at)) and @names.get(at) == old name

  @steps.push(:name(@names.find(name) else @names.size))
  @names.push_unique(name)
}

// `values` has a value for each of the formula's names, in the same order.
pub fn Formula.evaluate(self, values: [Number]) -> Number {
  require values.size == @names.size

  var stack = List<Number>()
  for step in @steps {
    value = match step {
      :literal(literal) => literal
      :name(index) => values[index]
      :negate => pop(edit stack).negated()
      :operate(operator) => {
        right = pop(edit stack)
        operator.apply(pop(edit stack), right)
      }
      :call(function) => function.apply(stack.split_off(stack.size - function.arity))
    }

    stack.push(value)
  }

  pop(edit stack)
}

fn pop(edit stack: List<Number>) -> Number {
  stack.pop() else panic("the parser puts operands before the step that uses them")
}

fn Operator.apply(self, left: Number, right: Number) -> Number {
  match self {
    :add => left.plus(right)
    :subtract => left.minus(right)
    :multiply => left.times(right)
    :divide => left.divided_by(right)
    :power => left.power(right)
  }
}
