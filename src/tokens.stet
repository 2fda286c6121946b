// Reads the words and numbers on one line of a scheme.
import scan { Scanner }
import unicode
import ./ratio { Ratio }

const digits = ascii_set("0123456789")
const digits_and_point = ascii_set("0123456789.")

pub fn scanner(text: Str) -> Scanner { scan.new(text, scan.Comments { line: "#" }) }

// Returns the name that comes next, or none if something else does.
pub fn eat_name(edit input: Scanner) -> Text? {
  _ = input.skip_to_token()
  if not unicode.is_letter(try input.peek()) { return none }
  input.eat_chars_while(c => unicode.is_letter(c) or c is '0'..='9' | '_')
}

pub fn expect_name(edit input: Scanner) -> Text {
  eat_name(edit input) else fail input.error("expected a name")
}

// Reads a decimal with no sign, such as 2.5 or 6.02e23.
pub fn expect_decimal(edit input: Scanner) -> Ratio {
  _ = input.skip_to_token()
  start = input.offset()
  input.skip_while(digits_and_point)
  if input.eat("e") or input.eat("E") {
    _ = input.eat("-") or input.eat("+")
    input.skip_while(digits)
  }

  ratio.read_decimal(input.text_since(start)) else fail input.error_at(start, "expected a number")
}
