// Reads a block's formula, such as `K (s + 2) / (s (0.1 s + 1)^2)`.
import scan { Scanner }
import unicode
import ./ratio
import ./transfer { Transfer }

const digits = ascii_set("0123456789")
const digits_and_point = ascii_set("0123456789.")

// Reads as much of `input` as makes a formula. `gain` is the gain's name.
pub fn read(edit input: Scanner, gain: Str) -> Transfer {
  var sum = read_product(edit input, gain)
  loop {
    if input.eat_token("+") {
      sum = sum.add(read_product(edit input, gain))
    } else if input.eat_token("-") {
      sum = sum.add(read_product(edit input, gain).neg())
    } else {
      return sum
    }
  }
}

// Reads a name, or returns none if there isn't one next.
pub fn read_name(edit input: Scanner) -> Text? {
  if not is_name_next(edit input) { return none }
  Text(input.eat_chars_while(c => unicode.is_letter(c) or c.is_digit() or c == '_'))
}

// A gain named e, e3 or e3s would make `2e+3`, `2e3` or `2e3s` mean two things.
pub fn can_name_gain(name: Str) -> Bool {
  if name.bytes is ['e' | 'E'] | ['e' | 'E', '0'..='9', ..] { return false }
  name != "s"
}

fn is_name_next(edit input: Scanner) -> Bool {
  _ = input.skip_to_token()
  input.peek() is some(c) and unicode.is_letter(c)
}

fn read_product(edit input: Scanner, gain: Str) -> Transfer {
  var product = read_power(edit input, gain), has_just_divided = false
  loop {
    if input.eat_token("*") {
      product = product.mul(read_power(edit input, gain))
      has_just_divided = false
    } else if input.eat_token("/") {
      start = input.offset()
      divisor = read_power(edit input, gain)
      product = product.div(divisor) else fail input.error_at(start - 1, "this divides by zero")
      has_just_divided = true
    } else if is_name_next(edit input) or input.peek_byte() == '(' {
      if has_just_divided {
        fail input.error("this could be above or below the line: write a / (b c) or a / b * c")
      }

      product = product.mul(read_power(edit input, gain))
    } else {
      return product
    }
  }
}

fn read_power(edit input: Scanner, gain: Str) -> Transfer {
  max_depth 500  // This only keeps the stack from overflowing.

  if input.eat_token("-") { return read_power(edit input, gain).neg() }
  base = read_operand(edit input, gain)
  if not input.eat_token("^") { return base }

  _ = input.skip_to_token()
  start = input.offset()
  written = input.eat_while(digits_and_point)
  if written.is_empty() or written.has('.') {
    fail input.error_at(start, "expected a whole power, 0 or more")
  }

  if written.to_int() is some(n) and u32.of(n) is some(exponent) { return base.pow(exponent) }
  fail input.error_at(start, "this power is too large")
}

fn read_operand(edit input: Scanner, gain: Str) -> Transfer {
  if input.eat_token("(") {
    inner = read(edit input, gain)
    input.expect_token(")")
    return inner
  }

  start = input.offset()
  if read_name(edit input) is some(name) {
    if name == "s" { return Transfer.s() }
    if name == gain { return Transfer.gain() }
    fail input.error_at(start, "{name} is neither s nor the gain, {gain}")
  }

  input.skip_while(digits_and_point)
  skip_exponent(edit input)
  number = ratio.parse_decimal(input.text_since(start))
  Transfer.number(number else fail input.error_at(start, "expected a number, s, {gain} or ("))
}

// Skips the `e-3` of 4.7e-3, but not the start of a name, as in `2eta`.
fn skip_exponent(edit input: Scanner) {
  var ahead = copy input
  if not (ahead.eat("e") or ahead.eat("E")) { return }
  _ = ahead.eat("+") or ahead.eat("-")
  if not ahead.eat_while(digits).is_empty() { input = ahead }
}
