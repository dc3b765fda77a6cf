import ./helpers { Small, fraction, ten_to, univariate }
import ./model
import ./polynomial { Bivariate, Polynomial }
import ./ratio { Ratio }

fn parse(text: Str) -> Transfer {
  var input = scan.new(text)
  transfer = read(edit input, "K")
  input.expect_end()
  transfer
}

fn in_s(coefficients: [Int]) -> Bivariate { Polynomial.of(coefficients.map(n => univariate([n]))) }

fn over(numerator: [Int], denominator: [Int]) -> Transfer {
  Transfer { numerator: in_s(numerator), denominator: in_s(denominator), divisor: univariate([1]) }
}

fn refusal(text: Str) -> (Int, Text) {
  _ = parse(text) catch scan.ParseError(e) { return (e.column, e.message) }
  panic("it was accepted")
}

test "operators bind as in algebra" {
  expect parse("2s (s + 1) - 3") == over([-3, 2, 2], [1])
  expect parse("-s^2 - -1") == over([1, 0, -1], [1])
  expect parse("1 - s - s") == over([1, -2], [1])
  expect parse("3 s / (s + 1)^2") == over([0, 3], [1, 2, 1])
  expect parse("1 / s * 2 s") == over([0, 2], [0, 1])
  expect parse("1 / s / s") == over([1], [0, 0, 1])
  expect parse("2.5e-1s + 1e1") == over([40, 1], [4])
  expect parse("K^2 s + 3K").numerator == Polynomial.of([univariate([0, 3]), univariate([0, 0, 1])])
}

test "a factor that's written on both sides of the line is kept" {
  expect parse("(s - 1) / (s - 1)") == over([-1, 1], [-1, 1])
  expect parse("1 / (s - 1) - 1 / (s - 1)") == over([], [-1, 1])
}

test "clearing fractions invents no factor" {
  expect parse("1/s + 1/s^2") == over([1, 1], [0, 0, 1])
  expect parse("(1/s) / (1 + 1/s)") == over([1], [1, 1])
}

test "a formula that could be read two ways is refused" {
  expect refusal(each("1 / s (s + 1)", "1/2s", "1 / -s K", "1/s^2 K")).1.contains("above or below")
  expect parse(each("s^2^3", "1 000", "s 2", "0,5")) fails scan.ParseError { .. }
  expect not can_name_gain(each("s", "e", "E", "e3"))
  expect can_name_gain(each("eta", "es", "E_1", "eé", "K1"))
}

test "a number straight before the gain multiplies it, whatever name the gain may have" {
  name = each("e", "E", "s", "k") + each("", "1", "e", "s", "_") + each("", "2", "e", "s", "_")
  if not can_name_gain(name) { return }
  var input = scan.new("2{name}+3")
  expect read(edit input, name) == parse("2 * K + 3")
  input.expect_end()
}

test "a mistake is named, with its column" {
  expect refusal("1 + Ks") == (5, "Ks is neither s nor the gain, K")
  expect refusal("1 / (s - s)") == (3, "this divides by zero")
  expect refusal(each("s^-1", "s^0.5")) == (3, "expected a whole power, 0 or more")
  expect refusal(each("s^9999999999", "s^99999999999999999999")) == (3, "this power is too large")
  expect refusal(each("2 * ", "2 * 1.2.3")) == (5, "expected a number, s, K or (")
  expect parse("(".repeat(600)) fails TooDeep {}
}

// Each step wraps the formula so far, and so builds one that nests deeply.
type Operand = s | gain | number(units: u32, places: Places, exponent: Small)
type Places = Int where 0 <= it <= 25

type Step =
  | plus(Operand)
  | minus(Operand)
  | times(Operand)
  | over(Operand)
  | under(Operand)
  | negated
  | squared

type Steps = List<Step> where it.size <= 6

const some_s = fraction(101, 103)

fn Operand.written(self) -> (Text, Ratio) {
  match self {
    :s => ("s", some_s)
    :gain => ("K", model.ordinary_gain)
    :number(units, places, exponent) => {
      var text = "{units}".pad_start(places + 1, '0')
      if places > 0 { text.insert(text.size - places, ".") }
      if exponent != 0 { text.add("e{exponent}") }
      (text, Ratio.of_int(units).mul(ten_to(exponent - places)))
    }
  }
}

test "a formula has exactly the value that's written" (first: Operand, steps: Steps) {
  var (text, value) = first.written()
  for step in steps {
    (other_text, other) = match step {
      :plus(operand) | :minus(operand) | :times(operand) | :over(operand) | :under(operand) =>
        operand.written()
      :negated | :squared => ("", value)
    }

    if (step is :over(_) and other.sign() == 0) or (step is :under(_) and value.sign() == 0) {
      continue
    }

    (text, value) = match step {
      :plus(_) => ("{text} + {other_text}", value.add(other))
      :minus(_) => ("{text} - {other_text}", value.sub(other))
      :times(_) => ("{other_text} ({text})", other.mul(value))
      :over(_) => ("({text}) / {other_text}", value.div(other))
      :under(_) => ("{other_text} / ({text})", other.div(value))
      :negated => ("-({text})", value.neg())
      :squared => ("({text})^2", value.mul(value))
    }
  }

  transfer = parse(text)
  above = model.value_of(transfer.numerator, some_s, model.ordinary_gain)
  below = model.value_of(transfer.denominator, some_s, model.ordinary_gain)
  expect (text, above.div(below)) == (text, value)
}
