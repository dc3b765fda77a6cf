// Exact fractions of any size.
part proofs/ratio

import big { Integer }
import ./integers { exact_quotient, integer }

// It's always in lowest terms, so `==` compares values.
pub type Ratio { pub readonly numerator: Integer, pub readonly denominator: Integer }
  claim @denominator.value() > 0

pub fn Ratio.of(numerator: Integer, denominator: Integer) -> Ratio {
  require not denominator.is_zero()
  claim result.numerator.value() * denominator.value()
    == numerator.value() * result.denominator.value()

  common = integers.gcd(numerator, denominator)
  divisor = if denominator.negative { common.neg() } else { common }
  Ratio {
    numerator: exact_quotient(numerator, divisor),
    denominator: exact_quotient(denominator, divisor),
  }
}

pub fn Ratio.whole(take n: Integer) -> Ratio { Ratio { numerator: n, denominator: integer(1) } }

pub fn Ratio.of_int(n: Int) -> Ratio { Ratio.whole(integer(n)) }

pub fn Ratio.sign(self) -> Int { @numerator.sign() }

pub fn Ratio.is_below(self, other: Ratio) -> Bool {
  claim result == lies_below(self, other)

  @numerator.mul(other.denominator).compare(other.numerator.mul(@denominator)) < 0
}

// Says that a < b.
pub spec fn lies_below(a: Ratio, b: Ratio) -> Bool {
  a.numerator.value() * b.denominator.value() < b.numerator.value() * a.denominator.value()
}

// Says that high - low <= width.
pub spec fn spans_at_most(low: Ratio, high: Ratio, width: Ratio) -> Bool {
  gap = high.numerator.value() * low.denominator.value()
    - low.numerator.value() * high.denominator.value()
  gap * width.denominator.value()
    <= width.numerator.value() * low.denominator.value() * high.denominator.value()
}

// Says that high - low < width.
pub spec fn spans_less(low: Ratio, high: Ratio, width: Ratio) -> Bool {
  gap = high.numerator.value() * low.denominator.value()
    - low.numerator.value() * high.denominator.value()
  gap * width.denominator.value()
    < width.numerator.value() * low.denominator.value() * high.denominator.value()
}

pub fn is_span_at_most(low: Ratio, high: Ratio, width: Ratio) -> Bool {
  claim result == spans_at_most(low, high, width)

  gap = high.numerator.mul(low.denominator).sub(low.numerator.mul(high.denominator))
  limit = width.numerator.mul(low.denominator).mul(high.denominator)
  gap.mul(width.denominator).compare(limit) <= 0
}

pub fn Ratio.neg(self) -> Ratio {
  Ratio { numerator: @numerator.neg(), denominator: @denominator }
}

pub fn Ratio.add(self, other: Ratio) -> Ratio {
  // Taking `other` from the result leaves this number.
  claim excess(result, 1, other) * @denominator.value()
    == @numerator.value() * other.denominator.value() * result.denominator.value()

  Ratio.of(
    @numerator.mul(other.denominator).add(other.numerator.mul(@denominator)),
    @denominator.mul(other.denominator),
  )
}

pub fn Ratio.sub(self, other: Ratio) -> Ratio { @add(other.neg()) }

pub fn Ratio.mul(self, other: Ratio) -> Ratio {
  Ratio.of(@numerator.mul(other.numerator), @denominator.mul(other.denominator))
}

pub fn Ratio.div(self, other: Ratio) -> Ratio {
  require other.sign() != 0

  Ratio.of(@numerator.mul(other.denominator), @denominator.mul(other.numerator))
}

pub fn Ratio.midpoint(self, other: Ratio) -> Ratio { @add(other).div(Ratio.of_int(2)) }

// Returns the largest multiple of `step` that isn't above this number.
pub fn Ratio.round_down(self, step: Ratio) -> Ratio {
  require step.sign() > 0
  claim not lies_below(self, result) and spans_less(result, self, step)
  claim excess(result, whole_steps(self, step), step) == 0

  (top, bottom) = (@numerator.mul(step.denominator), @denominator.mul(step.numerator))
  steps = (top.div_rem_floor(bottom) else panic("a denominator is positive")).quotient
  rounded = Ratio.of(steps.mul(step.numerator), step.denominator)
  proof mul_monotonic(steps.value() * bottom.value(), top.value(), rounded.denominator.value())
  prove steps.value() == whole_steps(self, step)
  proof cell_is_one_step(rounded, self, steps.value(), step)
  rounded
}

// Returns the smallest multiple of `step` that isn't below this number.
pub fn Ratio.round_up(self, step: Ratio) -> Ratio {
  require step.sign() > 0
  claim not lies_below(result, self) and spans_less(self, result, step)
  claim every low: Ratio {
    if shares_cell(low, self, step) {
      shares_cell(low, result, step) and spans_at_most(low, result, step)
    }
  } by {
    prove -whole_steps(@neg(), step) <= whole_steps(low, step) + 1
    multiples_keep_order(result, -whole_steps(@neg(), step), whole_steps(low, step) + 1, step)
    cell_is_one_step(low, result, whole_steps(low, step), step)
  }

  @neg().round_down(step).neg()
}

// Returns the smallest multiple of `step` that's above this number.
pub fn Ratio.next_multiple(self, step: Ratio) -> Ratio {
  require step.sign() > 0
  spec count = whole_steps(self, step) + 1
  claim excess(result, count, step) == 0 and whole_steps(result, step) == count
  claim lies_below(self, result)

  below = @round_down(step)
  next = below.add(step)
  prove excess(next, count, step) * below.denominator.value()
    == excess(below, count - 1, step) * next.denominator.value()
  proof excess_gives_side(self, next, count, step)
  next
}

pub Ratio is Shown, FromText {
  is_number = true
  misfit = "must be a number, such as 0.25, 1e-9 or 1/3"

  fn text(self) -> Text {
    if @denominator == integer(1) { "{@numerator}" } else { "{@numerator}/{@denominator}" }
  }

  fn read(text: Str) -> Ratio? {
    (top, bottom) = text.trim_prefix("-").cut('/')
    numerator = try parse_decimal(top)
    denominator = try parse_decimal(bottom else "1")
    if denominator.sign() == 0 { return none }
    magnitude = numerator.div(denominator)
    if text.starts_with("-") { magnitude.neg() } else { magnitude }
  }
}

// Reads a number with no sign, such as 12, 0.25 or 4.7e-3, without rounding it.
pub fn parse_decimal(text: Str) -> Ratio? {
  lower = text.lower_ascii()
  (mantissa, exponent_text) = lower.cut('e')
  exponent = try i32.of(try (exponent_text else "0").to_int())
  (whole, after_point) = mantissa.cut('.')
  fraction = after_point else ""
  digits = (try big.Nat.parse_decimal("{whole}{fraction}", text.size)).to_integer()
  places = fraction.size - exponent
  power = integer(10).pow(places.abs())
  if places > 0 { Ratio.of(digits, power) } else { Ratio.whole(digits.mul(power)) }
}

const significant_digits = 7

// Writes the number as a decimal. One that never ends is cut short, and ends in "...".
pub fn Ratio.decimal(self) -> Text {
  // A decimal that ends at all has fewer places than its denominator has bits.
  most_places = @denominator.magnitude.bit_length()
  (all_digits, is_exact) = @digits_to(most_places)
  if is_exact {
    return @with_point(all_digits, most_places).without_trailing_zeros()
  }

  var places = 1
  while @digits_to(places).0.size < significant_digits { places += 1 }
  "{@with_point(@digits_to(places).0, places)}..."
}

// Writes the number with exactly this many decimal places, which have to be enough for it.
pub fn Ratio.with_places(self, places: Size) -> Text {
  (digits, is_exact) = @digits_to(places)
  if not is_exact { panic("a number is rounded before it's written") }
  @with_point(digits, places)
}

// Returns the digits down to a decimal place, with no leading zeros, and whether that's all of
// them.
fn Ratio.digits_to(self, places: Size) -> (Text, Bool) {
  shifted = @numerator.abs().mul(integer(10).pow(places))
  division = shifted.div_rem_floor(@denominator) else panic("a denominator is positive")
  ("{division.quotient}", division.remainder.is_zero())
}

fn Ratio.with_point(self, digits: Str, places: Size) -> Text {
  var text = digits.pad_start(places + 1, '0')
  if places > 0 { text.insert(text.size - places, ".") }
  if @sign() < 0 { "-{text}" } else { text }
}
