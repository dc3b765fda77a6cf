import ./diagram
import ./helpers { NumberedDrives, diagram_of, drive_block, drive_settles, fraction }
import ./model

fn verdict_of(formula: Str, numerator: Int, denominator: Int = 1) -> Verdict {
  at(reduction.reduce(diagram_of(["a = {formula} <- r - a"])), fraction(numerator, denominator))
}

test "the limit itself oscillates, and a hair below it settles" {
  formula = "K / (s (s + 1) (s + 2))"
  expect verdict_of(formula, 5_999_999_999_999_999_999, 1_000_000_000_000_000_000) == :stable
  expect verdict_of(formula, each(0, 6, 7)) == :unstable
}

test "different powers of a fractional gain are scaled alike" {
  formula = "K / (s^3 + K^2 s^2 + 3 s)"  // It's stable if K > 1/3.
  expect verdict_of(formula, 1, 3) == :unstable
  expect verdict_of(formula, 2, 5) == :stable
}

expect verdict_of("K (s + 2) / (s + 1)", -1) == :order_drops
expect verdict_of("(s + 2) / (K (s + 1))", 0) == :divides_by_zero

test "a block that divides by zero counts wherever it's written" {
  (a, b) = ("a = (s + 2) / (K (s + 1)) <- r - b", "b = 1 <- a")
  drawn = diagram_of(each([a, b], [b, a]))
  expect at(reduction.reduce(drawn), fraction(0, 1)) == :divides_by_zero
}

test "the verdict on a diagram is the model's" (sketch: model.Sketch) {
  parts = sketch.parts()
  if model.is_ill_posed(parts) { return }
  reduced = reduction.reduce(diagram.parse(model.text_of(parts)))
  for halves in -4..=6 {
    gain = fraction(halves, 2)
    found = at(reduced, gain)
    expect (gain, found is :stable) == (gain, model.settles(parts, gain))
    expect (gain, found is :divides_by_zero) == (gain, model.divides_by_zero(parts, gain))
  }
}

// It's the limit on a test's steps that fails a slow answer.
test "a field is tested quickly, and passes just if all its drives do" (
  drives: NumberedDrives,
  spacing: Spacing,
  thousandths: u16,
) {
  numbers = drives.numbers()
  blocks =
    numbers.map(number => drive_block(number, if number % spacing == 0 { "K" } else { "2.345" }))
  reduced = reduction.reduce(diagram_of(blocks.map(block => block[..])))
  tuned = numbers.filter(number => number % spacing == 0)
  limits = tuned.last_items(1).map(number => fraction(11_000, number))
  for gain in limits + [fraction(thousandths, 1000)] {
    settles = tuned.all(number => drive_settles(number, gain))
    expect (gain, at(reduced, gain)) == (gain, if settles { Verdict.stable } else { :unstable })
  }
}

// The gain is in every drive whose number is a multiple of this.
type Spacing = Int where 1 <= it <= 20

test "decay is blamed before damping, whichever group misses it" {
  (rings, slow) = ("a = 1 / (s^2 + 4 s + 100) <- r", "b = K / s <- r - b")
  reduced = reduction.reduce(diagram_of(each([rings, slow], [slow, rings])))
  (decay, damping) = (Limit.decay(fraction(1, 1)), Limit.damping(fraction(1, 5)))
  expect missed_limit(reduced, [decay, damping], fraction(1, 1)) == decay
  expect missed_limit(reduced, [decay, damping], fraction(2, 1)) == damping
  expect missed_limit(reduced, [decay], fraction(2, 1)) is none
}

test "the limit that a stable gain misses is the model's" (sketch: model.Sketch, wish: model.Wish) {
  parts = sketch.parts()
  if model.is_ill_posed(parts) { return }
  reduced = reduction.reduce(diagram.parse(model.text_of(parts)))
  limits = wish.goal()
  for halves in -4..=6 {
    gain = fraction(halves, 2)
    if at(reduced, gain) is not :stable { continue }
    polynomial = model.characteristic(parts, gain)
    expect (gain, missed_limit(reduced, limits, gain))
      == (gain, limits.first_where(limit => not model.is_within(polynomial, limit)))
  }
}

// A formula in postfix order. An operation with too few operands before it is skipped.
type Symbol = gain | s | one | two | plus | minus | times | over | squared | to_power_zero
type Symbols = List<Symbol> where it.size <= 12

// The value is none if working it out divides by zero.
data Worked { text: Text, value: Ratio? }

// No short formula is zero here, unless it's zero at every s.
const ordinary_s = fraction(1_000_003, 1_000_033)

fn work_out(symbols: [Symbol], gain: Ratio) -> Worked {
  var stack: List<Worked> = [Worked { text: "K", value: gain }]
  for symbol in symbols {
    match symbol {
      :gain => stack.push(Worked { text: "K", value: gain })
      :s => stack.push(Worked { text: "s", value: ordinary_s })
      :one => stack.push(Worked { text: "1", value: fraction(1, 1) })
      :two => stack.push(Worked { text: "2", value: fraction(2, 1) })
      :squared | :to_power_zero => {
        edit top = stack[stack.size - 1]
        top.text = "({top.text})^{if symbol is :squared { 2 } else { 0 }}"
        top.value = top.value.map(x => if symbol is :squared { x.mul(x) } else { fraction(1, 1) })
      }
      :plus | :minus | :times | :over => if stack.size > 1 { join_last_two(edit stack, symbol) }
    }
  }

  while stack.size > 1 { join_last_two(edit stack, :over) }
  stack[0]
}

fn join_last_two(edit stack: List<Worked>, operation: Symbol) {
  right = stack.remove(stack.size - 1)
  left = stack.remove(stack.size - 1)
  sign = match operation {
    :plus => "+"
    :minus => "-"
    :times => "*"
    else => "/"
  }

  text = "({left.text}) {sign} ({right.text})"
  stack.push(Worked { text, value: apply(operation, left.value, right.value) })
}

fn apply(operation: Symbol, left: Ratio?, right: Ratio?) -> Ratio? {
  (x, y) = (try left, try right)
  match operation {
    :plus => x.add(y)
    :minus => x.sub(y)
    :times => x.mul(y)
    else => if y.sign() == 0 { none } else { x.div(y) }
  }
}

test "a block divides by zero just where working out its formula by hand would" (symbols: Symbols) {
  written = work_out(symbols, model.ordinary_gain)
  if written.value is none {
    expect diagram_of(["a = {written.text} <- r"]) fails diagram.Mistake.at(_, _, _)
    return
  }

  reduced = reduction.reduce(diagram_of(["a = {written.text} <- r"]))
  for halves in -4..=4 {
    gain = fraction(halves, 2)
    expect (written.text, gain, at(reduced, gain) is :divides_by_zero)
      == (written.text, gain, work_out(symbols, gain).value is none)
  }
}
