import ./diagram
import ./helpers { diagram_of, fraction }
import ./model

fn verdict_of(formula: Str, numerator: Int, denominator: Int = 1) -> Verdict {
  at(reduction.reduce(diagram_of(["a = {formula} <- r - a"])), fraction(numerator, denominator))
}

test "the limit itself oscillates, and a hair below it settles" {
  formula = "K / (s (s + 1) (s + 2))"
  expect verdict_of(formula, 5_999_999_999_999_999_999, 1_000_000_000_000_000_000) == :stable
  expect verdict_of(formula, each(0, 6, 7)) == :unstable
}

test "different powers of a fractional gain are scaled alike" {
  formula = "K / (s^3 + K^2 s^2 + 3 s)"  // It's stable if K > 1/3.
  expect verdict_of(formula, 1, 3) == :unstable
  expect verdict_of(formula, 2, 5) == :stable
}

expect verdict_of("K (s + 2) / (s + 1)", -1) == :order_drops
expect verdict_of("(s + 2) / (K (s + 1))", 0) == :divides_by_zero

test "a block that divides by zero counts wherever it's written" {
  (a, b) = ("a = (s + 2) / (K (s + 1)) <- r - b", "b = 1 <- a")
  drawn = diagram_of(each([a, b], [b, a]))
  expect at(reduction.reduce(drawn), fraction(0, 1)) == :divides_by_zero
}

test "the verdict on a diagram is the model's" (sketch: model.Sketch) {
  parts = sketch.parts()
  if model.is_ill_posed(parts) { return }
  reduced = reduction.reduce(diagram.parse(model.text_of(parts)))
  for halves in -4..=6 {
    gain = fraction(halves, 2)
    found = at(reduced, gain)
    expect (gain, found is :stable) == (gain, model.settles(parts, gain))
    expect (gain, found is :divides_by_zero) == (gain, model.divides_by_zero(parts, gain))
  }
}
