// How fractions lie among the multiples of a step.
part of ratio

// It has the sign of x - count·step.
pub spec fn excess(x: Ratio, count: Int, step: Ratio) -> Int {
  x.numerator.value() * step.denominator.value()
    - count * step.numerator.value() * x.denominator.value()
}

// It's x / step, rounded down.
pub spec fn whole_steps(x: Ratio, step: Ratio) -> Int {
  claim if step.sign() > 0 {
    excess(x, result, step) >= 0 and excess(x, result + 1, step) < 0
  }

  if step.sign() <= 0 { return 0 }
  (x.numerator.value() * step.denominator.value()).floor_div(
    x.denominator.value() * step.numerator.value()
  )
}

// Says that no multiple of `step` is above `low` and below `high`.
pub spec fn shares_cell(low: Ratio, high: Ratio, step: Ratio) -> Bool {
  excess(high, whole_steps(low, step) + 1, step) <= 0
}

// Compares a span with the one from count·step to the next multiple.
pub proof fn cell_is_one_step(low: Ratio, high: Ratio, count: Int, step: Ratio) {
  spec (start, end) = (excess(low, count, step), excess(high, count + 1, step))
  claim if start >= 0 and end <= 0 { spans_at_most(low, high, step) }
  claim if start >= 0 and end < 0 { spans_less(low, high, step) }
  claim if start <= 0 and end > 0 { not spans_at_most(low, high, step) }

  (under_low, under_high) = (low.denominator.value(), high.denominator.value())
  gap = high.numerator.value() * under_low - low.numerator.value() * under_high
  prove end * under_low - start * under_high
    == gap * step.denominator.value() - step.numerator.value() * under_low * under_high
}

// A multiple of `step` is on the same side of any other as its count is.
pub proof fn multiples_keep_order(x: Ratio, count: Int, other: Int, step: Ratio) {
  require step.sign() > 0, excess(x, count, step) == 0
  claim excess(x, other, step).sign() == (count - other).sign()
}

// A number's excess says which side of the multiple it's on.
pub proof fn excess_gives_side(x: Ratio, multiple: Ratio, count: Int, step: Ratio) {
  require excess(multiple, count, step) == 0
  claim lies_below(x, multiple) == (excess(x, count, step) < 0)
  claim lies_below(multiple, x) == (excess(x, count, step) > 0)

  gap = x.numerator.value() * multiple.denominator.value()
    - multiple.numerator.value() * x.denominator.value()
  prove excess(x, count, step) * multiple.denominator.value() == gap * step.denominator.value()
}
