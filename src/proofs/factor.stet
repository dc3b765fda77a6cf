// Why a product fails Hermite's criterion if one of its factors does.
//
// The product's energy is a sum of two, one for each factor. One linear equation for each of the
// second factor's roots makes its energy zero. The failing factor needs one fewer than it has roots
// to keep its own from being positive. That's fewer equations than the product's motion has
// derivatives, so some motion that isn't at rest meets them all.
part of criterion

// If the rows fail, and this is zero for each index below power - 1, the energy isn't positive.
spec fn Rows.residual(self, index: Int, motion: [Int], now: Int) -> Int {
  decreases @power

  if @power <= 0 or term(@lower, 0) <= 0 { return term(motion, now - index) }
  if index == @power - 2 { return row_term(@lower, 0, @power - 1, motion, now) }
  @next().residual(index, motion, now)
}

spec data Factors { failing: List<Int>, other: List<Int> }

spec fn Factors.order(self) -> Int { @failing.size + @other.size - 2 }

// It's zero if the product's motion meets the equation that has this index.
spec fn Factors.residual(self, index: Int, motion: [Int], now: Int) -> Int {
  if index < @other.size - 1 { return term(apply(mirror(@failing), motion), now - index) }
  top_rows(@failing).residual(index - (@other.size - 1), apply(@other, motion), now)
}

proof fn product_has_weak_motion(product: [Int], a: [Int], b: [Int]) {
  require is_product(product, a, b) or is_product(product, b, a)
  require product.size == a.size + b.size - 1
  require term(a, a.size - 1) != 0, term(b, b.size - 1) != 0, not passes(a)
  claim not passes(product)

  (factors, now) = (Factors { failing: a, other: b }, product.size)
  derivatives = range_list(now + 1 - factors.order(), now + 1)
  motion = factors.solution(factors.order() - 1, derivatives, now)
  solution_is_found(factors, factors.order() - 1, derivatives, now)

  // So a product that passed would have some energy, but neither factor gives it any.
  prove not is_at_rest(motion, now, product.size - 1)

  (first, second) = (apply(b, motion), apply(mirror(a), motion))
  rows_have_the_energy(a, first, now)
  rows_have_the_energy(b, second, now)
  residuals_bound_energy(top_rows(a), first, now)
  rest_has_no_energy(top_rows(b), second, now)
  if is_product(product, a, b) {
    energies_add(product, a, b, motion, now)
  } else {
    energies_add(product, b, a, motion, now)
  }

  if passes(product) { passing_means_energy(product, motion, now) }
}

proof fn residuals_bound_energy(rows: Rows, motion: [Int], now: Int) {
  require rows.are_well_formed(), not rows.pass(), is_motion(motion, now), now >= rows.power
  require every index in 0..rows.power - 1 { rows.residual(index, motion, now) == 0 }
  decreases rows.power
  claim rows.energy(motion, now) <= 0

  if term(rows.lower, 0) <= 0 {
    prove every at in now + 2 - rows.power..now + 1 { term(motion, at) == 0 } by {
      prove rows.residual(now - at, motion, now) == 0
    }

    highest_derivative_decides(rows, motion, now)
  } else {
    residuals_bound_energy(rows.next(), motion, now)
    prove term(rows.lower_times(motion), now) == 0
    square_splits_off(rows, motion, now)
  }
}

proof fn rest_has_no_energy(rows: Rows, motion: [Int], now: Int) {
  require rows.fit_power(), is_motion(motion, now), now >= rows.power
  require is_at_rest(motion, now, rows.power)
  decreases 3 * rows.power + 2
  claim rows.energy(motion, now) == 0

  if rows.power == 0 {
    pairing_is_zero(rows.upper_times(motion), rows.lower_times(motion), now, now + 1)
  } else {
    highest_derivative_decides(rows, motion, now)
  }
}

// If all the lower derivatives are zero, one square is left, whatever the integrals are.
proof fn highest_derivative_decides(rows: Rows, motion: [Int], now: Int) {
  require rows.fit_power(), 0 < rows.power <= now, is_motion(motion, now)
  require is_at_rest(motion, now, rows.power - 1)

  spec (pivot, highest) = (term(rows.lower, 0), term(motion, now + 1 - rows.power))

  decreases 3 * rows.power + if pivot == 0 { 1 } else { 0 }

  claim rows.energy(motion, now) == term(rows.upper, 0) * pivot * highest * highest

  if pivot != 0 {
    rest_has_no_energy(rows.next(), motion, now)
    square_splits_off(rows, motion, now)
    row_term_scales(rows.lower, 1, rows.power - 3, motion, [], 0, now)
    prove term(rows.lower_times(motion), now) == pivot * highest
  } else {
    // The table is stuck, but its lower row is the sum of two whose pivots are 1 and -1.
    raised = Rows { ..rows, lower: [1] + rows.lower[1..] }
    lowered = Rows { ..rows, lower: [-1] + times(rows.lower[1..], 0) }
    highest_derivative_decides(raised, motion, now)
    highest_derivative_decides(lowered, motion, now)

    (sum, a, b) =
      (rows.lower_times(motion), raised.lower_times(motion), lowered.lower_times(motion))
    prove every at in 0..motion.size { term(sum, at) == term(a, at) + term(b, at) } by {
      row_terms_add(rows.lower, raised.lower, lowered.lower, 0, rows.power - 1, motion, at)
    }

    pairings_add(rows.upper_times(motion), sum, a, b, now, now + 1)
  }
}

proof fn row_terms_add(
  sum: [Int],
  a: [Int],
  b: [Int],
  column: Int,
  power: Int,
  motion: [Int],
  at: Int,
) {
  require every used in column..column + (power + 2) / 2 {
    term(sum, used) == term(a, used) + term(b, used)
  }

  decreases power + 2
  claim row_term(sum, column, power, motion, at)
    == row_term(a, column, power, motion, at) + row_term(b, column, power, motion, at)

  if power >= 0 { row_terms_add(sum, a, b, column + 1, power - 2, motion, at) }
}

proof fn pairings_add(signal: [Int], sum: [Int], a: [Int], b: [Int], low: Int, high: Int) {
  require high >= 0, every at in 0..low + high + 1 { term(sum, at) == term(a, at) + term(b, at) }
  decreases low + 1
  claim pairing(signal, sum, low, high)
    == pairing(signal, a, low, high) + pairing(signal, b, low, high)

  if low >= 0 { pairings_add(signal, sum, a, b, low - 1, high + 1) }
}
