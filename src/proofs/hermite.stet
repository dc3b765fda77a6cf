// Hermite's criterion: a polynomial passes Routh's just when a quadratic form is positive definite.
//
// The form is the energy that a loop holds, given its *motion*: a signal's derivatives at one
// moment. Each step down the Routh table splits one square off the energy, and its sign is the
// pivot's.
part of criterion

// A motion is a list with the signal's value at `now`, its derivatives before that, and its
// integrals after. So multiplying it by s, as a series, differentiates it.
spec fn is_motion(motion: [Int], now: Int) -> Bool { motion.size == 2 * now + 2 }

// Says that the first `count` derivatives are zero, counting the value as one.
spec fn is_at_rest(motion: [Int], now: Int, count: Int) -> Bool {
  every at in now + 1 - count..now + 1 { term(motion, at) == 0 }
}

// Twice the integral of two signals' product, as integrating by parts gives it.
spec fn pairing(a: [Int], b: [Int], low: Int, high: Int) -> Int {
  decreases low + 1

  if low < 0 { return 0 }
  term(a, low) * term(b, high) + term(a, high) * term(b, low) - pairing(a, b, low - 1, high + 1)
}

spec fn energy(terms: [Int], motion: [Int], now: Int) -> Int {
  forward = apply(terms, motion)
  backward = apply(mirror(terms), motion)
  pairing(forward, forward, now, now + 1) - pairing(backward, backward, now, now + 1)
}

// A term of the motion times a row from `column` on, where that has this power of s.
spec fn row_term(row: [Int], column: Int, power: Int, motion: [Int], at: Int) -> Int {
  decreases power + 2

  if power < 0 { return 0 }
  term(row, column) * term(motion, at - power) + row_term(row, column + 1, power - 2, motion, at)
}

spec fn apply_row(row: [Int], power: Int, motion: [Int]) -> [Int] {
  range_list(0, motion.size).map(at => row_term(row, 0, power, motion, at))
}

// Two neighboring rows of a table. The upper one starts at this power of s.
spec data Rows { upper: List<Int>, lower: List<Int>, power: Int }

spec fn top_rows(terms: [Int]) -> Rows {
  order = terms.size - 1
  sign = term(terms, order).sign()
  Rows {
    upper: times(top_row(terms, order), sign),
    lower: times(top_row(terms, order - 1), sign),
    power: order,
  }
}

spec fn Rows.next(self) -> Rows {
  Rows { upper: @lower, lower: next_row(@upper, @lower), power: @power - 1 }
}

spec fn Rows.fit_power(self) -> Bool {
  @power >= 0 and @upper.size == @power / 2 + 1 and @lower.size == (@power + 1) / 2
}

spec fn Rows.are_well_formed(self) -> Bool { @fit_power() and term(@upper, 0) > 0 }

spec fn Rows.pass(self) -> Bool { has_positive_pivots(@upper, @lower) }

spec fn Rows.upper_times(self, motion: [Int]) -> [Int] { apply_row(@upper, @power, motion) }

spec fn Rows.lower_times(self, motion: [Int]) -> [Int] { apply_row(@lower, @power - 1, motion) }

spec fn Rows.energy(self, motion: [Int], now: Int) -> Int {
  pairing(@upper_times(motion), @lower_times(motion), now, now + 1)
}

// One half of the criterion.
proof fn passing_means_energy(terms: [Int], motion: [Int], now: Int) {
  require passes(terms), is_motion(motion, now), now >= terms.size
  claim energy(terms, motion, now) >= 0
  claim energy(terms, motion, now) > 0 or is_at_rest(motion, now, terms.size - 1)

  rows_have_the_energy(terms, motion, now)
  rows_hold_energy(top_rows(terms), motion, now)
}

// The polynomial is the sum of its top two rows, and its mirror image is their difference.
proof fn rows_split(terms: [Int], motion: [Int], at: Int) {
  require terms.size > 0

  spec rows = top_rows(terms)
  spec sign = term(terms, terms.size - 1).sign()
  claim term(apply(terms, motion), at) * sign
    == term(rows.upper_times(motion), at) + term(rows.lower_times(motion), at)
  claim term(apply(mirror(terms), motion), at) * mirrored(sign, rows.power)
    == term(rows.upper_times(motion), at) - term(rows.lower_times(motion), at)

  row_terms_add_up(terms, sign, rows.upper, 0, rows.lower, 0, rows.power, motion, at)
}

proof fn row_terms_add_up(
  terms: [Int],
  sign: Int,
  upper: [Int],
  upper_at: Int,
  lower: [Int],
  lower_at: Int,
  power: Int,
  motion: [Int],
  at: Int,
) {
  require power >= -1
  require holds_terms(upper, upper_at, terms, power, sign)
  require holds_terms(lower, lower_at, terms, power - 1, sign)

  spec a = row_term(upper, upper_at, power, motion, at)
  spec b = row_term(lower, lower_at, power - 1, motion, at)

  decreases power + 1

  claim product_term(terms, 0, power + 1, motion, at) * sign == a + b
  claim product_term(mirror(terms), 0, power + 1, motion, at) * mirrored(sign, power) == a - b

  if power >= 0 {
    row_terms_add_up(terms, sign, lower, lower_at, upper, upper_at + 1, power - 1, motion, at)
    prove term(mirror(terms), power) == mirrored(term(terms, power), power)
  }
}

proof fn rows_have_the_energy(terms: [Int], motion: [Int], now: Int) {
  require term(terms, terms.size - 1) != 0, is_motion(motion, now)

  spec rows = top_rows(terms)
  claim rows.are_well_formed()
  claim energy(terms, motion, now) == 4 * rows.energy(motion, now)

  sign = term(terms, terms.size - 1).sign()
  (a, b) = (rows.upper_times(motion), rows.lower_times(motion))
  (sum, difference) = (apply(terms, motion), apply(mirror(terms), motion))
  prove every at in 0..motion.size {
    term(sum, at) * sign == term(a, at) + term(b, at)
      and term(difference, at) * mirrored(sign, rows.power) == term(a, at) - term(b, at)
  } by {
    rows_split(terms, motion, at)
  }

  squares_differ(sum, sign, difference, mirrored(sign, rows.power), a, b, now, now + 1)
}

proof fn squares_differ(
  sum: [Int],
  sum_sign: Int,
  difference: [Int],
  difference_sign: Int,
  a: [Int],
  b: [Int],
  low: Int,
  high: Int,
) {
  require sum_sign == 1 or sum_sign == -1, difference_sign == 1 or difference_sign == -1, high >= 0
  require every at in 0..low + high + 1 {
    term(sum, at) * sum_sign == term(a, at) + term(b, at)
      and term(difference, at) * difference_sign == term(a, at) - term(b, at)
  }

  decreases low + 1
  claim pairing(sum, sum, low, high) - pairing(difference, difference, low, high)
    == 4 * pairing(a, b, low, high)

  if low >= 0 {
    squares_differ(sum, sum_sign, difference, difference_sign, a, b, low - 1, high + 1)
    prove term(sum, low) * term(sum, high)
      == (term(a, low) + term(b, low)) * (term(a, high) + term(b, high))
  }
}

proof fn rows_hold_energy(rows: Rows, motion: [Int], now: Int) {
  require rows.are_well_formed(), rows.pass(), is_motion(motion, now), now >= rows.power
  decreases rows.power
  claim rows.energy(motion, now) >= 0
  claim rows.energy(motion, now) > 0 or is_at_rest(motion, now, rows.power)

  if rows.power == 0 {
    pairing_is_zero(rows.upper_times(motion), rows.lower_times(motion), now, now + 1)
  } else {
    rows_hold_energy(rows.next(), motion, now)
    square_splits_off(rows, motion, now)
    if rows.energy(motion, now) <= 0 { rest_extends(rows.lower, rows.power - 1, motion, now, 1) }
  }
}

proof fn pairing_is_zero(a: [Int], b: [Int], low: Int, high: Int) {
  require every at in high..low + high + 1 {
    term(b, at) == 0 and (term(a, at) == 0 or term(b, low + high - at) == 0)
  }

  decreases low + 1
  claim pairing(a, b, low, high) == 0

  if low >= 0 { pairing_is_zero(a, b, low - 1, high + 1) }
}

proof fn square_splits_off(rows: Rows, motion: [Int], now: Int) {
  require rows.fit_power(), rows.power > 0, is_motion(motion, now), now >= 0

  spec b = rows.lower_times(motion)
  claim term(rows.lower, 0) * rows.energy(motion, now)
    == term(rows.upper, 0) * term(b, now) * term(b, now) + rows.next().energy(motion, now)

  (a, c) = (rows.upper_times(motion), rows.next().lower_times(motion))
  prove every at in 0..motion.size {
    term(rows.lower, 0) * term(a, at) == term(rows.upper, 0) * term(b, at - 1) + term(c, at)
  } by {
    rows_step(rows, motion, at)
  }

  pairing_steps(a, b, c, term(rows.upper, 0), term(rows.lower, 0), now, now + 1)
}

proof fn pairing_steps(
  a: [Int],
  b: [Int],
  c: [Int],
  a_pivot: Int,
  b_pivot: Int,
  low: Int,
  high: Int,
) {
  require high >= 0
  require every at in 0..low + high + 1 {
    b_pivot * term(a, at) == a_pivot * term(b, at - 1) + term(c, at)
  }

  decreases low + 1
  claim b_pivot * pairing(a, b, low, high)
    == a_pivot * term(b, high - 1) * term(b, low) + pairing(b, c, low, high)

  if low >= 0 { pairing_steps(a, b, c, a_pivot, b_pivot, low - 1, high + 1) }
}

proof fn rows_step(rows: Rows, motion: [Int], at: Int) {
  require rows.fit_power(), rows.power > 0, 0 <= at < motion.size
  claim term(rows.lower, 0) * term(rows.upper_times(motion), at)
    == term(rows.upper, 0) * term(rows.lower_times(motion), at - 1)
      + term(rows.next().lower_times(motion), at)

  row_terms_combine(rows.upper, rows.lower, 0, rows.power - 2, motion, at)
  if at == 0 {
    row_term_scales(rows.lower, 0, rows.power - 1, motion, [], 0, -1)
  }

  prove term(rows.lower_times(motion), at - 1)
    == row_term(rows.lower, 0, rows.power - 1, motion, at - 1)
}

proof fn row_terms_combine(
  upper: [Int],
  lower: [Int],
  column: Int,
  power: Int,
  motion: [Int],
  at: Int,
) {
  require column >= 0, power >= -2
  require upper.size == column + (power + 4) / 2, lower.size == column + (power + 3) / 2
  decreases power + 2
  claim term(lower, 0) * row_term(upper, column + 1, power, motion, at)
    == term(upper, 0) * row_term(lower, column + 1, power - 1, motion, at - 1)
      + row_term(next_row(upper, lower), column, power, motion, at)

  if power >= 0 {
    row_terms_combine(upper, lower, column + 1, power - 2, motion, at)
    prove term(next_row(upper, lower), column) == cross_term(upper, lower, column + 1)
  }
}

proof fn row_term_scales(
  row: [Int],
  column: Int,
  power: Int,
  multiple: [Int],
  motion: [Int],
  factor: Int,
  at: Int,
) {
  require every used in at - power..at + 1 { term(multiple, used) == factor * term(motion, used) }
  decreases power + 2
  claim row_term(row, column, power, multiple, at)
    == factor * row_term(row, column, power, motion, at)

  if power >= 0 {
    row_term_scales(row, column + 1, power - 2, multiple, motion, factor, at)
  }
}

// A motion that starts at rest stays so for as long as nothing drives it.
proof fn rest_extends(row: [Int], power: Int, motion: [Int], now: Int, count: Int) {
  require term(row, 0) != 0, power >= 0, 0 <= count <= now + 1, is_motion(motion, now)
  require is_at_rest(motion, now, power), is_at_rest(apply_row(row, power, motion), now, count)
  decreases count
  claim is_at_rest(motion, now, power + count)

  if count > 0 {
    rest_extends(row, power, motion, now, count - 1)
    at = now + 1 - count
    row_term_scales(row, 1, power - 2, motion, [], 0, at)
    prove term(apply_row(row, power, motion), at) == 0
  }
}
