// Why a polynomial that passes Routh's criterion has no root on the axis or to the right of it.
//
// Each row stands for a polynomial that has every other power of s. If three rows in turn have the
// values A, B and C, then A is a positive multiple of s·B plus one of C. So going up the table, two
// neighbors are never more than a right angle apart, and they're never both small. The polynomial
// is the sum of the top two, and so it isn't small either.
part of criterion

// The value of a row from `column` on, where that has this power of s. It's scaled by bottom^power.
spec fn row_value(row: [Int], column: Int, power: Int, s: Point) -> Complex {
  decreases power + 2

  if power < 0 { return Complex { re: 0, im: 0 } }
  rest = row_value(row, column + 1, power - 2, s)
  s.top.power(power).times(term(row, column)).add(rest.times(s.bottom * s.bottom))
}

spec fn limit_of(terms: [Int], reach: Int) -> Int {
  order = terms.size - 1
  sign = term(terms, order).sign()
  limit_below(
    times(top_row(terms, order), sign),
    times(top_row(terms, order - 1), sign),
    order,
    reach,
  )
}

// How much smaller the values of two rows can be than the last row's.
spec fn limit_below(upper: [Int], lower: [Int], power: Int, reach: Int) -> Int {
  decreases power

  if power <= 0 { return 1 }
  step_limit(term(upper, 0), term(lower, 0), reach)
    * limit_below(lower, next_row(upper, lower), power - 1, reach)
}

spec fn step_limit(upper_pivot: Int, lower_pivot: Int, reach: Int) -> Int {
  1 + 2 * lower_pivot * lower_pivot + 2 * upper_pivot * upper_pivot * reach
}

// Says that a and b are at most a right angle apart, and aren't both small.
spec fn is_sound_pair(a: Complex, b: Complex, d: Int, power: Int, limit: Int) -> Bool {
  a.dot(b) >= 0 and limit > 0 and (a.norm() + d * d * b.norm()) * limit >= (d * d).power(power)
}

proof fn limit_exists(terms: [Int], reach: Int, found: Whole) {
  require passes(terms), found.value == limit_of(terms, reach)
  claim any limit: Whole { keeps_clear(terms, reach, limit.value) }

  prove every s: Point {
    if is_in_half_disc(s, reach) {
      complex_value(terms, terms.size, s).norm() * found.value
        >= (s.bottom * s.bottom).power(terms.size - 1)
    }
  } by {
    value_is_large(terms, reach, s)
  }
}

proof fn value_is_large(terms: [Int], reach: Int, s: Point) {
  require passes(terms), is_in_half_disc(s, reach)
  claim complex_value(terms, terms.size, s).norm() * limit_of(terms, reach)
    >= (s.bottom * s.bottom).power(terms.size - 1)

  order = terms.size - 1
  sign = term(terms, order).sign()
  upper = times(top_row(terms, order), sign)
  lower = times(top_row(terms, order - 1), sign)
  rows_are_sound(upper, lower, order, reach, s)
  rows_add_up(terms, sign, upper, 0, lower, 0, order, s)
  sum_is_large(
    row_value(upper, 0, order, s),
    row_value(lower, 0, order - 1, s),
    complex_value(terms, terms.size, s),
    sign,
    s.bottom,
    order,
    limit_of(terms, reach),
  )
}

proof fn sum_is_large(
  a: Complex,
  b: Complex,
  sum: Complex,
  sign: Int,
  d: Int,
  power: Int,
  limit: Int,
) {
  require is_sound_pair(a, b, d, power, limit), d > 0, sign == 1 or sign == -1
  require sum.times(sign) == a.add(b.times(d))
  claim sum.norm() * limit >= (d * d).power(power)

  prove sum.norm() == a.norm() + d * d * b.norm() + 2 * d * a.dot(b)
}

// Says that from `column` on, the row has every other term from `power` down, times `sign`.
spec fn holds_terms(row: [Int], column: Int, terms: [Int], power: Int, sign: Int) -> Bool {
  every at in column..column + (power + 2) / 2 {
    term(row, at) == term(terms, power - 2 * (at - column)) * sign
  }
}

proof fn rows_add_up(
  terms: [Int],
  sign: Int,
  upper: [Int],
  upper_at: Int,
  lower: [Int],
  lower_at: Int,
  power: Int,
  s: Point,
) {
  require power >= -1
  require holds_terms(upper, upper_at, terms, power, sign)
  require holds_terms(lower, lower_at, terms, power - 1, sign)
  decreases power + 1
  claim complex_value(terms, power + 1, s).times(sign) == row_value(upper, upper_at, power, s)
    .add(row_value(lower, lower_at, power - 1, s).times(s.bottom))

  if power >= 0 {
    rows_add_up(terms, sign, lower, lower_at, upper, upper_at + 1, power - 1, s)
  }
}

proof fn rows_are_sound(upper: [Int], lower: [Int], power: Int, reach: Int, s: Point) {
  require power >= 0, upper.size == power / 2 + 1, lower.size == (power + 1) / 2
  require upper[0] > 0, has_positive_pivots(upper, lower), is_in_half_disc(s, reach)
  decreases power
  claim is_sound_pair(
    row_value(upper, 0, power, s),
    row_value(lower, 0, power - 1, s),
    s.bottom,
    power,
    limit_below(upper, lower, power, reach),
  )

  if power > 0 {
    next = next_row(upper, lower)
    rows_are_sound(lower, next, power - 1, reach, s)
    tails_combine(upper, lower, 0, power - 2, s)
    a = row_value(upper, 0, power, s)
    b = row_value(lower, 0, power - 1, s)
    c = row_value(next, 0, power - 2, s)
    prove is_step(a, b, c, upper[0], lower[0], s)
    step_is_sound(
      a,
      b,
      c,
      upper[0],
      lower[0],
      s,
      power,
      reach,
      limit_below(lower, next, power - 1, reach),
    )
  }
}

// Says that c comes from a and b as a row does from the two above it.
spec fn is_step(a: Complex, b: Complex, c: Complex, a_pivot: Int, b_pivot: Int, s: Point) -> Bool {
  a.times(b_pivot) == b.mul(s.top).times(a_pivot).add(c.times(s.bottom * s.bottom))
}

proof fn tails_combine(upper: [Int], lower: [Int], column: Int, power: Int, s: Point) {
  require column >= 0, power >= -2
  require upper.size == column + (power + 4) / 2, lower.size == column + (power + 3) / 2
  decreases power + 2
  claim row_value(upper, column + 1, power, s).times(term(lower, 0))
    == row_value(lower, column + 1, power - 1, s)
      .mul(s.top)
      .times(term(upper, 0))
      .add(row_value(next_row(upper, lower), column, power, s))

  if power >= 0 {
    tails_combine(upper, lower, column + 1, power - 2, s)
    prove term(next_row(upper, lower), column) == cross_term(upper, lower, column + 1)
  }
}

proof fn step_is_sound(
  a: Complex,
  b: Complex,
  c: Complex,
  a_pivot: Int,
  b_pivot: Int,
  s: Point,
  power: Int,
  reach: Int,
  limit: Int,
) {
  require a_pivot > 0, b_pivot > 0, power > 0, is_in_half_disc(s, reach)
  require is_step(a, b, c, a_pivot, b_pivot, s), is_sound_pair(b, c, s.bottom, power - 1, limit)
  claim is_sound_pair(a, b, s.bottom, power, step_limit(a_pivot, b_pivot, reach) * limit)

  square = s.bottom * s.bottom
  angle_is_kept(a, b, c, a_pivot, b_pivot, s)
  size_is_kept(a, b, c, a_pivot, b_pivot, s, reach)
  below = b.norm() + square * c.norm()
  mul_monotonic(square.power(power - 1), below * limit, square)
}

proof fn angle_is_kept(a: Complex, b: Complex, c: Complex, a_pivot: Int, b_pivot: Int, s: Point) {
  require a_pivot > 0, b_pivot > 0, s.top.re >= 0, b.dot(c) >= 0
  require is_step(a, b, c, a_pivot, b_pivot, s)
  claim a.dot(b) >= 0

  square = s.bottom * s.bottom
  prove a.dot(b) * b_pivot == a_pivot * s.top.re * b.norm() + square * b.dot(c)
}

proof fn size_is_kept(
  a: Complex,
  b: Complex,
  c: Complex,
  a_pivot: Int,
  b_pivot: Int,
  s: Point,
  reach: Int,
) {
  require is_in_half_disc(s, reach), is_step(a, b, c, a_pivot, b_pivot, s)

  spec square = s.bottom * s.bottom
  claim step_limit(a_pivot, b_pivot, reach) > 0
  claim square * (b.norm() + square * c.norm())
    <= (a.norm() + square * b.norm()) * step_limit(a_pivot, b_pivot, reach)

  prove reach >= 0
  first = a.times(b_pivot)
  second = b.mul(s.top).times(a_pivot)
  difference_is_small(first, second, c.times(square))
  prove second.norm() == s.top.norm() * (a_pivot * a_pivot * b.norm())
  mul_nonnegative(a_pivot * a_pivot, b.norm())
  mul_monotonic(s.top.norm(), reach * square, a_pivot * a_pivot * b.norm())
  mul_nonnegative(a_pivot * a_pivot, reach)
  mul_nonnegative(a.norm(), 1 + 2 * a_pivot * a_pivot * reach)
  mul_nonnegative(square, b.norm())
  mul_nonnegative(square * b.norm(), b_pivot * b_pivot)
}

proof fn difference_is_small(a: Complex, b: Complex, difference: Complex) {
  require a == b.add(difference)
  claim difference.norm() <= 2 * a.norm() + 2 * b.norm()

  // This is the gap between the two sides.
  prove a.add(b).norm() >= 0
}

proof fn value_at_zero(terms: [Int], count: Int) {
  require count > 0

  spec zero = Complex { re: 0, im: 0 }

  decreases count

  claim complex_value(terms, count, Point { top: zero, bottom: 1 })
    == Complex { re: term(terms, 0), im: 0 }

  if count > 1 { value_at_zero(terms, count - 1) }
}

proof fn scaling_keeps_verdict(upper: [Int], lower: [Int], a: Int, b: Int) {
  require a > 0, b > 0
  decreases upper.size + lower.size
  claim has_positive_pivots(times(upper, a), times(lower, b)) == has_positive_pivots(upper, lower)

  if upper.size > 0 and lower.size > 0 {
    next_row_scales(upper, lower, a, b)
    scaling_keeps_verdict(lower, next_row(upper, lower), b, a * b)
  }
}

pub proof fn next_row_scales(upper: [Int], lower: [Int], a: Int, b: Int) {
  claim next_row(times(upper, a), times(lower, b)) == times(next_row(upper, lower), a * b)

  prove every at in 0..upper.size {
    cross_term(times(upper, a), times(lower, b), at) == cross_term(upper, lower, at) * (a * b)
  }
}

proof fn top_row_scales(terms: [Int], power: Int, a: Int, b: Int) {
  claim times(top_row(times(terms, a), power), b) == times(times(top_row(terms, power), b), a)

  prove every column in 0..(power + 2) / 2 {
    term(times(terms, a), power - 2 * column) == term(terms, power - 2 * column) * a
  }
}

// Fractions that come ever closer to √2, from Pell's equation.
spec fn near_root_of_two(steps: Int) -> Point {
  decreases steps
  claim result.bottom > max(steps, 0) and result.top.re > 0 and result.top.im == 0
  claim result.top.re * result.top.re == 2 * result.bottom * result.bottom + 1

  if steps <= 0 { return Point { top: Complex { re: 3, im: 0 }, bottom: 2 } }
  last = near_root_of_two(steps - 1)
  Point {
    top: Complex { re: 3 * last.top.re + 4 * last.bottom, im: 0 },
    bottom: 2 * last.top.re + 3 * last.bottom,
  }
}

proof fn near_root_is_too_small(limit: Int) {
  claim not keeps_clear([-2, 0, 1], 3, limit)

  s = near_root_of_two(limit)
  prove complex_value([-2, 0, 1], 3, s) == Complex { re: 1, im: 0 }
}
