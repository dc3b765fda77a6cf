// Routh's criterion as a textbook has it, and what it says about a polynomial's roots. The
// program's two tables are both proved against it. None of this runs.
//
// A polynomial is a list of terms, with the constant first. A row starts at its highest power.
part proofs/criterion
part proofs/hermite
part proofs/converse
part proofs/product
part proofs/factor
part proofs/solution

import ./algebra { Whole, is_product, product_term }
import ./complex { Complex, Point, complex_value }
import ./evaluation { term }
import ./series { apply, mirror, mirrored }

// Says that the first column of the Routh table has one sign, and no zero. A zero at the top of the
// polynomial fails.
pub spec fn passes(terms: [Int]) -> Bool {
  order = terms.size - 1
  sign = term(terms, order).sign()
  sign != 0
    and has_positive_pivots(
      times(top_row(terms, order), sign),
      times(top_row(terms, order - 1), sign),
    )
}

// Says that `lower`, and each row that follows it, starts with a positive number.
pub spec fn has_positive_pivots(upper: [Int], lower: [Int]) -> Bool {
  decreases upper.size + lower.size

  if upper.size == 0 or lower.size == 0 { return true }
  lower[0] > 0 and has_positive_pivots(lower, next_row(upper, lower))
}

// Every other term, from `power` down.
pub spec fn top_row(terms: [Int], power: Int) -> [Int] {
  range_list(0, (power + 2) / 2).map(column => term(terms, power - 2 * column))
}

// A textbook divides this row by the positive pivot above it, which changes no sign.
pub spec fn next_row(upper: [Int], lower: [Int]) -> [Int] {
  range_list(0, upper.size - 1).map(column => cross_term(upper, lower, column + 1))
}

pub spec fn cross_term(upper: [Int], lower: [Int], column: Int) -> Int {
  term(lower, 0) * term(upper, column) - term(upper, 0) * term(lower, column)
}

pub spec fn times(row: [Int], factor: Int) -> [Int] { row.map(entry => entry * factor) }

// Says that every root has a negative real part.
//
// A claim can only name fractions, and a root may be irrational. So this says more than that no
// fraction is a root: in each half disc on the right, the value keeps some distance from zero.
// Fractions come as close as you like to any root there, and their values would then be too small.
pub spec fn has_decaying_roots(terms: [Int]) -> Bool {
  every reach: Whole {
    any limit: Whole { keeps_clear(terms, reach.value, limit.value) }
  }
}

// Says that |p(s)|² >= 1 / limit, wherever |s|² <= reach and the real part of s isn't negative.
pub spec fn keeps_clear(terms: [Int], reach: Int, limit: Int) -> Bool {
  every s: Point {
    if is_in_half_disc(s, reach) {
      complex_value(terms, terms.size, s).norm() * limit
        >= (s.bottom * s.bottom).power(terms.size - 1)
    }
  }
}

pub spec fn is_in_half_disc(s: Point, reach: Int) -> Bool {
  s.bottom > 0 and s.top.re >= 0 and s.top.norm() <= reach * s.bottom * s.bottom
}

// The half of Routh's theorem that safety rests on.
pub proof fn passing_means_decay(terms: [Int]) {
  require passes(terms)
  claim has_decaying_roots(terms)
  claim term(terms, 0) != 0

  prove every reach: Whole {
    any limit: Whole { keeps_clear(terms, reach.value, limit.value) }
  } by {
    limit_exists(terms, reach.value, Whole { value: limit_of(terms, reach.value) })
  }

  value_at_zero(terms, terms.size)
}

// This is what lets each factor of a polynomial have a table of its own.
pub proof fn product_passes(product: [Int], a: [Int], b: [Int]) {
  require is_product(product, a, b), product.size <= a.size + b.size - 1
  require passes(a), passes(b)
  claim passes(product)

  prove term(product, a.size + b.size - 2) == term(a, a.size - 1) * term(b, b.size - 1)

  if not passes(product) {
    now = product.size
    failing_means_weak_motion(product, now)
    product_holds_energy(product, a, b, top_rows(product).weak_motion(now), now)
  }
}

// And this is what lets one factor's table fail the whole polynomial.
pub proof fn factor_passes(product: [Int], a: [Int], b: [Int]) {
  require is_product(product, a, b), product.size == a.size + b.size - 1, passes(product)
  claim passes(a) and passes(b)

  prove term(product, a.size + b.size - 2) == term(a, a.size - 1) * term(b, b.size - 1)

  // The argument is the same for either factor.
  if not passes(a) { product_has_weak_motion(product, a, b) }
  if not passes(b) { product_has_weak_motion(product, b, a) }
}

// Up to the third order, the criterion comes to the rules that engineers know by heart.
pub proof fn low_orders(a: Int, b: Int, c: Int, d: Int) {
  require a > 0
  claim passes([a]) and passes([-a])
  claim passes([b, a]) == (b > 0)
  claim passes([c, b, a]) == (b > 0 and c > 0)
  claim passes([d, c, b, a]) == (b > 0 and d > 0 and b * c > a * d)

  prove times(top_row([b, a], 1), 1) == [a] and times(top_row([b, a], 0), 1) == [b]
  prove times(top_row([c, b, a], 2), 1) == [a, c] and times(top_row([c, b, a], 1), 1) == [b]
  prove next_row([a, c], [b]) == [b * c]
  prove times(top_row([d, c, b, a], 3), 1) == [a, c]
    and times(top_row([d, c, b, a], 2), 1) == [b, d]
  prove next_row([a, c], [b, d]) == [b * c - a * d]
  prove next_row([b, d], [b * c - a * d]) == [(b * c - a * d) * d]
  prove has_positive_pivots([a], [b]) == (b > 0)
  prove has_positive_pivots([b], [b * c]) == (b * c > 0)
  prove has_positive_pivots([b * c - a * d], [(b * c - a * d) * d]) == ((b * c - a * d) * d > 0)
}

// Says that `next` is the row that follows these two, divided by `divisor`.
pub spec fn follows(next: [Int], upper: [Int], lower: [Int], divisor: Int) -> Bool {
  next.size == upper.size - 1
    and every at in 0..next.size { next[at] * divisor == cross_term(upper, lower, at + 1) }
}

// A table may divide a row by any number, if it keeps track of the sign that each row is stored
// with.
pub proof fn division_keeps_verdict(
  upper: [Int],
  lower: [Int],
  next: [Int],
  divisor: Int,
  upper_sign: Int,
  lower_sign: Int,
  next_sign: Int,
) {
  require lower.size > 0, follows(next, upper, lower, divisor)
  require next_sign == 1 or next_sign == -1, upper_sign * lower_sign * next_sign * divisor > 0

  spec signed_lower = times(lower, lower_sign)
  claim has_positive_pivots(times(upper, upper_sign), signed_lower)
    == (lower[0] * lower_sign > 0 and has_positive_pivots(signed_lower, times(next, next_sign)))

  factor = upper_sign * lower_sign * next_sign * divisor
  next_row_scales(upper, lower, upper_sign, lower_sign)
  prove times(next_row(upper, lower), upper_sign * lower_sign)
      == times(times(next, next_sign), factor) by {
    cases next_sign == 1
  }

  prove times(signed_lower, 1) == signed_lower
  scaling_keeps_verdict(signed_lower, times(next, next_sign), 1, factor)
}

pub proof fn multiple_has_same_verdict(terms: [Int], factor: Int) {
  require factor > 0
  claim passes(times(terms, factor)) == passes(terms)

  order = terms.size - 1
  sign = term(terms, order).sign()
  top_row_scales(terms, order, factor, sign)
  top_row_scales(terms, order - 1, factor, sign)
  scaling_keeps_verdict(
    times(top_row(terms, order), sign),
    times(top_row(terms, order - 1), sign),
    factor,
    factor,
  )
}

// A test of `has_decaying_roots` itself: it notices √2, the root of s² - 2 that grows.
pub proof fn irrational_root_is_noticed() {
  claim not has_decaying_roots([-2, 0, 1])

  reach = Whole { value: 3 }
  prove every limit: Whole { not keeps_clear([-2, 0, 1], reach.value, limit.value) } by {
    near_root_is_too_small(limit.value)
  }
}
