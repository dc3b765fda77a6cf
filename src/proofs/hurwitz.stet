// Why a step of the Routh table can't lose a root that its two rows share.
part of hurwitz

proof fn oscillation_fails(terms: [Int], u: Int, v: Int) {
  claim not (oscillates(terms, u, v) and passes(terms))

  if oscillates(terms, u, v) and passes(terms) {
    order = terms.size - 1
    sign = term(terms, order).sign()
    (upper, lower) = (top_row(terms, order), top_row(terms, order - 1))
    top_row_vanishes(terms, order, u, v)
    top_row_vanishes(terms, order - 1, u, v)
    algebra.values_scale(times(upper, sign), upper, sign, upper.size, v, -u)
    algebra.values_scale(times(lower, sign), lower, sign, lower.size, v, -u)
    shared_root_fails(times(upper, sign), times(lower, sign), v, -u)
  }
}

// The root would last to the bottom row, which is just its pivot.
proof fn shared_root_fails(upper: [Int], lower: [Int], u: Int, v: Int) {
  require term(upper, 0) != 0, lower.size <= upper.size <= lower.size + 1
  require u != 0, vanishes(upper, u, v), vanishes(lower, u, v)
  decreases upper.size + lower.size
  claim not has_positive_pivots(upper, lower)

  if term(lower, 0) > 0 {
    next = criterion.next_row(upper, lower)
    root_is_kept(upper, lower, next, u, v)
    shared_root_fails(lower, next, u, v)
  }
}

// A row starts at its highest power, so its roots are the reciprocals of those of its terms.
proof fn top_row_vanishes(terms: [Int], power: Int, u: Int, v: Int) {
  require terms.size > 0, terms.size - 2 <= power < terms.size
  claim if oscillates(terms, u, v) { vanishes(top_row(terms, power), v, -u) }

  if power >= 0 {
    row = top_row(terms, power)
    reversal_swaps(alternate(terms, power % 2), row, row.size, -u, v)
  }
}

proof fn reversal_swaps(terms: [Int], row: [Int], count: Int, u: Int, v: Int) {
  require 0 <= count <= terms.size, row.size == count
  require every at in 0..count { row[at] == terms[count - 1 - at] }
  decreases count
  claim scaled_value(row, count, v, u) == scaled_value(terms, count, u, v)

  if count > 0 {
    reversal_swaps(terms, row[1..], count - 1, u, v)
    evaluation.first_term_splits_off(row, count, v, u)
  }
}

// A root other than 0 that two rows share is a root of the row that follows them.
proof fn root_is_kept(upper: [Int], lower: [Int], next: [Int], u: Int, v: Int) {
  require 0 < lower.size <= upper.size, next.size == upper.size - 1
  require every at in 0..next.size { next[at] == cross_term(upper, lower, at + 1) }
  claim if u != 0 and vanishes(upper, u, v) and vanishes(lower, u, v) { vanishes(next, u, v) }

  rows_combine(upper, lower, next, next.size, u, v)
  evaluation.padding_scales(lower, upper.size, u, v)
}

proof fn rows_combine(upper: [Int], lower: [Int], next: [Int], count: Int, u: Int, v: Int) {
  require 0 <= count <= next.size
  require every at in 0..next.size { next[at] == cross_term(upper, lower, at + 1) }
  decreases count
  claim u * scaled_value(next, count, u, v)
    == term(lower, 0) * scaled_value(upper, count + 1, u, v)
      - term(upper, 0) * scaled_value(lower, count + 1, u, v)

  if count > 0 {
    rows_combine(upper, lower, next, count - 1, u, v)
    prove term(next, count - 1) == cross_term(upper, lower, count)
  }
}
