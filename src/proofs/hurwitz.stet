// Why a step of the Routh table can't lose a root that its two rows share.
part of hurwitz

spec fn cross_term(upper: [Int], lower: [Int], column: Int) -> Int {
  term(lower, 0) * term(upper, column) - term(upper, 0) * term(lower, column)
}

// A root other than 0 that two rows share is a root of the row that follows them.
proof fn root_is_kept(upper: [Int], lower: [Int], next: [Int], divisor: Int, u: Int, v: Int) {
  require 0 < lower.size <= upper.size, next.size == upper.size - 1
  require next.size == 0 or divisor != 0
  require every at in 0..next.size { next[at] * divisor == cross_term(upper, lower, at + 1) }
  claim if u != 0 and vanishes(upper, u, v) and vanishes(lower, u, v) { vanishes(next, u, v) }

  rows_combine(upper, lower, next, divisor, next.size, u, v)
  padding_keeps_root(lower, upper.size, u, v)
}

proof fn rows_combine(
  upper: [Int],
  lower: [Int],
  next: [Int],
  divisor: Int,
  count: Int,
  u: Int,
  v: Int,
) {
  require 0 <= count <= next.size
  require every at in 0..next.size { next[at] * divisor == cross_term(upper, lower, at + 1) }
  decreases count
  claim divisor * u * scaled_value(next, count, u, v)
    == term(lower, 0) * scaled_value(upper, count + 1, u, v)
      - term(upper, 0) * scaled_value(lower, count + 1, u, v)

  if count > 0 {
    rows_combine(upper, lower, next, divisor, count - 1, u, v)
    prove term(next, count - 1) * divisor == cross_term(upper, lower, count)
  }
}

proof fn padding_keeps_root(terms: [Int], count: Int, u: Int, v: Int) {
  require count >= terms.size
  decreases count
  claim if vanishes(terms, u, v) { scaled_value(terms, count, u, v) == 0 }

  if count > terms.size { padding_keeps_root(terms, count - 1, u, v) }
}
