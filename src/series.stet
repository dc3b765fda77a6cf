// A polynomial times a power series, of which only the first terms are kept. None of this runs.
import ./algebra { first_terms_times, is_product, product_term }
import ./evaluation { term }

// The result has as many terms as the series.
pub spec fn apply(terms: [Int], series: [Int]) -> [Int] {
  claim result.size == series.size

  first_terms_times(terms, terms.size, series, series.size)
}

// Puts -s in for s.
pub spec fn mirror(terms: [Int]) -> [Int] {
  claim result.size == terms.size

  range_list(0, terms.size).map(power => mirrored(term(terms, power), power))
}

pub spec fn mirrored(value: Int, power: Int) -> Int {
  if power % 2 == 0 { value } else { -value }
}

pub proof fn order_is_free(a: [Int], b: [Int], series: [Int]) {
  claim apply(a, apply(b, series)) == apply(b, apply(a, series))

  prove every at in 0..series.size {
    apply(a, apply(b, series))[at] == apply(b, apply(a, series))[at]
  } by {
    first_terms_commute(a, a.size, b, series, at)
  }
}

pub proof fn product_applies_both(product: [Int], a: [Int], b: [Int], series: [Int]) {
  require is_product(product, a, b), product.size == a.size + b.size - 1
  claim apply(product, series) == apply(a, apply(b, series))

  prove every at in 0..series.size {
    apply(product, series)[at] == apply(a, apply(b, series))[at]
  } by {
    first_terms_associate(product, a, a.size, b, series, at)
  }
}

pub proof fn mirrors_multiply(product: [Int], a: [Int], b: [Int]) {
  require is_product(product, a, b)
  claim is_product(mirror(product), mirror(a), mirror(b))

  prove every power in 0..product.size + a.size + b.size {
    term(mirror(product), power) == product_term(mirror(a), 0, a.size, mirror(b), power)
  } by {
    first_terms_mirror(a, a.size, b, power)
  }
}

proof fn first_terms_mirror(a: [Int], used: Int, b: [Int], power: Int) {
  require power >= 0
  decreases used
  claim product_term(mirror(a), 0, used, mirror(b), power)
    == mirrored(product_term(a, 0, used, b, power), power)

  if used > 0 {
    first_terms_mirror(a, used - 1, b, power)
    rest = power - (used - 1)
    prove term(mirror(a), used - 1) == mirrored(term(a, used - 1), used - 1)
    prove term(mirror(b), rest) == mirrored(term(b, rest), rest)
  }
}

proof fn first_terms_commute(a: [Int], used: Int, b: [Int], series: [Int], at: Int) {
  require used >= 0, 0 <= at < series.size

  spec now = first_terms_times(a, used, series, series.size)

  decreases used

  claim product_term(a, 0, used, apply(b, series), at) == product_term(b, 0, b.size, now, at)

  if used == 0 {
    zeros_give_zero(b, b.size, now, at)
  } else {
    before = first_terms_times(a, used - 1, series, series.size)
    first_terms_commute(a, used - 1, b, series, at)
    series_add(b, b.size, now, before, series, term(a, used - 1), used - 1, at)
  }
}

proof fn first_terms_associate(
  product: [Int],
  a: [Int],
  used: Int,
  b: [Int],
  series: [Int],
  at: Int,
) {
  require used >= 0, 0 <= at < series.size, product.size >= used + b.size - 1
  require every power in 0..product.size {
    term(product, power) == product_term(a, 0, used, b, power)
  }

  decreases used
  claim product_term(product, 0, product.size, series, at)
    == product_term(a, 0, used, apply(b, series), at)

  if used == 0 {
    zeros_give_zero(product, product.size, series, at)
  } else {
    before = first_terms_times(a, used - 1, b, product.size)
    first_terms_associate(before, a, used - 1, b, series, at)
    polynomials_add(product, before, b, term(a, used - 1), used - 1, product.size, series, at)
    applied_term(b, series, at - (used - 1))
  }
}

proof fn applied_term(terms: [Int], series: [Int], at: Int) {
  require at < series.size
  claim term(apply(terms, series), at) == product_term(terms, 0, terms.size, series, at)
}

proof fn zeros_give_zero(a: [Int], used: Int, b: [Int], at: Int) {
  require every power in 0..used { term(a, power) == 0 or term(b, at - power) == 0 }
  decreases used
  claim product_term(a, 0, used, b, at) == 0

  if used > 0 { zeros_give_zero(a, used - 1, b, at) }
}

proof fn series_add(
  terms: [Int],
  used: Int,
  sum: [Int],
  a: [Int],
  b: [Int],
  factor: Int,
  shift: Int,
  at: Int,
) {
  require shift >= 0
  require every power in 0..at + 1 {
    term(sum, power) == term(a, power) + factor * term(b, power - shift)
  }

  decreases used
  claim product_term(terms, 0, used, sum, at)
    == product_term(terms, 0, used, a, at) + factor * product_term(terms, 0, used, b, at - shift)

  if used > 0 { series_add(terms, used - 1, sum, a, b, factor, shift, at) }
}

proof fn polynomials_add(
  sum: [Int],
  a: [Int],
  b: [Int],
  factor: Int,
  shift: Int,
  used: Int,
  series: [Int],
  at: Int,
) {
  require shift >= 0
  require every power in 0..used {
    term(sum, power) == term(a, power) + factor * term(b, power - shift)
  }

  decreases used
  claim product_term(sum, 0, used, series, at)
    == product_term(a, 0, used, series, at)
      + factor * product_term(b, 0, min(used - shift, b.size), series, at - shift)

  if used > 0 {
    polynomials_add(sum, a, b, factor, shift, used - 1, series, at)
  }
}
