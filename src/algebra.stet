// What it means to add and multiply polynomials, as lists of terms with the constant first. Zeros
// at the top make no difference. None of this runs.
import ./evaluation { scaled_value, term }

// A whole number of any size.
pub spec data Whole { value: Int }

pub spec fn is_sum(sum: [Int], a: [Int], b: [Int]) -> Bool {
  every power in 0..sum.size + a.size + b.size {
    term(sum, power) == term(a, power) + term(b, power)
  }
}

pub spec fn is_multiple(multiple: [Int], a: [Int], factor: Int) -> Bool {
  every power in 0..multiple.size + a.size { term(multiple, power) == term(a, power) * factor }
}

pub spec fn is_product(product: [Int], a: [Int], b: [Int]) -> Bool {
  every power in 0..product.size + a.size + b.size {
    term(product, power) == product_term(a, 0, a.size, b, power)
  }
}

pub spec fn product_of(a: [Int], b: [Int]) -> [Int] {
  claim is_product(result, a, b) by { product_is_whole(result, a, b) }

  first_terms_times(a, a.size, b, a.size + b.size)
}

// What the terms of `a` in from..to give to one term of the product.
pub spec fn product_term(a: [Int], from: Int, to: Int, b: [Int], power: Int) -> Int {
  decreases to - from

  if to <= from { return 0 }
  product_term(a, from, to - 1, b, power) + term(a, to - 1) * term(b, power - (to - 1))
}

pub spec fn whole_value(terms: [Int], x: Int) -> Int { scaled_value(terms, terms.size, x, 1) }

pub proof fn values_add(sum: [Int], a: [Int], b: [Int], count: Int, u: Int, v: Int) {
  require is_sum(sum, a, b)
  decreases count
  claim scaled_value(sum, count, u, v)
    == scaled_value(a, count, u, v) + scaled_value(b, count, u, v)

  if count > 0 { values_add(sum, a, b, count - 1, u, v) }
}

pub proof fn values_scale(multiple: [Int], a: [Int], factor: Int, count: Int, u: Int, v: Int) {
  require is_multiple(multiple, a, factor)
  decreases count
  claim scaled_value(multiple, count, u, v) == scaled_value(a, count, u, v) * factor

  if count > 0 { values_scale(multiple, a, factor, count - 1, u, v) }
}

pub proof fn values_multiply(
  product: [Int],
  a: [Int],
  b: [Int],
  a_count: Int,
  b_count: Int,
  u: Int,
  v: Int,
) {
  require is_product(product, a, b), a_count >= a.size, b_count >= b.size, b_count > 0
  claim scaled_value(product, a_count + b_count - 1, u, v)
    == scaled_value(a, a_count, u, v) * scaled_value(b, b_count, u, v)

  count = a_count + b_count - 1
  whole = first_terms_times(a, a_count, b, count)
  prove every power in 0..count { term(product, power) == term(whole, power) }

  first_terms_multiply(a, a_count, b, b_count, u, v)
}

pub proof fn whole_values_add(sum: [Int], a: [Int], b: [Int], x: Int) {
  require is_sum(sum, a, b)
  claim whole_value(sum, x) == whole_value(a, x) + whole_value(b, x)

  count = sum.size + a.size + b.size
  values_add(sum, a, b, count, x, 1)
  padding_keeps_whole_value(sum, count, x)
}

pub proof fn whole_values_scale(multiple: [Int], a: [Int], factor: Int, x: Int) {
  require is_multiple(multiple, a, factor)
  claim whole_value(multiple, x) == whole_value(a, x) * factor

  count = multiple.size + a.size
  values_scale(multiple, a, factor, count, x, 1)
  padding_keeps_whole_value(multiple, count, x)
}

pub proof fn whole_values_multiply(product: [Int], a: [Int], b: [Int], x: Int) {
  require is_product(product, a, b)
  claim whole_value(product, x) == whole_value(a, x) * whole_value(b, x)

  b_count = product.size + b.size + 1
  values_multiply(product, a, b, a.size, b_count, x, 1)
  padding_keeps_whole_value(product, a.size + b_count - 1, x)
}

pub proof fn padding_keeps_whole_value(terms: [Int], count: Int, x: Int) {
  require count >= terms.size
  decreases count
  claim scaled_value(terms, count, x, 1) == whole_value(terms, x)

  if count > terms.size { padding_keeps_whole_value(terms, count - 1, x) }
}

// The first `count` terms of the product of `b` and the first `used` terms of `a`.
pub spec fn first_terms_times(a: [Int], used: Int, b: [Int], count: Int) -> [Int] {
  range_list(0, count).map(power => product_term(a, 0, used, b, power))
}

proof fn first_terms_multiply(a: [Int], used: Int, b: [Int], b_count: Int, u: Int, v: Int) {
  require used >= 0, b_count >= b.size, b_count > 0

  spec count = used + b_count - 1

  decreases used

  claim scaled_value(first_terms_times(a, used, b, count), count, u, v)
    == scaled_value(a, used, u, v) * scaled_value(b, b_count, u, v)

  now = first_terms_times(a, used, b, count)
  if used == 0 {
    values_scale(now, [], 0, count, u, v)
  } else {
    before = first_terms_times(a, used - 1, b, count)
    first_terms_multiply(a, used - 1, b, b_count, u, v)
    equal_terms(before, first_terms_times(a, used - 1, b, count - 1), count - 1, u, v)
    product_ends(a, used - 1, b, count - 1)
    prove term(before, count - 1) == 0
    shifted_values_add(now, before, b, term(a, used - 1), used - 1, count, u, v)
  }
}

proof fn shifted_values_add(
  sum: [Int],
  a: [Int],
  b: [Int],
  factor: Int,
  shift: Int,
  count: Int,
  u: Int,
  v: Int,
) {
  require shift >= 0
  require every power in 0..count {
    term(sum, power) == term(a, power) + factor * term(b, power - shift)
  }

  decreases count
  claim scaled_value(sum, count, u, v)
    == scaled_value(a, count, u, v) + factor * u.power(shift) * scaled_value(b, count - shift, u, v)

  if count > 0 {
    shifted_values_add(sum, a, b, factor, shift, count - 1, u, v)
    prove term(sum, count - 1) == term(a, count - 1) + factor * term(b, count - 1 - shift)
    if count > shift { power_of_sum(u, shift, count - 1 - shift) }
  }
}

proof fn equal_terms(a: [Int], b: [Int], count: Int, u: Int, v: Int) {
  require every power in 0..count { term(a, power) == term(b, power) }
  decreases count
  claim scaled_value(a, count, u, v) == scaled_value(b, count, u, v)

  if count > 0 { equal_terms(a, b, count - 1, u, v) }
}

pub proof fn product_is_whole(product: [Int], a: [Int], b: [Int]) {
  require a.size == 0 or product.size >= a.size + b.size - 1
  require every power in 0..product.size { product[power] == product_term(a, 0, a.size, b, power) }
  claim is_product(product, a, b)
}

pub proof fn top_terms_multiply(product: [Int], a: [Int], b: [Int]) {
  require is_product(product, a, b)
  claim term(product, a.size + b.size - 2) == term(a, a.size - 1) * term(b, b.size - 1)
}

pub proof fn trimming_keeps_product(product: [Int], a: [Int], trimmed: [Int], b: [Int]) {
  require is_product(product, a, b), is_multiple(trimmed, a, 1), trimmed.size <= a.size
  claim is_product(product, trimmed, b)
}

// `a` may differ from `before` at `from`, but not above it.
pub proof fn lowest_term_joins(a: [Int], before: [Int], from: Int, to: Int, b: [Int], power: Int) {
  require from < to, every at in from + 1..to { term(a, at) == term(before, at) }
  decreases to - from
  claim product_term(a, from, to, b, power)
    == product_term(before, from + 1, to, b, power) + term(a, from) * term(b, power - from)

  if to > from + 1 { lowest_term_joins(a, before, from, to - 1, b, power) }
}

proof fn product_ends(a: [Int], used: Int, b: [Int], power: Int) {
  decreases used
  claim if power >= used + b.size - 1 { product_term(a, 0, used, b, power) == 0 }

  if used > 0 { product_ends(a, used - 1, b, power) }
}

// Polynomials that agree at every whole number agree at every fraction.
pub proof fn whole_values_decide(a: [Int], b: [Int], count: Int, u: Int, v: Int) {
  require count >= 0
  require every x: Whole {
    scaled_value(a, count, x.value, 1) == scaled_value(b, count, x.value, 1)
  }

  claim scaled_value(a, count, u, v) == scaled_value(b, count, u, v)

  difference = range_list(0, count).map(power => term(a, power) - term(b, power))
  prove every x: Whole { whole_value(difference, x.value) == 0 } by {
    shifted_values_add(difference, a, b, -1, 0, count, x.value, 1)
  }

  only_zero_always_vanishes(difference)
  prove every power in 0..count { term(a, power) == term(b, power) }
}

// A root divides the constant term, so that's zero if there's a larger root.
proof fn only_zero_always_vanishes(terms: [Int]) {
  require every x: Whole { x.value <= 0 or whole_value(terms, x.value) == 0 }
  decreases terms.size
  claim every power in 0..terms.size { terms[power] == 0 }

  if terms.size > 0 {
    large = Whole { value: max(terms[0], -terms[0]) + 1 }
    constant_splits_off(terms, large.value)
    prove whole_value(terms, large.value) == 0
    prove every x: Whole { x.value <= 0 or whole_value(terms[1..], x.value) == 0 } by {
      constant_splits_off(terms, x.value)
    }

    only_zero_always_vanishes(terms[1..])
  }
}

// No whole root is above this, unless the polynomial is zero.
pub spec fn root_bound(terms: [Int]) -> Int {
  decreases terms.size

  if terms.size == 0 { 0 } else { max(max(terms[0], -terms[0]), root_bound(terms[1..])) }
}

pub proof fn no_root_is_large(terms: [Int], x: Int) {
  require term(terms, terms.size - 1) != 0
  decreases terms.size
  claim x <= root_bound(terms) or whole_value(terms, x) != 0

  constant_splits_off(terms, x)
  if terms.size > 1 { no_root_is_large(terms[1..], x) }
}

proof fn constant_splits_off(terms: [Int], x: Int) {
  require terms.size > 0
  claim whole_value(terms, x) == terms[0] + x * whole_value(terms[1..], x)

  evaluation.first_term_splits_off(terms, terms.size, x, 1)
  power_of_power(2, 0, terms.size - 1)  // Any power of 1, which is 2^0, is 1.
}
