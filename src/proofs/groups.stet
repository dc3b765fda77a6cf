// Why the whole polynomial passes at a gain just if each group's does.
//
// `mul` only says what a product is at gains that are whole numbers. But two polynomials that agree
// at all of those have the same terms, and so they agree at fractions too.
part of reduction

// The coefficients in s at the gain u/v, times v^(count - 1).
spec fn scaled_terms(polynomial: Bivariate, count: Int, u: Int, v: Int) -> [Int] {
  polynomial.coefficients.map(in_gain => scaled_value(numbers(in_gain), count, u, v))
}

spec fn numbers_at(polynomial: Bivariate, power: Int) -> [Int] {
  claim result.size <= most_terms(polynomial)

  if polynomial.coefficients.get(power) is some(in_gain) { numbers(in_gain) } else { [] }
}

// What the first `used` coefficients of `a` give to one of the product's, as terms in the gain.
spec fn product_numbers(a: Bivariate, used: Int, b: Bivariate, power: Int) -> [Int] {
  decreases used

  if used <= 0 { return [] }
  before = product_numbers(a, used - 1, b, power)
  added = algebra.product_of(numbers_at(a, used - 1), numbers_at(b, power - (used - 1)))
  range_list(0, before.size + added.size).map(at => term(before, at) + term(added, at))
}

spec fn is_product_at_whole_gains(product: Bivariate, a: Bivariate, b: Bivariate) -> Bool {
  every place: Place {
    is_product(product.terms(place), a.terms(place), b.terms(place))
  }
}

// Says that the highest power of s doesn't drop out at any whole gain that's large enough.
spec fn has_top_term(polynomial: Bivariate) -> Bool {
  any bound: Whole { keeps_order_above(polynomial, bound) }
}

spec fn keeps_order_above(polynomial: Bivariate, bound: Whole) -> Bool {
  every place: Place {
    place.first() <= bound.value or term(polynomial.terms(place), polynomial.degree()) != 0
  }
}

proof fn top_term_stays(polynomial: Bivariate) {
  require not polynomial.leading().leading().is_zero()
  claim has_top_term(polynomial)

  top = numbers_at(polynomial, polynomial.degree())
  bound = Whole { value: algebra.root_bound(top) }
  prove every place: Place {
    place.first() <= bound.value or term(polynomial.terms(place), polynomial.degree()) != 0
  } by {
    algebra.no_root_is_large(top, place.first())
  }
}

proof fn orders_add(product: Bivariate, a: Bivariate, b: Bivariate) {
  require is_product_at_whole_gains(product, a, b), has_top_term(a), has_top_term(b)
  require product.coefficients.size <= max(a.coefficients.size + b.coefficients.size - 1, 0)
  claim product.degree() == a.degree() + b.degree() and has_top_term(product)

  prove every first: Whole, second: Whole {
    if keeps_order_above(a, first) and keeps_order_above(b, second) {
      product.degree() == a.degree() + b.degree() and has_top_term(product)
    }
  } by {
    orders_add_above(product, a, b, Whole { value: max(first.value, second.value) })
  }
}

proof fn orders_add_above(product: Bivariate, a: Bivariate, b: Bivariate, bound: Whole) {
  require is_product_at_whole_gains(product, a, b)
  require keeps_order_above(a, bound), keeps_order_above(b, bound)
  require product.coefficients.size <= max(a.coefficients.size + b.coefficients.size - 1, 0)
  claim product.degree() == a.degree() + b.degree() and keeps_order_above(product, bound)

  prove every place: Place {
    place.first() <= bound.value or term(product.terms(place), a.degree() + b.degree()) != 0
  } by {
    algebra.top_terms_multiply(product.terms(place), a.terms(place), b.terms(place))
  }

  large = Place { numbers: [bound.value + 1] }
  prove term(product.terms(large), a.degree() + b.degree()) != 0
}

proof fn product_passes_at(product: Bivariate, a: Bivariate, b: Bivariate, gain: Ratio) {
  require is_product_at_whole_gains(product, a, b)
  require product.coefficients.size == a.coefficients.size + b.coefficients.size - 1
  claim passes(terms_at(product, gain)) == (passes(terms_at(a, gain)) and passes(terms_at(b, gain)))

  (u, v) = (gain.numerator.value(), gain.denominator.value())
  (a_count, b_count) = (most_terms(a), most_terms(product) + most_terms(b) + 1)
  whole = scaled_terms(product, a_count + b_count - 1, u, v)
  (first, second) = (scaled_terms(a, a_count, u, v), scaled_terms(b, b_count, u, v))
  prove every power in 0..whole.size + first.size + second.size {
    term(whole, power) == product_term(first, 0, first.size, second, power)
  } by {
    coefficient_at_fraction(product, a, a_count, b, b_count, power, u, v)
  }

  padding_keeps_verdict(b, b_count, gain)
  padding_keeps_verdict(product, a_count + b_count - 1, gain)
  padding_keeps_verdict(a, a_count, gain)
  if passes(first) and passes(second) { criterion.product_passes(whole, first, second) }
  if passes(whole) { criterion.factor_passes(whole, first, second) }
}

proof fn padding_keeps_verdict(polynomial: Bivariate, count: Int, gain: Ratio) {
  require count >= most_terms(polynomial)

  spec (u, v) = (gain.numerator.value(), gain.denominator.value())
  claim passes(scaled_terms(polynomial, count, u, v)) == passes(terms_at(polynomial, gain))

  most = most_terms(polynomial)
  factor = v.power(count - most)
  prove every at, in_gain in polynomial.coefficients {
    scaled_terms(polynomial, count, u, v)[at] == terms_at(polynomial, gain)[at] * factor
  } by {
    evaluation.padding_scales(numbers(in_gain), count, u, v)
    evaluation.padding_scales(numbers(in_gain), most, u, v)
    power_of_sum(v, most - in_gain.coefficients.size, count - most)
  }

  prove scaled_terms(polynomial, count, u, v) == criterion.times(terms_at(polynomial, gain), factor)
  criterion.multiple_has_same_verdict(terms_at(polynomial, gain), factor)
}

proof fn coefficient_at_fraction(
  product: Bivariate,
  a: Bivariate,
  a_count: Int,
  b: Bivariate,
  b_count: Int,
  power: Int,
  u: Int,
  v: Int,
) {
  spec count = a_count + b_count - 1

  require is_product_at_whole_gains(product, a, b)
  require 0 <= power < product.coefficients.size + a.coefficients.size + b.coefficients.size
  require a_count >= most_terms(a), b_count > most_terms(b), count >= most_terms(product)

  claim term(scaled_terms(product, count, u, v), power) == product_term(
    scaled_terms(a, a_count, u, v),
    0,
    a.coefficients.size,
    scaled_terms(b, b_count, u, v),
    power,
  )

  found = numbers_at(product, power)
  expected = product_numbers(a, a.coefficients.size, b, power)
  prove every x: Whole {
    scaled_value(found, count, x.value, 1) == scaled_value(expected, count, x.value, 1)
  } by {
    place = Place { numbers: [x.value] }
    terms_at_whole_gain(product, count, place)
    terms_at_whole_gain(a, a_count, place)
    terms_at_whole_gain(b, b_count, place)
    prove is_product(product.terms(place), a.terms(place), b.terms(place))
    scaled_term(product, count, power, x.value, 1)
    numbers_multiply(a, a_count, a.coefficients.size, b, b_count, power, x.value, 1)
  }

  algebra.whole_values_decide(found, expected, count, u, v)
  numbers_multiply(a, a_count, a.coefficients.size, b, b_count, power, u, v)
}

proof fn terms_at_whole_gain(polynomial: Bivariate, count: Int, place: Place) {
  require count >= most_terms(polynomial)
  claim polynomial.terms(place) == scaled_terms(polynomial, count, place.first(), 1)

  prove every in_gain in polynomial.coefficients {
    in_gain.at(place) == scaled_value(numbers(in_gain), count, place.first(), 1)
  } by {
    algebra.padding_keeps_whole_value(numbers(in_gain), count, place.first())
  }
}

proof fn scaled_term(polynomial: Bivariate, count: Int, power: Int, u: Int, v: Int) {
  claim term(scaled_terms(polynomial, count, u, v), power)
    == scaled_value(numbers_at(polynomial, power), count, u, v)
}

proof fn numbers_multiply(
  a: Bivariate,
  a_count: Int,
  used: Int,
  b: Bivariate,
  b_count: Int,
  power: Int,
  u: Int,
  v: Int,
) {
  require a_count >= most_terms(a), b_count > most_terms(b)

  spec count = a_count + b_count - 1
  spec sum = product_numbers(a, used, b, power)

  decreases used

  claim scaled_value(sum, count, u, v)
    == product_term(scaled_terms(a, a_count, u, v), 0, used, scaled_terms(b, b_count, u, v), power)

  if used <= 0 {
    algebra.values_scale([], [], 0, count, u, v)
  } else {
    (first, second) = (numbers_at(a, used - 1), numbers_at(b, power - (used - 1)))
    added = algebra.product_of(first, second)
    numbers_multiply(a, a_count, used - 1, b, b_count, power, u, v)
    algebra.values_multiply(added, first, second, a_count, b_count, u, v)
    algebra.values_add(sum, product_numbers(a, used - 1, b, power), added, count, u, v)
    scaled_term(a, a_count, used - 1, u, v)
  }
}
