// The value of a polynomial at a fraction.
import big { Integer }
import ./algebra { is_product }
import ./integers { integer }
import ./polynomial { Bivariate, Place, Ring, Univariate }
import ./ratio { Ratio, lies_below }

// Returns the value at x, times a power of x's denominator that keeps it whole.
pub fn scaled_value_at(polynomial: Univariate, x: Ratio) -> Integer {
  claim result.value() == value_at(polynomial, x)

  add_terms(polynomial, polynomial.coefficients.size, x)
}

fn add_terms(polynomial: Univariate, count: Size, x: Ratio) -> Integer {
  spec terms = values(polynomial.coefficients)
  claim result.value() == scaled_value(terms, count, x.numerator.value(), x.denominator.value())

  var total = integer(0), numerator_power = integer(1)
  for power in 0..count {
    invariant numerator_power.value() == x.numerator.value().power(power)
    invariant total.value()
      == scaled_value(terms, power, x.numerator.value(), x.denominator.value())

    total = total.mul(x.denominator).add(polynomial.coefficient(power).mul(numerator_power))
    numerator_power = numerator_power.mul(x.numerator)
  }

  total
}

pub fn sign_at(polynomial: Univariate, x: Ratio) -> Int {
  claim result == value_at(polynomial, x).sign()

  scaled_value_at(polynomial, x).sign()
}

// Returns the product, with a claim about its sign at every fraction.
pub fn signed_by(a: Univariate, b: Univariate) -> Univariate {
  claim every x: Ratio {
    value_at(result, x).sign() == value_at(a, x).sign() * value_at(b, x).sign()
  } by {
    signs_multiply(result, a, b, x)
  }

  a.mul(b)
}

// Returns the coefficients in s at this gain, all times one positive number that keeps them whole.
pub fn at_gain(polynomial: Bivariate, gain: Ratio) -> List<Integer> {
  claim values(result) == terms_at(polynomial, gain)

  count = most_terms(polynomial)
  polynomial.coefficients.map(in_gain => add_terms(in_gain, count, gain))
}

pub spec fn terms_at(polynomial: Bivariate, gain: Ratio) -> [Int] {
  (u, v) = (gain.numerator.value(), gain.denominator.value())
  polynomial.coefficients.map(in_gain => {
    scaled_value(values(in_gain.coefficients), most_terms(polynomial), u, v)
  })
}

// Returns one more than the highest power of the gain.
pub fn most_terms(polynomial: Bivariate) -> Size {
  claim every in_gain in polynomial.coefficients { in_gain.coefficients.size <= result }

  var most: Size = 0
  for in_gain in polynomial.coefficients { most = max(most, in_gain.coefficients.size) }
  most
}

// It has the sign of the polynomial's true value.
pub spec fn value_at(polynomial: Univariate, x: Ratio) -> Int {
  terms = values(polynomial.coefficients)
  scaled_value(terms, terms.size, x.numerator.value(), x.denominator.value())
}

pub spec fn are_positive_at(polynomials: [Univariate], x: Ratio) -> Bool {
  every polynomial in polynomials { value_at(polynomial, x) > 0 }
}

// The value at x = u/v of the first `count` terms, times v^(count - 1) to keep it whole. The
// constant term comes first.
pub spec fn scaled_value(terms: [Int], count: Int, u: Int, v: Int) -> Int {
  if count <= 0 { return 0 }
  scaled_value(terms, count - 1, u, v) * v + term(terms, count - 1) * u.power(count - 1)
}

pub spec fn term(terms: [Int], power: Int) -> Int { terms.get(power) else 0 }

pub spec fn values(numbers: [Integer]) -> [Int] { numbers.map(number => number.value()) }

// Says that the polynomial is zero at u/v.
pub spec fn vanishes(terms: [Int], u: Int, v: Int) -> Bool {
  scaled_value(terms, terms.size, u, v) == 0
}

// Counting zeros at the top only multiplies a value by a power of v.
pub proof fn padding_scales(terms: [Int], count: Int, u: Int, v: Int) {
  require count >= terms.size
  decreases count
  claim scaled_value(terms, count, u, v)
    == scaled_value(terms, terms.size, u, v) * v.power(count - terms.size)

  if count > terms.size { padding_scales(terms, count - 1, u, v) }
}

pub proof fn padding_keeps_sign(polynomial: Univariate, count: Int, x: Ratio) {
  require count >= polynomial.coefficients.size

  spec terms = values(polynomial.coefficients)
  claim scaled_value(terms, count, x.numerator.value(), x.denominator.value()).sign()
    == value_at(polynomial, x).sign()
}

// The coefficients of a polynomial in one variable are the same at any place.
pub spec fn anywhere() -> Place { Place { numbers: [] } }

pub spec fn numbers(polynomial: Univariate) -> [Int] {
  claim result == polynomial.terms(anywhere())

  values(polynomial.coefficients)
}

pub proof fn signs_multiply(product: Univariate, a: Univariate, b: Univariate, x: Ratio) {
  require is_product(numbers(product), numbers(a), numbers(b))
  claim value_at(product, x).sign() == value_at(a, x).sign() * value_at(b, x).sign()

  a_count = a.coefficients.size
  b_count = product.coefficients.size + b.coefficients.size + 1
  algebra.values_multiply(
    numbers(product),
    numbers(a),
    numbers(b),
    a_count,
    b_count,
    x.numerator.value(),
    x.denominator.value(),
  )
  padding_keeps_sign(product, a_count + b_count - 1, x)
  padding_keeps_sign(b, b_count, x)
}

// Widening a fraction multiplies the scaled value by a power of the same factor.
pub proof fn widening_scales(terms: [Int], count: Int, u: Int, v: Int, factor: Int) {
  decreases count
  claim scaled_value(terms, count, u * factor, v * factor)
    == scaled_value(terms, count, u, v) * factor.power(count - 1)

  if count > 1 {
    widening_scales(terms, count - 1, u, v, factor)
    power_of_product(u, factor, count - 1)
  }
}

pub proof fn equal_numbers_have_one_sign(polynomial: Univariate, x: Ratio, y: Ratio) {
  require not lies_below(x, y), not lies_below(y, x)
  claim value_at(polynomial, x).sign() == value_at(polynomial, y).sign()

  terms = numbers(polynomial)
  widening_scales(
    terms,
    terms.size,
    x.numerator.value(),
    x.denominator.value(),
    y.denominator.value(),
  )
  widening_scales(
    terms,
    terms.size,
    y.numerator.value(),
    y.denominator.value(),
    x.denominator.value(),
  )
}

// Horner's rule.
pub proof fn first_term_splits_off(terms: [Int], count: Int, u: Int, v: Int) {
  require 0 < count <= terms.size
  decreases count
  claim scaled_value(terms, count, u, v)
    == terms[0] * v.power(count - 1) + u * scaled_value(terms[1..], count - 1, u, v)

  if count > 1 { first_term_splits_off(terms, count - 1, u, v) }
}
