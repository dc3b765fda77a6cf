// Why a polynomial keeps its sign in an interval, if the moved one has terms of only that sign.
part of interval

// The number u/v.
spec data Fraction { u: Int, v: Int }

spec fn Fraction.of(self, polynomial: Univariate, count: Int) -> Int {
  scaled_value(numbers(polynomial), count, @u, @v)
}

spec fn Fraction.on(self, line: Line) -> Int {
  line.constant.value() * @v + line.slope.value() * @u
}

spec fn is_substituted(moved: Univariate, polynomial: Univariate, top: Line, bottom: Line) -> Bool {
  count = polynomial.coefficients.size
  moved.coefficients.size <= count and every x: Fraction {
    x.of(moved, count) == scaled_value(numbers(polynomial), count, x.on(top), x.on(bottom))
  }
}

proof fn line_multiplies(
  product: Univariate,
  polynomial: Univariate,
  factor: Univariate,
  line: Line,
  count: Int,
  x: Fraction,
) {
  require is_product(numbers(product), numbers(polynomial), numbers(factor))
  require count >= polynomial.coefficients.size, factor.coefficients.size <= 2
  require evaluation.term(numbers(factor), 0) == line.constant.value()
  require evaluation.term(numbers(factor), 1) == line.slope.value()
  claim x.of(product, count + 1) == x.of(polynomial, count) * x.on(line)

  prove x.of(factor, 2) == x.on(line) by { unfold scaled_value(numbers(factor), 2, x.u, x.v) 3 }

  algebra.values_multiply(
    numbers(product),
    numbers(polynomial),
    numbers(factor),
    count,
    2,
    x.u,
    x.v,
  )
}

proof fn sign_is_moved(
  interval: Interval,
  polynomial: Univariate,
  moved: Univariate,
  sign: Int,
  x: Ratio,
) {
  require interval.low is not none or interval.high is not none, interval.holds(x)
  require is_substituted(moved, polynomial, interval.top(), interval.bottom())
  require sign != 0, has_only_sign(numbers(moved), sign)
  claim value_at(polynomial, x).sign() == sign

  (top, bottom) = (interval.top(), interval.bottom())
  (u, v) = (x.numerator.value(), x.denominator.value())

  // This positive number is the one that goes to x.
  source = Fraction {
    u: u * bottom.constant.value() - top.constant.value() * v,
    v: top.slope.value() * v - u * bottom.slope.value(),
  }

  factor = top.slope.value() * bottom.constant.value() - top.constant.value() * bottom.slope.value()

  // The substitution gives x with its top and bottom both multiplied by one positive number.
  prove source.on(top) == u * factor and source.on(bottom) == v * factor
  prove factor > 0
  count = polynomial.coefficients.size
  evaluation.widening_scales(numbers(polynomial), count, u, v, factor)
  terms_give_sign(numbers(moved), count, source.u, source.v, sign)
  prove source.of(moved, count) == value_at(polynomial, x) * factor.power(count - 1)
}

spec fn has_only_sign(terms: [Int], sign: Int) -> Bool {
  (any term in terms { term.sign() == sign }) and every term in terms { term.sign() * sign >= 0 }
}

proof fn terms_give_sign(terms: [Int], count: Int, u: Int, v: Int, sign: Int) {
  require u > 0, v > 0, sign == 1 or sign == -1, every term in terms { term.sign() * sign >= 0 }
  decreases count
  claim scaled_value(terms, count, u, v) * sign >= 0
  claim if any at in 0..min(count, terms.size) { terms[at] != 0 } {
    scaled_value(terms, count, u, v) != 0
  }

  if count > 0 { terms_give_sign(terms, count - 1, u, v, sign) }
}
