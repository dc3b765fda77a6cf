// Why putting a gain into the symbolic chain gives the chain of the criterion.
part of sturm

spec fn signed_row(row: [Univariate], count: Int, leading: Univariate, gain: Ratio) -> [Int] {
  times(row_at(row, count, gain), value_at(leading, gain).sign())
}

spec fn interlace_at(
  upper: [Univariate],
  lower: [Univariate],
  leading: Univariate,
  gain: Ratio,
) -> Bool {
  wedge.interlace(
    signed_row(upper, longest(upper), leading, gain),
    signed_row(lower, longest(lower), leading, gain),
  )
}

proof fn padding_scales_row(row: [Univariate], count: Int, leading: Univariate, gain: Ratio) {
  require count >= longest(row)
  claim signed_row(row, count, leading, gain) == times(
    signed_row(row, longest(row), leading, gain),
    gain.denominator.value().power(count - longest(row)),
  )

  (u, v) = (gain.numerator.value(), gain.denominator.value())
  prove every at, entry in row {
    row_at(row, count, gain)[at]
      == row_at(row, longest(row), gain)[at] * v.power(count - longest(row))
  } by {
    evaluation.padding_scales(numbers(entry), count, u, v)
    power_of_sum(v, longest(row) - entry.coefficients.size, count - longest(row))
  }
}

proof fn padding_keeps_verdict(
  upper: [Univariate],
  lower: [Univariate],
  count: Int,
  leading: Univariate,
  gain: Ratio,
) {
  require count >= longest(upper), count >= longest(lower)
  claim interlace_at(upper, lower, leading, gain) == wedge.interlace(
    signed_row(upper, count, leading, gain),
    signed_row(lower, count, leading, gain),
  )

  v = gain.denominator.value()
  padding_scales_row(upper, count, leading, gain)
  padding_scales_row(lower, count, leading, gain)
  wedge.scaling_keeps_verdict(
    signed_row(upper, longest(upper), leading, gain),
    signed_row(lower, longest(lower), leading, gain),
    v.power(count - longest(upper)),
    v.power(count - longest(lower)),
  )
}

proof fn step_keeps_verdict(
  upper: [Univariate],
  lower: [Univariate],
  middle: [Univariate],
  next: [Univariate],
  first: Univariate,
  second: Univariate,
  leading: Univariate,
  gain: Ratio,
) {
  require is_row_after(middle, upper, lower, first), is_row_after(next, lower, middle, second)
  require lower.size > 0,
    value_at(first, gain) > 0,
    value_at(second, gain) > 0,
    value_at(leading, gain) != 0
  claim interlace_at(upper, lower, leading, gain)
    == (value_at(lower[0], gain).sign() == value_at(leading, gain).sign()
      and interlace_at(lower, next, leading, gain))

  (u, v) = (gain.numerator.value(), gain.denominator.value())
  count = longest(upper)
    + longest(lower)
    + longest(middle)
    + longest(next)
    + first.coefficients.size
    + second.coefficients.size
    + 1
  routh.row_follows_at(middle, upper, lower, first, count, gain)
  routh.row_follows_at(next, lower, middle, second, count, gain)
  evaluation.padding_keeps_sign(first, count, gain)
  evaluation.padding_keeps_sign(second, count, gain)
  evaluation.padding_keeps_sign(lower[0], count, gain)
  wedge.division_keeps_verdict(
    row_at(upper, count, gain),
    row_at(lower, count, gain),
    row_at(middle, count, gain),
    row_at(next, count, gain),
    scaled_value(numbers(first), count, u, v),
    scaled_value(numbers(second), count, u, v),
    value_at(leading, gain).sign(),
  )
  padding_keeps_verdict(upper, lower, count, leading, gain)
  padding_keeps_verdict(lower, next, count, leading, gain)
}

spec fn is_weighted(row: [Univariate], polynomial: Bivariate, weights: [Integer]) -> Bool {
  row.size == weights.size <= polynomial.coefficients.size and every at, entry in row {
    source = polynomial.coefficients[row.size - 1 - at]
    entry.coefficients.size <= source.coefficients.size
      and is_multiple(numbers(entry), numbers(source), weights[at].value())
  }
}

proof fn weights_apply(row: [Univariate], polynomial: Bivariate, weights: [Integer], gain: Ratio) {
  require is_weighted(row, polynomial, weights)
  claim longest(row) <= most_terms(polynomial)
  claim every at in 0..row.size {
    row_at(row, most_terms(polynomial), gain)[at]
      == terms_at(polynomial, gain)[row.size - 1 - at] * weights[at].value()
  } by {
    algebra.values_scale(
      numbers(row[at]),
      numbers(polynomial.coefficients[row.size - 1 - at]),
      weights[at].value(),
      most_terms(polynomial),
      gain.numerator.value(),
      gain.denominator.value(),
    )
  }
}

proof fn top_rows_decide(
  polynomial: Bivariate,
  ratio: Ratio,
  upper: [Univariate],
  lower: [Univariate],
  leading: Univariate,
  real: [Integer],
  imaginary: [Integer],
  gain: Ratio,
) {
  require is_weighted(upper, polynomial, real), is_weighted(lower, polynomial, imaginary)
  require real.size == imaginary.size + 1 == polynomial.coefficients.size
  require numbers(leading) == numbers(polynomial.coefficients[imaginary.size])
  require every at, weight in real { weight.value() == wedge.turn_power(ratio, at).re }
  require every at, weight in imaginary { weight.value() == wedge.turn_power(ratio, at + 1).im }
  claim wedge.passes(terms_at(polynomial, gain), ratio)
    == (value_at(leading, gain) != 0 and interlace_at(upper, lower, leading, gain))

  (count, terms) = (most_terms(polynomial), terms_at(polynomial, gain))
  weights_apply(upper, polynomial, real, gain)
  weights_apply(lower, polynomial, imaginary, gain)
  prove row_at(upper, count, gain) == wedge.real_row(terms, ratio)
  prove row_at(lower, count, gain) == wedge.imaginary_row(terms, ratio)
  evaluation.padding_keeps_sign(leading, count, gain)
  padding_keeps_verdict(upper, lower, count, leading, gain)
}
