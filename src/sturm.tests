import ./evaluation { at_gain, sign_at }
import ./goal { Limit }
import ./helpers { Changes, Order, bivariate, fraction, nearly_stable, univariate }
import ./model { Eighths }

test "a second-order loop's margins come to the textbook's rule" {
  // The damping of s² + 4 s + K is 2 / √K, which is 1/2 at K = 16.
  expect margins(bivariate("s^2 + 4 s + K"), fraction(1, 2))
    == [univariate([1]), univariate([4]), univariate([0, 64, -4])]
}

test "the chain ends at a margin that's zero at every gain" {
  found = margins(bivariate("(s^2 + K s + K^2)^2 (s + 1)"), fraction(1, 2))
  expect found.last() == univariate([]) and found.count(margin => margin.is_zero()) == 1
}

expect not is_damped([], fraction(1, 2))
expect not is_damped([integer(1), integer(1), integer(0)], fraction(1, 2))

test "the margins and is_damped agree with the model at any gain" (
  order: Order,
  changes: Changes,
  eighths: Eighths,
) {
  polynomial = nearly_stable(3, order, changes)
  if polynomial.is_zero() { return }
  ratio = fraction(eighths, 8)
  found = margins(polynomial, ratio)
  for halves in -4..=4 {
    gain = fraction(halves, 2)
    terms = model.with_gain(polynomial, gain)
    expected =
      terms.size == polynomial.coefficients.size and model.is_within(terms, Limit.damping(ratio))
    expect (gain, found.all(margin => sign_at(margin, gain) > 0)) == (gain, expected)
    expect (gain, is_damped(at_gain(polynomial, gain), ratio)) == (gain, expected)
  }
}
