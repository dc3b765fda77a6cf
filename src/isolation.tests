import ./helpers { Small, fraction, univariate }

// A factor with one rational root, or x² - n, which has two irrational roots or none.
type Factor = linear(top: Numerator, bottom: Denominator) | quadratic(Small)
type Numerator = Int where -20 <= it <= 20
type Denominator = Int where 1 <= it <= 4
type Factors = List<Factor> where it.size <= 8

fn approximately(x: Ratio) -> F64 {
  x.numerator.divide_to_float(x.denominator) else panic("it's small")
}

test "each real root gets one bracket, in order" (factors: Factors) {
  var product = univariate([1]), expected = List<F64>()
  for factor in factors {
    match factor {
      :linear(top, bottom) => {
        product = product.mul(univariate([-top, bottom]))
        expected.push(F64(top) / F64(bottom))
      }
      :quadratic(n) => {
        product = product.mul(univariate([-n, 0, 1]))
        if n >= 0 { expected.extend([-F64(n).sqrt(), F64(n).sqrt()]) }
      }
    }
  }

  expected.sort_by(x => x)
  expected.dedup()
  roots = real_roots(product.square_free())
  expect roots.size == expected.size
  for at, root in roots {
    expect approximately(root.low) < expected[at] < approximately(root.high)
    expect at == 0 or not root.low.is_below(roots[at - 1].high)
  }
}

test "roots that differ in the hundredth place, or are huge, are told apart" {
  huge = integer(10).pow(100)
  product = univariate([-1, 1])
    .mul(Polynomial.of([huge.add_int(1).neg(), huge]))
    .mul(Polynomial.of([huge, integer(1)]))
  found = real_roots(product).map(root => root.to_width(fraction(1, 1), []).low)
  expect found == [Ratio.whole(huge.neg()), fraction(1, 1), Ratio.of(huge.add_int(1), huge)]
}
