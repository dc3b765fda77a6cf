import ./helpers { Small, fraction, univariate }

type Roots = List<Small> where it.size <= 4

test "the sign is kept just where no root is inside" (roots: Roots, low: Small?, high: Small?) {
  if low is some(from) and high is some(to) and from >= to { return }

  // The first factor has no real root, but comes close enough to need splitting.
  var product = univariate([10_001, -60_000, 90_000]), sign = 1, has_root = false
  for root in Set.of(roots) {
    product = product.mul(univariate([-root, 1]))
    if high is some(to) and to <= root {
      sign = -sign
    } else if low is not some(from) or from < root {
      has_root = true
    }
  }

  interval = Interval { low: low.map(n => fraction(n, 1)), high: high.map(n => fraction(n, 1)) }
  expect interval.keeps_sign(product, sign) == not has_root
  expect not interval.keeps_sign(product, -sign)
}

test "a dip that's too narrow for any grid of samples is found" {
  huge = integer(10).pow(40)
  dip = univariate([-1, 3]).mul(Polynomial.of([huge.add_int(1).neg(), huge.mul_int(3)]))
  expect not Interval { low: none, high: none }.keeps_sign(dip, 1)
  expect Interval { low: none, high: fraction(1, 3) }.keeps_sign(dip, 1)
}

expect not Interval { low: none, high: none }.keeps_sign(univariate([]), each(-1, 1))
