import random
import ./helpers { Small, SmallGrid, small_bivariate, univariate }
import ./integers { integer }

// Adds up the terms in machine integers.
fn value_at(p: Bivariate, s: Int, gain: Int) -> Int {
  var total = 0
  for s_power, inner in p.coefficients {
    for gain_power, coefficient in inner.coefficients {
      total += (coefficient.to_int() else panic("it's small")) * s.pow(s_power)
        * gain.pow(gain_power)
    }
  }

  total
}

test "zeros at the top don't count" {
  expect univariate([1, 2, 0, 0]) == univariate([1, 2])
  expect univariate([1, 2]).sub(univariate([0, 2])).degree() == 0
  expect univariate([0]).is_zero()
}

expect univariate([1, 1]).pow(5) == univariate([1, 5, 10, 10, 5, 1])

test "arithmetic agrees with arithmetic on values" (
  first: SmallGrid,
  second: SmallGrid,
  s: Small,
  gain: Small,
) {
  a = small_bivariate(first)
  b = small_bivariate(second)
  expect value_at(a.add(b), s, gain) == value_at(a, s, gain) + value_at(b, s, gain)
  expect value_at(a.sub(b), s, gain) == value_at(a, s, gain) - value_at(b, s, gain)
  expect value_at(a.mul(b), s, gain) == value_at(a, s, gain) * value_at(b, s, gain)
}

test "division undoes multiplication" (first: SmallGrid, second: SmallGrid) {
  a = small_bivariate(first)
  b = small_bivariate(second)
  if not b.is_zero() { expect a.mul(b).div_exact(b) == a }
}

expect univariate([-6, 0, 6]).gcd(univariate([-4, -4])) == univariate([2, 2])
expect univariate([1, 1]).gcd(univariate([1, -1])) == univariate([1])
expect univariate([]).gcd(univariate([2, -4])) == univariate([-2, 4])
expect univariate([0, 0, -3, -6, -3]).square_free() == univariate([0, 1, 1])

test "the greatest common divisor divides both, and has every shared factor" (
  first: SmallGrid,
  second: SmallGrid,
  third: SmallGrid,
) {
  factor = small_bivariate(third)
  a = small_bivariate(first).mul(factor)
  b = small_bivariate(second).mul(factor)
  if a.is_zero() and b.is_zero() { return }
  common = a.gcd(b)
  expect a.div_exact(common).mul(common) == a and b.div_exact(common).mul(common) == b
  expect common.div_exact(factor).mul(factor) == common
  expect not common.is_negative()
}

// Euclid's algorithm, which is plain, but slow once the numbers are large.
fn by_euclid<T: Ring>(a: Polynomial<T>, b: Polynomial<T>) -> Polynomial<T> {
  if b.is_zero() { return a.primitive() }
  var rest = copy a
  while rest.degree() >= b.degree() {
    top_term = Polynomial<T>.variable().pow(rest.degree() - b.degree()).scale(rest.leading())
    rest = rest.scale(b.leading()).sub(b.mul(top_term))
  }

  by_euclid(b, rest.primitive())
}

test "the common factor is the one that Euclid's algorithm finds" (
  first: SmallGrid,
  second: SmallGrid,
  third: SmallGrid,
) {
  a = small_bivariate(first).mul(small_bivariate(third))
  b = small_bivariate(second).mul(small_bivariate(third))
  expect a.common_factor(b) == by_euclid(a, b)
}

type Numbers = List<Int> where it.size <= 5

test "the common factor is Euclid's with large numbers too" (
  first: Numbers,
  second: Numbers,
  third: Numbers,
) {
  a = univariate(first).mul(univariate(third))
  b = univariate(second).mul(univariate(third))
  expect a.common_factor(b) == by_euclid(a, b)
}

fn huge_univariate(edit rng: random.Rng, degree: Size) -> Univariate {
  Polynomial.of(List.filled_by(degree + 1, _ => {
    big.Nat.from_bytes(rng.bytes(200))
      .to_integer()
      .mul(integer(if rng.chance(0.5) { 1 } else { -1 }))
  }))
}

// These are the sizes of a Routh table's last rows. A slow method runs into the limit on steps.
test "a factor of any size is found quickly in huge polynomials" {
  var rng = random.new(1)
  factor = match each(0..3) {
    0 => Univariate.variable().pow(9)
    1 => huge_univariate(edit rng, 1).primitive()
    else => huge_univariate(edit rng, 30).primitive()
  }

  (a, b) = (huge_univariate(edit rng, 80), huge_univariate(edit rng, 79))
  expect a.mul(factor).common_factor(b.mul(factor)) == factor
  expect a.mul(factor).mul(factor).square_free().degree()
    == a.degree() + factor.square_free().degree()
}

test "the shortcut isn't fooled by multiples of its prime" {
  factor = univariate([1, 2_147_483_647])
  expect factor.mul(univariate([1, 1])).common_factor(factor.mul(univariate([2, 1]))) == factor
  expect univariate([0, 1]).common_factor(univariate([2_147_483_647, 1])) == univariate([1])
}
