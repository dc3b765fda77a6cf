import ./helpers { fraction, univariate }

type Positive = Int where 1 <= it <= 1000

fn root_of(coefficients: [Int], low: Ratio, high: Ratio) -> Root {
  Root.between(univariate(coefficients), low, high) else panic("the test gives a bracket")
}

test "an irrational root lies between neighboring decimals" {
  root = root_of([-2, 0, 1], fraction(-3, 1), fraction(0, 1)).to_width(fraction(1, 300), [])
  expect (root.low, root.high) == (fraction(-1415, 1000), fraction(-1414, 1000))
}

test "a bracket takes more places only to leave out a neighbor" {
  (square, low, places) =
    each((19_599, 14, 10), (19_600, 141, 100), (19_881, 1414, 1000), (22_500, 141, 100))
  neighbor = root_of([-square, 0, 10_000], fraction(0, 1), fraction(7, 1))
  first = root_of([-2, 0, 1], each(fraction(0, 1), fraction(14_142, 10_000)), fraction(2, 1))
  root = first.to_width(fraction(50, 1), [neighbor])
  expect (root.low, root.high) == (fraction(low, places), fraction(low + 1, places))
}

test "a thousand places agree with the integer square root" {
  scale = integer(10).pow(1000)
  root =
    root_of([-2, 0, 1], fraction(0, 1), fraction(9, 1)).to_width(Ratio.of(integer(1), scale), [])
  expect root.low == Ratio.of(scale.mul(scale).mul_int(2).magnitude.sqrt().to_integer(), scale)
}

test "a rational root is exact, however wide the request" (top: Positive, bottom: Positive) {
  polynomial = univariate([-top, bottom]).mul(univariate([7, 1, 3]))
  bracket = Root.between(polynomial, fraction(-1, 3), fraction(1001, 1)) else panic("it's inside")
  root = bracket.to_width(fraction(1, 1), [])
  expect root.is_exact() and root.low == fraction(top, bottom)
}

test "a cell's ends round as the root does" (square: Positive, parts: Positive) {
  step = fraction(1, parts)
  root = root_of([-square, 0, 1], fraction(0, 1), fraction(100, 3)).to_cell(step)
  scaled = square * parts * parts
  expect root.low.round_down(step) == fraction(scaled.isqrt(), parts)
  expect root.high.round_up(step) == fraction((scaled - 1).isqrt() + 1, parts)
}

expect Root.between(univariate([-2, 0, 1]), fraction(-2, 1), fraction(2, 1)) is none

test "brackets are moved apart in the order of their roots" (square: Positive, other: Positive) {
  if square == other { return }
  var a = root_of([-square, 0, 1], fraction(0, 1), fraction(32, 1))
  var b = root_of([-other, 0, 1], fraction(0, 1), fraction(each(32, 1001), 1))
  a.separate_from(edit b)
  expect if square < other { a.high.is_below(b.low) } else { b.high.is_below(a.low) }
}
