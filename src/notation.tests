import ./helpers { SmallGrid, bivariate, small_bivariate, univariate }

expect in_gain(univariate([]), "K") == "0"
expect in_gain(univariate([-1, 0, 3, -1]), "K") == "-K^3 + 3 K^2 - 1"

expect in_s(bivariate("s^3 + (2 - K) s^2 + 3 K s + K - 1"), "K")
  == "s^3 - (K - 2) s^2 + 3 K s + K - 1"

test "what's written reads back the same" (grid: SmallGrid) {
  polynomial = small_bivariate(grid)
  expect bivariate(in_s(polynomial, "K")) == polynomial
}

expect as_factor(univariate([0, 3]), "K") == "3 K"
expect as_factor(univariate([1, 3]), "K") == "(3 K + 1)"
