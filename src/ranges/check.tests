import ../helpers { bivariate, diagram_of, fraction, ten_to, univariate }

fn exactly(numerator: Int, denominator: Int = 1) -> Endpoint {
  gain = fraction(numerator, denominator)
  bracket = Root.between(
    univariate([-numerator, denominator]),
    gain.sub(fraction(1, 1)),
    gain.add(fraction(1, 1)),
  )
  Endpoint {
    root: (bracket else panic("it's inside")).to_width(fraction(1, 1), []),
    cause: :drifts,
  }
}

// The loop is checked between two groups that are always stable.
fn passes_check(formula: Str, low: Endpoint?, high: Endpoint?) -> Bool {
  reduced = reduction.reduce(diagram_of(["a = {formula} <- r - a"]))
  tables = [bivariate("s + 1"), reduced.polynomial, bivariate("s + 2")].map(each => Table.of(each))
  Range { low, high }.is_clear(reduced.divisor, tables)
}

test "the check refuses a range that's a hair too wide, or that hides a bad gain" {
  formula = "K / (s (s + 1) (s + 2))"
  hair = 1_000_000_000_000_000_000
  expect passes_check(formula, exactly(0), exactly(6))
  expect not passes_check(formula, exactly(0), exactly(6 * hair + 1, hair))
  expect not passes_check(formula, exactly(-1, hair), exactly(6))
  expect not passes_check(formula, exactly(0), none)
  expect not passes_check("(s + 2) / (K (s + 1))", exactly(-1), none)
  expect not passes_check("1 / (s^2 + (K - 1)^2 s)", exactly(0), exactly(4))
}

test "the check refuses a bracket whose inner end isn't stable" {
  root =
    Root.between(univariate([-37, 0, 1]), fraction(6, 1), fraction(7, 1)) else panic("it's inside")
  expect not passes_check("K / (s (s + 1) (s + 2))", exactly(0), Endpoint {
    root,
    cause: :oscillates,
  })

  expect not passes_check("(K - 7) / s", Endpoint { root, cause: :drifts }, none)
  expect passes_check("(K - 6.5) / s", Endpoint { root, cause: :drifts }, none)
}

test "ranges that are tiny, huge or very tightly bracketed pass the check" {
  expect ranges_of("1e30 K / (s (s + 1) (s + 2))") == "(0 drifts, 3/5{"0".repeat(29)} oscillates)"
  expect ranges_of("1e-30 K / (s (s + 1) (s + 2))") == "(0 drifts, 6{"0".repeat(30)} oscillates)"
  reduced =
    reduction.reduce(diagram_of(["a = 1 / (s^3 + (K^2 - 2)^2 s^2 + 2 s) * (K^2 - 2)^2 <- -a"]))
  expect stable(reduced, ten_to(-300)).size == 3
}
