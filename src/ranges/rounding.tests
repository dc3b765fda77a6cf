import ../helpers { diagram_of, fraction }

fn rounded_ranges_of(formula: Str, places: Size) -> Text {
  reduced = reduction.reduce(diagram_of(["a = {formula} <- r - a"]))
  found = stable(reduced, fraction(1, each(1, 1_000_000_000)), places)
  found.filter_map(range => range.rounded?.gains).map(describe_decimals).join(" ")
}

fn describe_decimals(gains: Decimals) -> Text {
  match gains {
    :between(ends) => "({ends.low?.decimal() else "none"}, {ends.high?.decimal() else "none"})"
    :only(gain) => "only {gain.decimal()}"
    :too_narrow => "too narrow"
  }
}

test "ends are rounded inward, even where the nearest decimal is outside" {
  (formula, expected) = each(
    ("K / (s (s^2 + s + 1) (s + 2))", "(0, 1.55)"),
    ("-K / (s (s^2 + s + 1) (s + 2))", "(-1.55, 0)"),
    ("(K^2 - 2) / s", "(none, -1.42) (1.42, none)"),
    ("(7 - K^2) / s", "(-2.64, 2.64)"),
    ("(3 K - 1)^2 / s", "(none, 0.33) (0.34, none)"),
    ("1 / s", "(none, none)"),
  )
  expect rounded_ranges_of(formula, 2) == expected
}

test "an end that's a hair from a decimal is rounded from the side that it's on" {
  (square, expected) = each(
    ("2.25 - 1e-60", "(none, -1.5) (1.5, none)"),
    ("2.25", "(none, -1.5) (1.5, none)"),
    ("2.25 + 1e-60", "(none, -1.6) (1.6, none)"),
  )
  expect rounded_ranges_of("(K^2 - ({square})) / s", 1) == expected
}

test "ends that would meet or cross give way to the one gain inside, if there is one" {
  (formula, expected) = each(
    ("(K - 0.29) (0.31 - K) / s", "only 0.3"),
    ("(K - 0.34) (0.36 - K) / s", "too narrow"),
    ("(K - 0.3) (0.31 - K) / s", "too narrow"),
    ("(K - 0.29) (0.3 - K) / s", "too narrow"),
    ("(0.002 - K^2) / s", "only 0"),
    ("(K^2 - 0.09 + 1e-60) (0.1 - K^2) / s", "only -0.3 only 0.3"),
    ("(K^2 - 0.09 - 1e-60) (0.1 - K^2) / s", "too narrow too narrow"),
  )
  expect rounded_ranges_of(formula, 1) == expected
}
