import ./helpers { Small, univariate }
import ./polynomial { Univariate }

// A real root, or a pair of roots at real ± j·√square.
type Mode = single(real: Small) | pair(real: Small, square: Square)
type Square = Int where 1 <= it <= 5
type Modes = List<Mode> where it.size <= 8

fn with_roots(modes: [Mode]) -> Univariate {
  var product = univariate([1])
  for mode in modes {
    product = product.mul(match mode {
      :single(real) => univariate([-real, 1])
      :pair(real, square) => univariate([real * real + square, -2 * real, 1])
    })
  }

  product
}

fn decays(mode: Mode) -> Bool {
  match mode {
    :single(real) | :pair(real, _) => real < 0
  }
}

test "the verdict is that of the roots" (modes: Modes, last: Mode) {
  // Keeping only the modes that decay leaves the verdict to the last one.
  all = each(modes, modes.filter(decays)) + [last]
  product = with_roots(all).scale(integer(each(1, -3)))
  expect is_stable(product.coefficients) == all.all(decays)
}

test "an oscillation at an irrational squared frequency isn't stable" {
  expect not is_stable(univariate([1, 0, 3, 0, 1]).mul(univariate([2, 3, 1])).coefficients)
}

test "a zero pivot in a row that isn't all zeros isn't stable" {
  expect not is_stable(univariate([3, 2, 2, 1, 1]).coefficients)
  expect not is_stable(univariate([1, 1, 2, 2, 3]).coefficients)
}

expect is_stable([integer(-5)])
expect not is_stable([])
expect not is_stable([integer(1), integer(1), integer(0)])
