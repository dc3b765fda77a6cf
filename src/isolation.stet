// Separates the real roots of a polynomial, by bisection and Descartes' rule of signs.
import ./evaluation { sign_at }
import ./integers { integer }
import ./interval { Interval }
import ./polynomial { Polynomial, Ring, Univariate }
import ./ratio { Ratio }
import ./root { Root }

// Returns a bracket for each real root, from the lowest up. Brackets don't overlap, and no end of
// one is a root. The polynomial mustn't have a repeated root, or this would never end.
pub fn real_roots(polynomial: Univariate) -> List<Root> {
  require not polynomial.is_zero()

  bound = root_bound(polynomial)
  var roots = List<Root>(), pending: List<(Ratio, Ratio)> = [(bound.neg(), bound)]
  while pending.pop() is some((low, high)) {
    most = most_roots_between(polynomial, low, high)
    if most == 1 {
      roots.push(Root.between(polynomial, low, high) else panic("a simple root changes the sign"))
    } else if most > 1 {
      var middle = low.midpoint(high)
      while sign_at(polynomial, middle) == 0 { middle = low.midpoint(middle) }
      pending.push((middle, high))
      pending.push((low, middle))
    }
  }

  roots
}

// Returns a power of two that's above the size of every root (Fujiwara's bound).
fn root_bound(polynomial: Univariate) -> Ratio {
  degree = polynomial.degree()
  leading_bits = polynomial.leading().magnitude.bit_length()
  var bits = 0
  for power in 0..degree {
    ratio_bits = polynomial.coefficients[power].magnitude.bit_length() - leading_bits + 1
    bits = max(bits, ratio_bits.ceil_div(degree - power))
  }

  Ratio.whole(integer(2).shl(bits))
}

// Returns a limit on the number of roots strictly between the ends. A limit of 0 or 1 is exact.
fn most_roots_between(polynomial: Univariate, low: Ratio, high: Ratio) -> Int {
  moved = Interval { low, high }.move_to_positive_axis(polynomial)
  signs = moved.coefficients.map(coefficient => coefficient.sign()).filter(sign => sign != 0)
  signs.chunks_by(sign => sign).size - 1
}
