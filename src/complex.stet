// Complex numbers, for claims about the roots of a polynomial. None of this runs.
import ./evaluation { term }

// A complex number whose parts are whole.
pub spec data Complex { re: Int, im: Int }

// The complex fraction top / bottom.
pub spec data Point { top: Complex, bottom: Int }

pub spec fn Complex.add(self, other: Complex) -> Complex {
  Complex { re: @re + other.re, im: @im + other.im }
}

pub spec fn Complex.mul(self, other: Complex) -> Complex {
  Complex { re: @re * other.re - @im * other.im, im: @re * other.im + @im * other.re }
}

pub spec fn Complex.times(self, factor: Int) -> Complex {
  Complex { re: @re * factor, im: @im * factor }
}

pub spec fn Complex.power(self, exponent: Int) -> Complex {
  if exponent <= 0 { Complex { re: 1, im: 0 } } else { @power(exponent - 1).mul(self) }
}

// This is negative if the two are more than a right angle apart.
pub spec fn Complex.dot(self, other: Complex) -> Int { @re * other.re + @im * other.im }

// The square of the distance from 0.
pub spec fn Complex.norm(self) -> Int { @dot(self) }

// The value at s of the first `count` terms, times bottom^(count - 1) to keep it whole. The
// constant term comes first.
pub spec fn complex_value(terms: [Int], count: Int, s: Point) -> Complex {
  if count <= 0 { return Complex { re: 0, im: 0 } }
  last = s.top.power(count - 1).times(term(terms, count - 1))
  complex_value(terms, count - 1, s).times(s.bottom).add(last)
}
