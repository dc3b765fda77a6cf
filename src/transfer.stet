// A block's transfer function: a ratio of polynomials in s and the gain.
//
// A factor that the numerator and the denominator share is never cancelled. It stands for a mode
// that's still there, and may be unstable, even though it doesn't show in the ratio.
import ./polynomial { Bivariate, Polynomial, Ring, Univariate }
import ./ratio { Ratio }

pub data Transfer { numerator: Bivariate, denominator: Bivariate } where not denominator.is_zero()

pub fn Transfer.number(value: Ratio) -> Transfer {
  Transfer {
    numerator: Polynomial.constant(Polynomial.constant(value.numerator)),
    denominator: Polynomial.constant(Polynomial.constant(value.denominator)),
  }
}

pub fn Transfer.s() -> Transfer {
  Transfer { numerator: Bivariate.variable(), denominator: Bivariate.of_int(1) }
}

pub fn Transfer.gain() -> Transfer {
  Transfer {
    numerator: Polynomial.constant(Univariate.variable()),
    denominator: Bivariate.of_int(1),
  }
}

pub fn Transfer.neg(self) -> Transfer { Transfer { ..self, numerator: @numerator.neg() } }

pub fn Transfer.add(self, other: Transfer) -> Transfer {
  (widen_self, widen_other) = @to_common_denominator(other)
  Transfer {
    numerator: @numerator.mul(widen_self).add(other.numerator.mul(widen_other)),
    denominator: @denominator.mul(widen_self),
  }
}

pub fn Transfer.mul(self, other: Transfer) -> Transfer {
  Transfer {
    numerator: @numerator.mul(other.numerator),
    denominator: @denominator.mul(other.denominator),
  }
}

// Returns none if `other` is zero.
pub fn Transfer.div(self, other: Transfer) -> Transfer? {
  if other.numerator.is_zero() { return none }
  (widen_self, widen_other) = @to_common_denominator(other)
  Transfer { numerator: @numerator.mul(widen_self), denominator: other.numerator.mul(widen_other) }
}

pub fn Transfer.pow(self, exponent: Size) -> Transfer {
  Transfer { numerator: @numerator.pow(exponent), denominator: @denominator.pow(exponent) }
}

// Returns what each denominator has to be multiplied by to reach the least common one. A larger one
// would invent a mode: 1/s + 1/s^2 has two integrators, and not three.
fn Transfer.to_common_denominator(self, other: Transfer) -> (Bivariate, Bivariate) {
  common = @denominator.gcd(other.denominator)
  (other.denominator.div_exact(common), @denominator.div_exact(common))
}
