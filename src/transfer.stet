// A block's transfer function: a ratio of polynomials in s and the gain.
//
// A factor that the numerator and the denominator share is never cancelled. It stands for a mode
// that's still there, and may be unstable, even though it doesn't show in the ratio.
import ./evaluation { value_at }
import ./polynomial { Bivariate, Polynomial, Ring, Univariate }
import ./ratio { Ratio }

pub data Transfer {
  numerator: Bivariate,
  denominator: Bivariate,
  // This is zero at the gains that make some part of the formula divide by zero. The denominator
  // can't tell: that of 1 / (1 / K) is 1.
  divisor: Univariate,
} where not denominator.is_zero()

pub spec fn Transfer.divides_by_zero_at(self, gain: Ratio) -> Bool { value_at(@divisor, gain) == 0 }

// Says that a formula divides by zero wherever either of its parts does.
spec fn inherits(whole: Transfer, a: Transfer, b: Transfer) -> Bool {
  every gain: Ratio {
    if a.divides_by_zero_at(gain) or b.divides_by_zero_at(gain) { whole.divides_by_zero_at(gain) }
  }
}

pub fn Transfer.number(value: Ratio) -> Transfer {
  Transfer {
    numerator: Polynomial.constant(Polynomial.constant(value.numerator)),
    denominator: Polynomial.constant(Polynomial.constant(value.denominator)),
    divisor: Univariate.of_int(1),
  }
}

pub fn Transfer.s() -> Transfer { Transfer.whole(Bivariate.variable()) }

pub fn Transfer.gain() -> Transfer { Transfer.whole(Polynomial.constant(Univariate.variable())) }

fn Transfer.whole(take numerator: Bivariate) -> Transfer {
  Transfer { numerator, denominator: Bivariate.of_int(1), divisor: Univariate.of_int(1) }
}

pub fn Transfer.neg(self) -> Transfer { Transfer { ..self, numerator: @numerator.neg() } }

pub fn Transfer.add(self, other: Transfer) -> Transfer {
  claim inherits(result, self, other)

  (widen_self, widen_other) = @to_common_denominator(other)
  Transfer {
    numerator: @numerator.mul(widen_self).add(other.numerator.mul(widen_other)),
    denominator: @denominator.mul(widen_self),
    divisor: join_divisors(@divisor, other.divisor),
  }
}

pub fn Transfer.mul(self, other: Transfer) -> Transfer {
  claim inherits(result, self, other)

  Transfer {
    numerator: @numerator.mul(other.numerator),
    denominator: @denominator.mul(other.denominator),
    divisor: join_divisors(@divisor, other.divisor),
  }
}

// Returns none if `other` is zero.
pub fn Transfer.div(self, other: Transfer) -> Transfer? {
  claim if result is some(quotient) { inherits(quotient, self, other) }

  if other.numerator.is_zero() { return none }
  (widen_self, widen_other) = @to_common_denominator(other)

  // A polynomial is zero at every s just where its factor with no s is.
  new_divisor = other.numerator.content().primitive()
  Transfer {
    numerator: @numerator.mul(widen_self),
    denominator: other.numerator.mul(widen_other),
    divisor: join_divisors(join_divisors(@divisor, other.divisor), new_divisor),
  }
}

pub fn Transfer.pow(self, exponent: Size) -> Transfer {
  Transfer { ..self, numerator: @numerator.pow(exponent), denominator: @denominator.pow(exponent) }
}

// Returns a polynomial that's zero just where either of these is.
pub fn join_divisors(a: Univariate, b: Univariate) -> Univariate {
  claim every gain: Ratio {
    (value_at(result, gain) == 0) == (value_at(a, gain) == 0 or value_at(b, gain) == 0)
  } by {
    evaluation.signs_multiply(result, a, b, gain)
  }

  a.mul(b)
}

// Returns what each denominator has to be multiplied by to reach the least common one. A larger one
// would invent a mode: 1/s + 1/s^2 has two integrators, and not three.
fn Transfer.to_common_denominator(self, other: Transfer) -> (Bivariate, Bivariate) {
  common = @denominator.gcd(other.denominator)
  (other.denominator.div_exact(common), @denominator.div_exact(common))
}
