// Sturm's chain for the criterion in wedge.stet, with the gain kept as a symbol.
import big { Integer }
import ./evaluation { are_positive_at, terms_at }
import ./integers { integer }
import ./polynomial { Bivariate, Polynomial, Ring, Univariate }
import ./ratio { Ratio }
import ./routh { row_after }
import ./wedge

// Returns polynomials in the gain that are all positive just where every root's damping is above
// the ratio. The last is the two parts' resultant, so it's zero wherever a root has that damping.
pub fn margins(polynomial: Bivariate, ratio: Ratio) -> List<Univariate> {
  require not polynomial.is_zero()
  claim every gain: Ratio {
    are_positive_at(result, gain) == wedge.passes(terms_at(polynomial, gain), ratio)
  }

  (order, leading) = (polynomial.degree(), polynomial.leading())
  powers = turn_powers(ratio, order + 1)
  var upper =
    List.filled_by(order + 1, at => polynomial.coefficients[order - at].scale(powers[at].re))
  var lower =
    List.filled_by(order, at => polynomial.coefficients[order - 1 - at].scale(powers[at + 1].im))

  // Dividing by the square of the pivot before keeps the numbers small, and is always exact.
  var found: List<Univariate> = [leading.mul(leading)], divisor = Univariate.of_int(1)
  while lower.size > 0 {
    found.push(lower[0].mul(leading))
    if lower[0].is_zero() { break }
    next = row_after(lower, row_after(upper, lower, Univariate.of_int(1)), divisor)
    divisor = lower[0].mul(lower[0])
    upper = replace(edit lower, next)
  }

  found
}

// The exact test of damping. The constant term comes first, and a zero at the top fails.
pub fn is_damped(coefficients: [Integer], ratio: Ratio) -> Bool {
  claim result == wedge.passes(evaluation.values(coefficients), ratio)

  top = coefficients.last() else return false
  if top.is_zero() { return false }
  constant = Polynomial.of(coefficients.map(coefficient => Polynomial.constant(coefficient)))
  margins(constant, ratio).all(margin => evaluation.sign_at(margin, Ratio.of_int(0)) > 0)
}

// The number re + im·j·√(q² - p²), for a ratio of p/q.
data Power { re: Integer, im: Integer }

fn turn_powers(ratio: Ratio, count: Size) -> List<Power> {
  claim result.size == count
  claim every at, power in result { power.value() == wedge.turn_power(ratio, at) }

  p = ratio.numerator
  square = ratio.denominator.mul(ratio.denominator).sub(p.mul(p))
  var powers = List<Power>(), next = Power { re: integer(1), im: integer(0) }
  for done in 0..count {
    invariant powers.size == done, next.value() == wedge.turn_power(ratio, done)
    invariant every at, power in powers { power.value() == wedge.turn_power(ratio, at) }

    powers.push(next)
    next = Power { re: next.re.mul(p).sub(next.im.mul(square)), im: next.im.mul(p).add(next.re) }
  }

  powers
}

spec fn Power.value(self) -> wedge.Surd { wedge.Surd { re: @re.value(), im: @im.value() } }
