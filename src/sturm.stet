// Sturm's chain for the criterion in wedge.stet, with the gain kept as a symbol.
part proofs/sturm

import big { Integer }
import ./algebra { is_multiple }
import ./criterion { times }
import ./evaluation {
  are_positive_at, most_terms, numbers, scaled_value, signed_by, terms_at, value_at,
}
import ./integers { integer }
import ./polynomial { Bivariate, Polynomial, Ring, Univariate }
import ./ratio { Ratio }
import ./routh { is_row_after, longest, row_after, row_at }
import ./wedge

// Returns polynomials in the gain that are all positive just where every root's damping is above
// the ratio. The last is zero wherever a root has just that damping, as the resultant of the
// chain's top two rows divides it.
pub fn margins(polynomial: Bivariate, ratio: Ratio) -> List<Univariate> {
  require not polynomial.is_zero()
  claim every gain: Ratio {
    are_positive_at(result, gain) == wedge.passes(terms_at(polynomial, gain), ratio)
  }

  (order, leading) = (polynomial.degree(), polynomial.leading())
  powers = turn_powers(ratio, order + 1)
  var upper = weighted(polynomial, powers.map(power => power.re))
  var lower = weighted(polynomial, powers[1..].map(power => power.im))
  prove every gain: Ratio {
    wedge.passes(terms_at(polynomial, gain), ratio)
      == (value_at(leading, gain) != 0 and interlace_at(upper, lower, leading, gain))
  } by {
    top_rows_decide(
      polynomial,
      ratio,
      upper,
      lower,
      leading,
      powers.map(power => power.re),
      powers[1..].map(power => power.im),
      gain,
    )
  }

  one = Polynomial.constant(integer(1))
  prove one.coefficients.size <= 1 and evaluation.term(numbers(one), 0) == 1
  prove numbers(one) == [1]
  prove every gain: Ratio { value_at(one, gain) > 0 }

  // Dividing by the square of the pivot before keeps the numbers small, and is always exact.
  var found: List<Univariate> = [signed_by(leading, leading)], divisor = one
  while lower.size > 0 {
    invariant every gain: Ratio {
      wedge.passes(terms_at(polynomial, gain), ratio)
        == (are_positive_at(found, gain) and interlace_at(upper, lower, leading, gain))
    }

    invariant every gain: Ratio {
      if are_positive_at(found, gain) {
        value_at(divisor, gain) > 0 and value_at(leading, gain) != 0
      }
    }

    found.push(signed_by(lower[0], leading))
    if lower[0].is_zero() {
      prove every gain: Ratio { not interlace_at(upper, lower, leading, gain) } by {
        evaluation.padding_keeps_sign(lower[0], longest(lower), gain)
      }

      break
    }

    middle = row_after(upper, lower, one)
    next = row_after(lower, middle, divisor)
    prove every gain: Ratio {
      if value_at(divisor, gain) > 0 and value_at(leading, gain) != 0 {
        interlace_at(upper, lower, leading, gain)
          == (value_at(lower[0], gain).sign() == value_at(leading, gain).sign()
            and interlace_at(lower, next, leading, gain))
      }
    } by {
      step_keeps_verdict(upper, lower, middle, next, one, divisor, leading, gain)
    }

    divisor = signed_by(lower[0], lower[0])
    upper = replace(edit lower, next)
  }

  found
}

// Returns a row of the lowest coefficients, one for each weight, and each times its weight.
fn weighted(polynomial: Bivariate, weights: [Integer]) -> List<Univariate> {
  require weights.size <= polynomial.coefficients.size
  claim is_weighted(result, polynomial, weights)

  List.filled_by(
    weights.size,
    at => polynomial.coefficients[weights.size - 1 - at].scale(weights[at]),
  )
}

// The criterion for damping. The constant term comes first, and a zero at the top fails.
pub fn is_damped(coefficients: [Integer], ratio: Ratio) -> Bool {
  claim result == wedge.passes(evaluation.values(coefficients), ratio)

  top = coefficients.last() else return false
  if top.is_zero() { return false }
  (constant, gain) = (without_gain(coefficients), Ratio.of_int(0))
  found = margins(constant, ratio)
  found.all(margin => evaluation.sign_at(margin, gain) > 0)
}

fn without_gain(coefficients: [Integer]) -> Bivariate {
  require coefficients.last() is some(top) and not top.is_zero()
  claim every gain: Ratio { terms_at(result, gain) == evaluation.values(coefficients) }

  constants = coefficients.map(coefficient => Polynomial.constant(coefficient))
  prove every at, constant in constants {
    constant.coefficients.size <= 1
      and evaluation.term(numbers(constant), 0) == coefficients[at].value()
  }

  prove not constants[constants.size - 1].is_zero()
  spec before = constants
  polynomial = Polynomial.of(constants)
  prove polynomial.coefficients == before
  prove most_terms(polynomial) == 1
  prove every gain: Ratio {
    every at in 0..coefficients.size { terms_at(polynomial, gain)[at] == coefficients[at].value() }
  }

  polynomial
}

// The number re + im·j·√(q² - p²), for a ratio of p/q.
data Power { re: Integer, im: Integer }

fn turn_powers(ratio: Ratio, count: Size) -> List<Power> {
  claim result.size == count
  claim every at, power in result { power.value() == wedge.turn_power(ratio, at) }

  p = ratio.numerator
  square = ratio.denominator.mul(ratio.denominator).sub(p.mul(p))
  var powers = List<Power>(), next = Power { re: integer(1), im: integer(0) }
  for done in 0..count {
    invariant powers.size == done, next.value() == wedge.turn_power(ratio, done)

    powers.push(next)
    next = Power { re: next.re.mul(p).sub(next.im.mul(square)), im: next.im.mul(p).add(next.re) }
  }

  powers
}

spec fn Power.value(self) -> wedge.Surd { wedge.Surd { re: @re.value(), im: @im.value() } }
