// Names the factors of the characteristic polynomial that simplifying a diagram by hand would lose.
//
// This only explains. The ranges come from the whole polynomial, which has these factors whether or
// not they're found here.
import graph
import ./diagram { Diagram }
import ./evaluation { most_terms }
import ./polynomial { Bivariate, Polynomial, Ring, Univariate }
import ./ranges
import ./ratio { Ratio }
import ./reduction { Reduction }

pub data Factor { polynomial: Bivariate, origin: Origin, stability: Stability }

// A factor is `fixed` if no gain moves its roots, and no one pair of blocks explains it. It may be
// a block that's outside every loop, or cancel across parallel paths or against an inner loop.
pub type Origin = cancels(zero_of: Text, pole_of: Text) | fixed

pub type Stability = at_every_gain | at_some_gains | at_no_gain

// Returns every cancellation, and then what's left of the fixed factor if that's not stable.
pub fn factors(drawn: Diagram, characteristic: Bivariate) -> List<Factor> {
  var found = cancellations(drawn, characteristic), fixed = fixed_factor(characteristic)
  for factor in found {
    fixed = fixed.div_exact(fixed.common_factor(factor.polynomial))
  }

  if stability(fixed) is :at_no_gain {
    found.push(Factor { polynomial: fixed, origin: :fixed, stability: :at_no_gain })
  }

  found
}

fn cancellations(drawn: Diagram, characteristic: Bivariate) -> List<Factor> {
  upstream = List.filled_by(drawn.blocks.size, at => {
    graph.reachable<Size>([at], block => drawn.blocks[block].wires.map(wire => wire.source))
  })

  var found = List<Factor>()
  for zero_at, zero in drawn.blocks {
    if zero.transfer.numerator.degree() < 1 { continue }
    for pole_at, pole in drawn.blocks {
      if not upstream[zero_at].has(pole_at) and not upstream[pole_at].has(zero_at) { continue }
      shared = zero.transfer.numerator.common_factor(pole.transfer.denominator)
      if shared.degree() < 1 { continue }

      // A pole that some other path moves isn't cancelled, even if it matches a zero.
      factor = characteristic.common_factor(shared)
      if factor.degree() < 1 { continue }
      origin = Origin.cancels(zero.name, pole.name)
      found.push(Factor { polynomial: factor, origin, stability: stability(factor) })
    }
  }

  found
}

// Returns the largest factor that doesn't hold the gain.
fn fixed_factor(characteristic: Bivariate) -> Bivariate {
  var common = Univariate.of_int(0)
  for power in 0..most_terms(characteristic) {
    in_s = Polynomial.of(characteristic.coefficients.map(in_gain => in_gain.coefficient(power)))
    common = common.common_factor(in_s)
  }

  Polynomial.of(common.coefficients.map(coefficient => Polynomial.constant(coefficient)))
}

fn stability(factor: Bivariate) -> Stability {
  alone = Reduction { polynomial: factor, divisor: Univariate.of_int(1) }
  first = ranges.stable(alone, Ratio.of_int(1)).first() else return :at_no_gain
  if first.low is none and first.high is none { :at_every_gain } else { :at_some_gains }
}
