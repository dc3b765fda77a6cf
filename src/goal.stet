// A goal is a list of limits on where the roots may be, with any decay first.
import big { Integer }
import ./criterion
import ./evaluation { are_positive_at, at_gain, scaled_value, terms_at }
import ./hurwitz
import ./polynomial { Bivariate, Place, Polynomial, Ring, Univariate }
import ./ratio { Ratio }
import ./routh { Table }
import ./sturm
import ./wedge

pub type Rate = Ratio where it.sign() > 0, "must be above 0"

pub type Damping = Ratio
  where it.sign() > 0 and it.is_below(Ratio.of_int(1)), "must be above 0 and below 1"

pub type Limit = decay(Rate) | damping(Damping)

pub fn Limit.value(self) -> Ratio {
  match self {
    :decay(rate) => rate
    :damping(ratio) => ratio
  }
}

// What it means for a polynomial to pass this limit's criterion at a gain.
pub spec fn Limit.holds_at(self, polynomial: Bivariate, gain: Ratio) -> Bool {
  match self {
    :decay(rate) => criterion.passes(terms_at(shifted(polynomial, rate), gain))
    :damping(ratio) => wedge.passes(terms_at(polynomial, gain), ratio)
  }
}

// Says where the roots are at this gain, with no mention of a table.
pub spec fn Limit.bounds_roots(self, polynomial: Bivariate, gain: Ratio) -> Bool {
  match self {
    :decay(rate) => criterion.has_decaying_roots(terms_at(shifted(polynomial, rate), gain))
    :damping(ratio) => wedge.has_damped_roots(terms_at(polynomial, gain), ratio)
  }
}

// A loop that passes isn't too slow, and doesn't ring too much.
pub proof fn Limit.passing_bounds_roots(self, polynomial: Bivariate, gain: Ratio) {
  require @holds_at(polynomial, gain)
  claim @bounds_roots(polynomial, gain)

  match self {
    :decay(rate) => criterion.passing_means_decay(terms_at(shifted(polynomial, rate), gain))
    :damping(ratio) => wedge.passing_means_damping(terms_at(polynomial, gain), ratio)
  }
}

// Returns true if every root is within the limit at this gain, and the order doesn't drop.
pub fn Limit.is_met(self, polynomial: Bivariate, gain: Ratio) -> Bool {
  claim result == @holds_at(polynomial, gain)

  match self {
    :decay(rate) => hurwitz.is_stable(at_gain(shifted(polynomial, rate), gain))
    :damping(ratio) => sturm.is_damped(at_gain(polynomial, gain), ratio)
  }
}

// Returns polynomials in the gain that are all positive just where the limit is met. The last is
// zero wherever a root is on the limit.
pub fn Limit.margins(self, polynomial: Bivariate) -> List<Univariate> {
  require not polynomial.is_zero()
  claim every gain: Ratio { are_positive_at(result, gain) == @holds_at(polynomial, gain) }

  match self {
    :decay(rate) => Table.of(shifted(polynomial, rate)).margins()
    :damping(ratio) => sturm.margins(polynomial, ratio)
  }
}

// For a rate of p/q, each root s becomes q·s + p, which is q·(s + rate). So the roots that decay
// fast enough end up left of the imaginary axis, and no others do.
fn shifted(polynomial: Bivariate, rate: Ratio) -> Bivariate {
  claim every place: Place {
    result.at(place) == shifted_value(polynomial, polynomial.coefficients.size, rate, place)
  }

  top = Bivariate.variable().sub(whole(rate.numerator))
  bottom = whole(rate.denominator)
  var total = Bivariate.of_int(0), top_power = Bivariate.of_int(1)
  for power, coefficient in polynomial.coefficients {
    invariant every place: Place {
      total.at(place) == shifted_value(polynomial, power, rate, place)
        and top_power.at(place) == top.at(place).power(power)
    }

    total = total.mul(bottom).add(top_power.scale(coefficient))
    top_power = top_power.mul(top)
  }

  total
}

// The value of the first `count` terms at (s - p) / q, times the power of q that keeps it whole.
spec fn shifted_value(polynomial: Bivariate, count: Int, rate: Ratio, place: Place) -> Int {
  (p, q) = (rate.numerator.value(), rate.denominator.value())
  scaled_value(polynomial.terms(place.rest()), count, place.first() - p, q)
}

fn whole(number: Integer) -> Bivariate {
  claim every place: Place { result.at(place) == number.value() }

  Polynomial.constant(Polynomial.constant(number))
}
