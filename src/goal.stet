// A goal is a list of limits on where the roots may be, with any decay first.
//
// Routh's criterion only says whether roots are left of the imaginary axis. So each limit moves a
// polynomial's roots, in such a way that those within the limit end up on the left, and no others.
import big { Integer }
import ./complex { Complex }
import ./criterion { passes }
import ./evaluation { scaled_value, term, terms_at }
import ./polynomial { Bivariate, Place, Polynomial, Ring }
import ./ratio { Ratio }

pub type Rate = Ratio where it.sign() > 0, "must be above 0"

pub type Damping = Ratio
  where it.sign() > 0 and it.is_below(Ratio.of_int(1)), "must be above 0 and below 1"

pub type Limit = decay(Rate) | damping(Damping)

pub fn Limit.value(self) -> Ratio {
  match self {
    :decay(rate) => rate
    :damping(ratio) => ratio
  }
}

// Says that at this gain, the polynomial passes the exact test of this limit.
pub spec fn Limit.holds_at(self, polynomial: Bivariate, gain: Ratio) -> Bool {
  passes(terms_at(@move_roots(polynomial), gain))
}

// Returns a polynomial that's stable at just the gains where this one's roots are within the limit.
pub fn Limit.move_roots(self, polynomial: Bivariate) -> Bivariate {
  match self {
    :decay(rate) => shifted(polynomial, rate)
    :damping(ratio) => turned(polynomial, Turn.for_damping(ratio))
  }
}

// For a rate of p/q, each root s becomes q·s + p, which is q·(s + rate).
fn shifted(polynomial: Bivariate, rate: Ratio) -> Bivariate {
  claim every place: Place {
    result.at(place) == shifted_value(polynomial, polynomial.coefficients.size, rate, place)
  }

  top = Bivariate.variable().sub(whole(rate.numerator))
  bottom = whole(rate.denominator)
  var total = Bivariate.of_int(0), top_power = Bivariate.of_int(1)
  for power, coefficient in polynomial.coefficients {
    invariant every place: Place {
      total.at(place) == shifted_value(polynomial, power, rate, place)
        and top_power.at(place) == top.at(place).power(power)
    }

    spec before = total
    total = total.mul(bottom).add(top_power.scale(coefficient))
    prove every place: Place {
      total.at(place) == shifted_value(polynomial, power + 1, rate, place)
    } by {
      prove top.at(place) == place.first() - rate.numerator.value()
      prove evaluation.term(polynomial.terms(place.rest()), power) == coefficient.at(place.rest())
      prove total.at(place)
        == before.at(place) * rate.denominator.value()
          + top_power.at(place) * coefficient.at(place.rest())
    }

    top_power = top_power.mul(top)
  }

  total
}

// The value of the first `count` terms at (s - p) / q, times the power of q that keeps it whole.
spec fn shifted_value(polynomial: Bivariate, count: Int, rate: Ratio, place: Place) -> Int {
  (p, q) = (rate.numerator.value(), rate.denominator.value())
  scaled_value(polynomial.terms(place.rest()), count, place.first() - p, q)
}

// The complex number `real` + j·√`square`. Multiplying by it turns a root about 0, and stretches
// it.
type Turn { real: Integer, square: Integer }

// Roots that are damped enough lie in a wedge about the negative axis. This turns one of its edges
// onto the imaginary axis, by the angle whose sine is the ratio.
fn Turn.for_damping(ratio: Damping) -> Turn {
  claim every s: Complex { result.leaves_on_left(s) == is_damped(s, ratio) } by {
    (p, q) = (ratio.numerator.value(), ratio.denominator.value())
    prove 0 < p < q
    prove result.real.value() > 0
    along = result.real.value() * s.re
    prove (along < 0) == (s.re < 0)
    prove along * along - result.square.value() * s.im * s.im
      == result.real.value() * (q * q * s.re * s.re - p * p * s.norm())
  }

  above = ratio.numerator.mul(ratio.numerator)
  real = ratio.denominator.mul(ratio.denominator).sub(above)
  Turn { real, square: above.mul(real) }
}

// Says that minus the real part, over the magnitude, is above the ratio.
spec fn is_damped(s: Complex, ratio: Ratio) -> Bool {
  (p, q) = (ratio.numerator.value(), ratio.denominator.value())
  s.re < 0 and q * q * s.re * s.re > p * p * s.norm()
}

// Says that s has a negative real part when it's turned either way. That part is then
// real·re ± √square·im.
spec fn Turn.leaves_on_left(self, s: Complex) -> Bool {
  along = @real.value() * s.re
  along < 0 and along * along > @square.value() * s.im * s.im
}

// Each root becomes two, one turned each way. Turning them all one way gives a polynomial with
// complex coefficients, and turning them the other way gives its conjugate. So their product has
// twice the order, and whole coefficients.
fn turned(polynomial: Bivariate, turn: Turn) -> Bivariate {
  claim every place: Place {
    result.at(place) == turn.norm(turn.value(polynomial, polynomial.coefficients.size, place))
  }

  (real, square) = (whole(turn.real), whole(turn.square))
  var re = Bivariate.of_int(0), im = Bivariate.of_int(0), s_power = Bivariate.of_int(1)
  for power, coefficient in polynomial.coefficients {
    invariant every place: Place {
      Surd { re: re.at(place), im: im.at(place) } == turn.value(polynomial, power, place)
        and s_power.at(place) == place.first().power(power)
    }

    next_re = re.mul(real).sub(im.mul(square)).add(s_power.scale(coefficient))
    im = im.mul(real).add(re)
    re = next_re
    s_power = s_power.mul(Bivariate.variable())
  }

  re.mul(re).add(im.mul(im).mul(square))
}

// The complex number re + im·j·√square, for some turn's `square`.
spec data Surd { re: Int, im: Int }

// The square of the distance from 0, which is the number times its conjugate.
spec fn Turn.norm(self, x: Surd) -> Int { x.re * x.re + x.im * x.im * @square.value() }

// The value of the first `count` terms at s / turn, times the power of the turn that keeps it
// whole.
spec fn Turn.value(self, polynomial: Bivariate, count: Int, place: Place) -> Surd {
  if count <= 0 { return Surd { re: 0, im: 0 } }
  before = @value(polynomial, count - 1, place)
  last = term(polynomial.terms(place.rest()), count - 1) * place.first().power(count - 1)
  Surd {
    re: before.re * @real.value() - before.im * @square.value() + last,
    im: before.im * @real.value() + before.re,
  }
}

fn whole(number: Integer) -> Bivariate {
  claim every place: Place { result.at(place) == number.value() }

  Polynomial.constant(Polynomial.constant(number))
}
