// A goal is a list of limits on where the roots may be, with any decay first.
//
// Routh's criterion only says whether roots are left of the imaginary axis. So each limit moves a
// polynomial's roots, in such a way that those within the limit end up on the left, and no others.
import big { Integer }
import ./evaluation { scaled_value }
import ./polynomial { Bivariate, Place, Polynomial, Ring }
import ./ratio { Ratio }

pub type Rate = Ratio where it.sign() > 0, "must be above 0"

pub type Limit = decay(Rate)

// Returns a polynomial that's stable at just the gains where this one's roots are within the limit.
pub fn Limit.move_roots(self, polynomial: Bivariate) -> Bivariate {
  match self {
    :decay(rate) => shifted(polynomial, rate)
  }
}

// For a rate of p/q, each root s becomes q·s + p, which is q·(s + rate).
fn shifted(polynomial: Bivariate, rate: Ratio) -> Bivariate {
  claim every place: Place {
    result.at(place) == shifted_value(polynomial, polynomial.coefficients.size, rate, place)
  }

  top = Bivariate.variable().sub(whole(rate.numerator))
  bottom = whole(rate.denominator)
  var total = Bivariate.of_int(0), top_power = Bivariate.of_int(1)
  for power, coefficient in polynomial.coefficients {
    invariant every place: Place {
      total.at(place) == shifted_value(polynomial, power, rate, place)
        and top_power.at(place) == top.at(place).power(power)
    }

    spec before = total
    total = total.mul(bottom).add(top_power.scale(coefficient))
    prove every place: Place {
      total.at(place) == shifted_value(polynomial, power + 1, rate, place)
    } by {
      prove top.at(place) == place.first() - rate.numerator.value()
      prove evaluation.term(polynomial.terms(place.rest()), power) == coefficient.at(place.rest())
      prove total.at(place)
        == before.at(place) * rate.denominator.value()
          + top_power.at(place) * coefficient.at(place.rest())
    }

    top_power = top_power.mul(top)
  }

  total
}

// The value of the first `count` terms at (s - p) / q, times the power of q that keeps it whole.
spec fn shifted_value(polynomial: Bivariate, count: Int, rate: Ratio, place: Place) -> Int {
  (p, q) = (rate.numerator.value(), rate.denominator.value())
  scaled_value(polynomial.terms(place.rest()), count, place.first() - p, q)
}

fn whole(number: Integer) -> Bivariate {
  claim every place: Place { result.at(place) == number.value() }

  Polynomial.constant(Polynomial.constant(number))
}
