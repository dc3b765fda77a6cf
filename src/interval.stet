// Shows that a polynomial keeps one sign all the way from one number to another.
part proofs/interval

import big { Integer }
import ./algebra { is_product }
import ./evaluation { numbers, scaled_value, sign_at, value_at }
import ./integers { integer }
import ./polynomial { Polynomial, Ring, Univariate }
import ./ratio { Ratio, lies_below }

// The numbers strictly between two ends. An end that's none is at infinity.
pub data Interval { low: Ratio?, high: Ratio? }

pub spec fn Interval.holds(self, x: Ratio) -> Bool {
  (@low is not some(low) or lies_below(low, x)) and (@high is not some(high) or lies_below(x, high))
}

// Says that the ends don't meet or cross.
pub spec fn Interval.has_room(self) -> Bool {
  @low is not some(low) or @high is not some(high) or lies_below(low, high)
}

pub spec fn Interval.has_sign(self, polynomial: Univariate, sign: Int) -> Bool {
  every x: Ratio {
    if @holds(x) { value_at(polynomial, x).sign() == sign }
  }
}

// It always ends if the answer is true, or if the other sign is somewhere inside. But it may search
// forever around a root that only touches zero.
pub fn Interval.keeps_sign(self, polynomial: Univariate, sign: Int) -> Bool {
  claim if result { @has_sign(polynomial, sign) }

  var pending = Deque<Interval>()
  pending.push_back(self)
  while pending.pop_front() is some(piece) {
    invariant every x: Ratio {
      if @holds(x) {
        value_at(polynomial, x).sign() == sign or any left in pending { left.holds(x) }
      }
    }

    if piece.plainly_keeps_sign(polynomial, sign) { continue }
    middle = piece.middle()
    if sign_at(polynomial, middle) != sign { return false }
    prove every x: Ratio {
      lies_below(x, middle) or lies_below(middle, x) or value_at(polynomial, x).sign() == sign
    } by {
      evaluation.equal_numbers_have_one_sign(polynomial, x, middle)
    }

    pending.push_back(Interval { low: piece.low, high: middle })
    pending.push_back(Interval { low: middle, high: piece.high })
  }

  true
}

// This is the easy half of Descartes' rule of signs.
pub fn Interval.plainly_keeps_sign(self, polynomial: Univariate, sign: Int) -> Bool {
  claim if result { @has_sign(polynomial, sign) }

  if @low is none and @high is none { return false }
  moved = @move_to_positive_axis(polynomial)
  is_plain = moved.coefficients.any(coefficient => coefficient.sign() == sign)
    and moved.coefficients.all(coefficient => coefficient.sign() * sign >= 0)
    and sign != 0
  prove every x: Ratio {
    if is_plain and @holds(x) { value_at(polynomial, x).sign() == sign }
  } by {
    sign_is_moved(self, polynomial, moved, sign, x)
  }

  is_plain
}

// Substitutes for the variable so that the roots in the interval, and no others, become positive.
pub fn Interval.move_to_positive_axis(self, polynomial: Univariate) -> Univariate {
  require @low is not none or @high is not none
  claim is_substituted(result, polynomial, @top(), @bottom())

  substitute(polynomial, @top(), @bottom())
}

// The line `constant` + `slope`·x.
data Line { constant: Integer, slope: Integer }

// As x goes from 0 to infinity, top / bottom goes from the low end to the high one.
fn Interval.top(self) -> Line {
  Line { constant: @low?.numerator else integer(-1), slope: @high?.numerator else integer(1) }
}

fn Interval.bottom(self) -> Line {
  Line { constant: @low?.denominator else integer(0), slope: @high?.denominator else integer(0) }
}

// Returns the polynomial at top / bottom, times the power of `bottom` that clears the fractions.
fn substitute(polynomial: Univariate, top: Line, bottom: Line) -> Univariate {
  claim is_substituted(result, polynomial, top, bottom)

  top_factor = Polynomial.of([top.constant, top.slope])
  bottom_factor = Polynomial.of([bottom.constant, bottom.slope])
  var total = Polynomial.of(List<Integer>()), bottom_power = Univariate.of_int(1)
  for at, coefficient in reverse polynomial.coefficients {
    spec done = polynomial.coefficients.size - at

    invariant total.coefficients.size <= done, bottom_power.coefficients.size <= done + 1
    invariant every x: Fraction {
      x.of(total, done) == scaled_value(numbers(polynomial)[at..], done, x.on(top), x.on(bottom))
        and x.of(bottom_power, done + 1) == x.on(bottom).power(done)
    }

    spec (total_before, power_before, count) =
      (total, bottom_power, polynomial.coefficients.size - at)
    carried = total.mul(top_factor)
    added = bottom_power.scale(coefficient)
    total = carried.add(added)
    bottom_power = bottom_power.mul(bottom_factor)
    prove every x: Fraction {
      x.of(total, count) == scaled_value(numbers(polynomial)[at..], count, x.on(top), x.on(bottom))
        and x.of(bottom_power, count + 1) == x.on(bottom).power(count)
    } by {
      line_multiplies(carried, total_before, top_factor, top, count - 1, x)
      line_multiplies(bottom_power, power_before, bottom_factor, bottom, count, x)
      algebra.values_scale(
        numbers(added),
        numbers(power_before),
        coefficient.value(),
        count,
        x.u,
        x.v,
      )
      algebra.values_add(numbers(total), numbers(carried), numbers(added), count, x.u, x.v)
      evaluation.first_term_splits_off(numbers(polynomial)[at..], count, x.on(top), x.on(bottom))
    }
  }

  total
}

// Returns a number inside the interval. Any would be sound, and a short one keeps the sums quick.
pub fn Interval.middle(self) -> Ratio {
  one = Ratio.of_int(1)
  match (@low, @high) {
    (none, none) => Ratio.of_int(0)
    (some(low), none) => if low.sign() < 0 {
      Ratio.of_int(0)
    } else {
      low.add(low).round_down(one).add(one)
    }
    (none, some(high)) => Interval { low: high.neg(), high: none }.middle().neg()
    (some(low), some(high)) => low.midpoint(high)
  }
}
