// A criterion for damping, in the manner of Routh's. None of this runs.
//
// The roots whose damping is above p/q lie in a wedge about the negative axis. Multiplying them all
// by the *turn* p + j·√(q² - p²) takes the wedge's upper edge to the real axis, and the wedge below
// it. Roots come in conjugate pairs, so one edge is enough. The turned polynomial has a real part
// and an imaginary one, and its roots are all below the axis just when those two parts' roots
// interlace, which Sturm's chain tells.
//
// A polynomial is a list of terms, with the constant first. A row starts at its highest power.
part proofs/wedge

import ./algebra { Whole }
import ./criterion { follows, next_row, times }
import ./evaluation { term }
import ./ratio { Ratio }

// Says that the first column of the chain has one sign, and no zero. A zero at the top of the
// polynomial fails.
pub spec fn passes(terms: [Int], ratio: Ratio) -> Bool {
  sign = term(terms, terms.size - 1).sign()
  sign != 0
    and interlace(times(real_row(terms, ratio), sign), times(imaginary_row(terms, ratio), sign))
}

// Says that `lower`, and each row that follows it, starts with a positive number.
pub spec fn interlace(upper: [Int], lower: [Int]) -> Bool {
  decreases lower.size

  if lower.size == 0 { return true }
  lower[0] > 0 and interlace(lower, remainder_row(upper, lower))
}

// Two of Routh's steps leave a negative multiple of the remainder of `upper` divided by `lower`.
pub spec fn remainder_row(upper: [Int], lower: [Int]) -> [Int] {
  next_row(lower, next_row(upper, lower))
}

pub spec fn real_row(terms: [Int], ratio: Ratio) -> [Int] {
  range_list(0, terms.size).map(at => term(terms, terms.size - 1 - at) * turn_power(ratio, at).re)
}

// The highest term is real, so this row starts one power lower.
pub spec fn imaginary_row(terms: [Int], ratio: Ratio) -> [Int] {
  range_list(0, terms.size - 1)
    .map(at => term(terms, terms.size - 2 - at) * turn_power(ratio, at + 1).im)
}

pub spec fn turn_power(ratio: Ratio, exponent: Int) -> Surd {
  if exponent <= 0 { return Surd { re: 1, im: 0 } }
  turn_power(ratio, exponent - 1).mul(turn(ratio), square(ratio))
}

pub spec fn turn(ratio: Ratio) -> Surd { Surd { re: ratio.numerator.value(), im: 1 } }

pub spec fn square(ratio: Ratio) -> Int {
  (p, q) = (ratio.numerator.value(), ratio.denominator.value())
  q * q - p * p
}

// Says that every root's damping is above the ratio.
//
// As in `criterion.has_decaying_roots`, a root may be irrational. So this says that at the points
// that lack damping, out to any distance, the value keeps clear of zero. Points come as close as
// you like to any root there, and their values would then be too small.
pub spec fn has_damped_roots(terms: [Int], ratio: Ratio) -> Bool {
  every reach: Whole {
    any limit: Whole { keeps_clear(terms, ratio, reach.value, limit.value) }
  }
}

// Says that |p(s)|² >= 1 / limit, wherever |s|² <= reach and s lacks damping.
pub spec fn keeps_clear(terms: [Int], ratio: Ratio, reach: Int, limit: Int) -> Bool {
  every s: Point {
    if s.is_within(reach, square(ratio)) and lacks_damping(s.top, ratio) {
      is_large_at(terms, s, square(ratio), limit)
    }
  }
}

pub spec fn is_large_at(terms: [Int], s: Point, d: Int, limit: Int) -> Bool {
  row_value(highest_first(terms), terms.size, s, d).norm(d) * limit
    >= (s.bottom * s.bottom).power(terms.size - 1)
}

// Says that s is 0, or that minus its real part, over its magnitude, is at most the ratio.
pub spec fn lacks_damping(s: Surd, ratio: Ratio) -> Bool {
  (p, q) = (ratio.numerator.value(), ratio.denominator.value())
  s.re >= 0 or q * q * s.re * s.re <= p * p * s.norm(square(ratio))
}

// The half of the criterion that safety rests on.
pub proof fn passing_means_damping(terms: [Int], ratio: Ratio) {
  require 0 < ratio.numerator.value() < ratio.denominator.value(), passes(terms, ratio)
  claim has_damped_roots(terms, ratio)

  prove every reach: Whole {
    any limit: Whole { keeps_clear(terms, ratio, reach.value, limit.value) }
  } by {
    limit_exists(terms, ratio, reach.value, Whole { value: limit_of(terms, ratio, reach.value) })
  }
}

// Up to the second order, the criterion comes to the textbook's rule that b / (2·√(a·c)) > p/q.
pub proof fn low_orders(a: Int, b: Int, c: Int, ratio: Ratio) {
  spec p = ratio.numerator.value()
  spec q = ratio.denominator.value()

  require a > 0

  claim passes([b, a], ratio) == (b > 0)
  claim passes([c, b, a], ratio) == (b > 0 and c > 0 and q * q * b * b > 4 * p * p * a * c)

  prove turn_power(ratio, 1) == Surd { re: p, im: 1 }
  prove interlace([a, b * p], [b]) == (b > 0)
  (upper, lower) = ([a, b * p, c * (2 * p * p - q * q)], [b, 2 * c * p])
  prove times(real_row([c, b, a], ratio), 1) == upper
  prove times(imaginary_row([c, b, a], ratio), 1) == lower
  last = c * (q * q * b * b - 4 * p * p * a * c)
  prove remainder_row(upper, lower) == [last]
  prove interlace(lower, [last]) == (last > 0)
}

// A test of `has_damped_roots` itself: it notices that the damping of s² + s + 1 is just 1/2.
pub proof fn root_on_edge_is_noticed(ratio: Ratio) {
  require ratio.numerator.value() == 1, ratio.denominator.value() == 2
  claim not has_damped_roots([1, 1, 1], ratio)

  (reach, root) = (Whole { value: 1 }, Point { top: Surd { re: -1, im: 1 }, bottom: 2 })
  prove row_value(highest_first([1, 1, 1]), 3, root, 3) == Surd { re: 0, im: 0 }

  // That root, (-1 + j·√3) / 2, defeats any limit.
  prove every limit: Whole { not keeps_clear([1, 1, 1], ratio, reach.value, limit.value) }
}

pub proof fn scaling_keeps_verdict(upper: [Int], lower: [Int], a: Int, b: Int) {
  require a > 0, b > 0
  decreases lower.size
  claim interlace(times(upper, a), times(lower, b)) == interlace(upper, lower)

  if lower.size > 0 {
    remainder_scales(upper, lower, a, b)
    scaling_keeps_verdict(lower, remainder_row(upper, lower), b, b * (a * b))
  }
}

proof fn remainder_scales(upper: [Int], lower: [Int], a: Int, b: Int) {
  claim remainder_row(times(upper, a), times(lower, b))
    == times(remainder_row(upper, lower), b * (a * b))

  criterion.next_row_scales(upper, lower, a, b)
  criterion.next_row_scales(lower, next_row(upper, lower), b, a * b)
}

// A chain may divide a row by a positive number at each of the two steps.
pub proof fn division_keeps_verdict(
  upper: [Int],
  lower: [Int],
  middle: [Int],
  next: [Int],
  first: Int,
  second: Int,
  sign: Int,
) {
  require follows(middle, upper, lower, first), follows(next, lower, middle, second)
  require lower.size > 0, first > 0, second > 0, sign == 1 or sign == -1
  claim interlace(times(upper, sign), times(lower, sign))
    == (lower[0] * sign > 0 and interlace(times(lower, sign), times(next, sign)))

  prove next_row(upper, lower) == times(middle, first)
  prove next_row(lower, middle) == times(next, second)
  prove times(lower, 1) == lower

  criterion.next_row_scales(lower, middle, 1, first)
  prove remainder_row(upper, lower) == times(times(next, second), first)
  remainder_scales(upper, lower, sign, sign)
  prove times(remainder_row(upper, lower), sign * (sign * sign))
    == times(times(next, sign), first * second)

  scaling_keeps_verdict(times(lower, sign), times(next, sign), 1, first * second)
}

// The complex number re + im·j·√d, for some positive d that the methods are given.
pub spec data Surd { re: Int, im: Int }

pub spec fn Surd.mul(self, other: Surd, d: Int) -> Surd {
  Surd { re: @re * other.re - d * @im * other.im, im: @re * other.im + @im * other.re }
}

pub spec fn Surd.add(self, other: Surd) -> Surd { Surd { re: @re + other.re, im: @im + other.im } }

pub spec fn Surd.times(self, factor: Int) -> Surd { Surd { re: @re * factor, im: @im * factor } }

// The square of the distance from 0.
pub spec fn Surd.norm(self, d: Int) -> Int { @re * @re + d * @im * @im }

// The complex fraction top / bottom.
pub spec data Point { top: Surd, bottom: Int }

pub spec fn Point.is_within(self, reach: Int, d: Int) -> Bool {
  @bottom > 0 and @top.norm(d) <= reach * @bottom * @bottom
}

pub spec fn highest_first(terms: [Int]) -> [Int] {
  range_list(0, terms.size).map(at => term(terms, terms.size - 1 - at))
}

// The value at s of a row's first `count` entries, times bottom^(count - 1) to keep it whole.
pub spec fn row_value(row: [Int], count: Int, s: Point, d: Int) -> Surd {
  if count <= 0 { return Surd { re: 0, im: 0 } }
  last = Surd { re: term(row, count - 1) * s.bottom.power(count - 1), im: 0 }
  row_value(row, count - 1, s, d).mul(s.top, d).add(last)
}
