// A criterion for damping, in the manner of Routh's. None of this runs.
//
// The roots whose damping is above p/q lie in a wedge about the negative axis. Multiplying them all
// by the *turn* p + j·√(q² - p²) takes the wedge's upper edge to the real axis, and the wedge below
// it. Roots come in conjugate pairs, so one edge is enough. The turned polynomial has a real part
// and an imaginary one, and its roots are all below the axis just when those two parts' roots
// interlace, which Sturm's chain tells.
//
// A polynomial is a list of terms, with the constant first. A row starts at its highest power.
import ./criterion { follows, next_row, times }
import ./evaluation { term }
import ./ratio { Ratio }

// Says that the first column of the chain has one sign, and no zero. A zero at the top of the
// polynomial fails.
pub spec fn passes(terms: [Int], ratio: Ratio) -> Bool {
  sign = term(terms, terms.size - 1).sign()
  sign != 0
    and interlace(times(real_row(terms, ratio), sign), times(imaginary_row(terms, ratio), sign))
}

// Says that `lower`, and each row that follows it, starts with a positive number.
pub spec fn interlace(upper: [Int], lower: [Int]) -> Bool {
  decreases lower.size

  if lower.size == 0 { return true }
  lower[0] > 0 and interlace(lower, remainder_row(upper, lower))
}

// Two of Routh's steps leave a negative multiple of the remainder of `upper` divided by `lower`.
pub spec fn remainder_row(upper: [Int], lower: [Int]) -> [Int] {
  next_row(lower, next_row(upper, lower))
}

pub spec fn real_row(terms: [Int], ratio: Ratio) -> [Int] {
  range_list(0, terms.size).map(at => term(terms, terms.size - 1 - at) * turn_power(ratio, at).re)
}

// The highest term is real, so this row starts one power lower.
pub spec fn imaginary_row(terms: [Int], ratio: Ratio) -> [Int] {
  range_list(0, terms.size - 1)
    .map(at => term(terms, terms.size - 2 - at) * turn_power(ratio, at + 1).im)
}

pub spec fn turn_power(ratio: Ratio, exponent: Int) -> Surd {
  if exponent <= 0 { return Surd { re: 1, im: 0 } }
  turn_power(ratio, exponent - 1).mul(turn(ratio), square(ratio))
}

pub spec fn turn(ratio: Ratio) -> Surd { Surd { re: ratio.numerator.value(), im: 1 } }

pub spec fn square(ratio: Ratio) -> Int {
  (p, q) = (ratio.numerator.value(), ratio.denominator.value())
  q * q - p * p
}

pub proof fn scaling_keeps_verdict(upper: [Int], lower: [Int], a: Int, b: Int) {
  require a > 0, b > 0
  decreases lower.size
  claim interlace(times(upper, a), times(lower, b)) == interlace(upper, lower)

  if lower.size > 0 {
    remainder_scales(upper, lower, a, b)
    scaling_keeps_verdict(lower, remainder_row(upper, lower), b, b * (a * b))
  }
}

proof fn remainder_scales(upper: [Int], lower: [Int], a: Int, b: Int) {
  claim remainder_row(times(upper, a), times(lower, b))
    == times(remainder_row(upper, lower), b * (a * b))

  criterion.next_row_scales(upper, lower, a, b)
  criterion.next_row_scales(lower, next_row(upper, lower), b, a * b)
}

// A chain may divide a row by a positive number at each of the two steps.
pub proof fn division_keeps_verdict(
  upper: [Int],
  lower: [Int],
  middle: [Int],
  next: [Int],
  first: Int,
  second: Int,
  sign: Int,
) {
  require follows(middle, upper, lower, first), follows(next, lower, middle, second)
  require lower.size > 0, first > 0, second > 0, sign == 1 or sign == -1
  claim interlace(times(upper, sign), times(lower, sign))
    == (lower[0] * sign > 0 and interlace(times(lower, sign), times(next, sign)))

  prove next_row(upper, lower) == times(middle, first)
  prove next_row(lower, middle) == times(next, second)
  prove times(lower, 1) == lower

  criterion.next_row_scales(lower, middle, 1, first)
  prove remainder_row(upper, lower) == times(times(next, second), first)
  remainder_scales(upper, lower, sign, sign)
  prove times(remainder_row(upper, lower), sign * (sign * sign))
      == times(times(next, sign), first * second) by {
    cases sign == 1
  }

  prove times(times(lower, sign), 1) == times(lower, sign)
  scaling_keeps_verdict(times(lower, sign), times(next, sign), 1, first * second)
}

// The complex number re + im·j·√d, for some positive d that the methods are given.
pub spec data Surd { re: Int, im: Int }

pub spec fn Surd.mul(self, other: Surd, d: Int) -> Surd {
  Surd { re: @re * other.re - d * @im * other.im, im: @re * other.im + @im * other.re }
}
