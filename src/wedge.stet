// A criterion for damping, in the manner of Routh's. None of this runs.
//
// The roots whose damping is above p/q lie in a wedge about the negative axis. Multiplying them all
// by the *turn* p + j·√(q² - p²) takes the wedge's upper edge to the real axis, and the wedge below
// it. Roots come in conjugate pairs, so one edge is enough. The turned polynomial has a real part
// and an imaginary one, and its roots are all below the axis just when those two parts' roots
// interlace, which Sturm's chain tells.
//
// A polynomial is a list of terms, with the constant first. A row starts at its highest power.
import ./criterion { next_row, times }
import ./evaluation { term }
import ./ratio { Ratio }

// Says that the first column of the chain has one sign, and no zero. A zero at the top of the
// polynomial fails.
pub spec fn passes(terms: [Int], ratio: Ratio) -> Bool {
  sign = term(terms, terms.size - 1).sign()
  sign != 0
    and interlace(times(real_row(terms, ratio), sign), times(imaginary_row(terms, ratio), sign))
}

// Says that `lower`, and each row that follows it, starts with a positive number.
pub spec fn interlace(upper: [Int], lower: [Int]) -> Bool {
  decreases lower.size

  if lower.size == 0 { return true }
  lower[0] > 0 and interlace(lower, remainder_row(upper, lower))
}

// Two of Routh's steps leave a negative multiple of the remainder of `upper` divided by `lower`.
pub spec fn remainder_row(upper: [Int], lower: [Int]) -> [Int] {
  next_row(lower, next_row(upper, lower))
}

pub spec fn real_row(terms: [Int], ratio: Ratio) -> [Int] {
  range_list(0, terms.size).map(at => term(terms, terms.size - 1 - at) * turn_power(ratio, at).re)
}

// The highest term is real, so this row starts one power lower.
pub spec fn imaginary_row(terms: [Int], ratio: Ratio) -> [Int] {
  range_list(0, terms.size - 1)
    .map(at => term(terms, terms.size - 2 - at) * turn_power(ratio, at + 1).im)
}

pub spec fn turn_power(ratio: Ratio, exponent: Int) -> Surd {
  if exponent <= 0 { return Surd { re: 1, im: 0 } }
  turn_power(ratio, exponent - 1).mul(turn(ratio), square(ratio))
}

pub spec fn turn(ratio: Ratio) -> Surd { Surd { re: ratio.numerator.value(), im: 1 } }

pub spec fn square(ratio: Ratio) -> Int {
  (p, q) = (ratio.numerator.value(), ratio.denominator.value())
  q * q - p * p
}

// The complex number re + im·j·√d, for some positive d that the methods are given.
pub spec data Surd { re: Int, im: Int }

pub spec fn Surd.mul(self, other: Surd, d: Int) -> Surd {
  Surd { re: @re * other.re - d * @im * other.im, im: @re * other.im + @im * other.re }
}
