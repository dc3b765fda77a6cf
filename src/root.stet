// A real root of a polynomial, held between two fractions that can be moved as close as needed.
import ./evaluation { scaled_value_at, sign_at, value_at }
import ./integers { integer }
import ./polynomial { Univariate }
import ./ratio { Ratio, is_span_at_most, lies_below, spans_at_most, spans_less, whole_steps }

pub type Root {
  pub readonly polynomial: Univariate,
  pub readonly low: Ratio,
  pub readonly high: Ratio,
}
  // Either the root is known exactly, or the polynomial changes sign between the two ends.
  claim if @low == @high {
    value_at(@polynomial, @low) == 0
  } else {
    lies_below(@low, @high) and changes_sign(@polynomial, @low, @high)
  }

pub spec fn changes_sign(polynomial: Univariate, low: Ratio, high: Ratio) -> Bool {
  value_at(polynomial, low).sign() * value_at(polynomial, high).sign() == -1
}

// Returns none unless the polynomial changes sign from `low` to `high`. The methods below expect it
// to have only one root there.
pub fn Root.between(polynomial: Univariate, low: Ratio, high: Ratio) -> Root? {
  claim (result is not none) == (lies_below(low, high) and changes_sign(polynomial, low, high))
  claim if result is some(root) {
    root.polynomial == polynomial and root.low == low and root.high == high
  }

  if not low.is_below(high) or sign_at(polynomial, low) * sign_at(polynomial, high) != -1 {
    return none
  }

  Root { polynomial, low, high }
}

pub fn Root.is_exact(self) -> Bool { @low == @high }

// Says that the bracket shows the root to be below x.
pub spec fn Root.is_below(self, x: Ratio) -> Bool {
  lies_below(@low, x) and not lies_below(x, @high)
}

pub spec fn Root.is_above(self, x: Ratio) -> Bool {
  lies_below(x, @high) and not lies_below(@low, x)
}

pub fn Root.is_surely_below(self, x: Ratio) -> Bool {
  claim result == @is_below(x)

  @low.is_below(x) and not x.is_below(@high)
}

pub fn Root.is_surely_above(self, x: Ratio) -> Bool {
  claim result == @is_above(x)

  x.is_below(@high) and not @low.is_below(x)
}

// Says that this bracket lies within the other, and is of the same polynomial.
pub spec fn Root.narrows(self, wide: Root) -> Bool {
  @polynomial == wide.polynomial
    and every x: Ratio {
      if wide.is_below(x) { @is_below(x) }
    }
    and every x: Ratio {
      if wide.is_above(x) { @is_above(x) }
    }
}

// Says that the bracket shows the root to be less than `step` from x, either way.
pub spec fn Root.is_near(self, x: Ratio, step: Ratio) -> Bool {
  (not lies_below(x, @high) and spans_at_most(@low, x, step) and spans_less(@high, x, step))
    or (not lies_below(@low, x) and spans_at_most(x, @high, step) and spans_less(x, @low, step))
}

// Says that the bracket has no multiple of `step` inside it.
pub spec fn Root.fits_cell(self, step: Ratio) -> Bool { ratio.shares_cell(@low, @high, step) }

// Returns the root exactly if it's rational. Otherwise returns it between two neighboring decimals,
// which are no more than `width` apart. They have the fewest places that leave out the `neighbors`,
// so those have to be at least as near as any other root of its polynomial.
pub fn Root.to_width(self, width: Ratio, neighbors: [Root]) -> Root {
  require width.sign() > 0
  claim result.polynomial == @polynomial
  claim spans_at_most(result.low, result.high, width)

  var fine = copy self
  fine.find_if_rational()
  if fine.is_exact() { return fine }

  var step = Ratio.of_int(1)
  while width.is_below(step) { step = step.div(Ratio.of_int(10)) }

  loop {
    fine.narrow_to_cell(step)
    low = fine.low.round_down(step)
    high = low.add(step)
    if not neighbors.any(other => other.is_within(low, high))
        and is_span_at_most(low, high, width) {
      return Root.between(@polynomial, low, high) else panic("a bracket has only one root")
    }

    step = step.div(Ratio.of_int(10))
  }
}

// Returns the same root, in a bracket that has no multiple of `step` inside it. So its high end
// rounds up, and its low end rounds down, just as the root does.
pub fn Root.to_cell(self, step: Ratio) -> Root {
  require step.sign() > 0
  claim result.narrows(self) and result.fits_cell(step)

  var fine = copy self
  fine.narrow_to_cell(step)
  fine
}

// Returns the smallest multiple of `step` that's at or above the whole bracket.
pub fn Root.round_up(self, step: Ratio) -> Ratio {
  require step.sign() > 0
  claim if @fits_cell(step) { @is_near(result, step) }
  claim every x: Ratio {
    if lies_below(result, x) { @is_below(x) }
  }

  @high.round_up(step)
}

pub fn Root.round_down(self, step: Ratio) -> Ratio {
  require step.sign() > 0
  claim if @fits_cell(step) { @is_near(result, step) }
  claim every x: Ratio {
    if lies_below(x, result) { @is_above(x) }
  }

  rounded = @low.round_down(step)
  proof ratio.cell_is_one_step(rounded, @high, whole_steps(@low, step), step)
  rounded
}

// If two roots' rounded ends meet or cross, no multiple of `step` but `up` could be between them.
pub proof fn cells_coincide(from: Root, to: Root, up: Ratio, down: Ratio, step: Ratio) {
  require step.sign() > 0, not lies_below(up, from.high), not lies_below(up, down)
  require ratio.excess(down, whole_steps(to.low, step), step) == 0

  spec is_settled = ratio.shares_cell(from.low, up, step) and to.fits_cell(step)
  claim if is_settled {
    (from.is_below(up) and to.is_above(up)) or ratio.shares_cell(from.low, to.high, step)
  }

  claim if is_settled and to.is_above(up) { to.is_near(up, step) }

  (first, last) = (whole_steps(from.low, step) + 1, whole_steps(to.low, step))
  ratio.excess_gives_side(up, down, last, step)
  ratio.cell_is_one_step(up, to.low, last, step)
  ratio.cell_is_one_step(up, to.high, last, step)
  if is_settled and last >= first {
    prove ratio.excess(up, first, step) == 0 and first == last
    ratio.excess_gives_side(from.low, up, first, step)
    ratio.excess_gives_side(to.low, up, first, step)
    ratio.excess_gives_side(to.high, up, first, step)
  }
}

// Narrows two brackets until there's a space between them. The roots have to differ, or this would
// never end.
pub fn Root.separate_from(edit self, edit other: Root) {
  while not @high.is_below(other.low) and not other.high.is_below(@low) {
    if is_span_at_most(@low, @high, other.high.sub(other.low)) { other.halve() } else { @halve() }
  }
}

fn Root.halve(edit self) {
  claim @narrows(old self)

  @cut(@low.midpoint(@high))
}

// Returns true if low <= root <= high.
fn Root.is_within(self, low: Ratio, high: Ratio) -> Bool {
  var fine = copy self
  fine.cut(low)
  fine.cut(high)
  not fine.low.is_below(low) and not high.is_below(fine.high)
}

// The denominator of a rational root divides the leading coefficient.
fn Root.find_if_rational(edit self) {
  claim @polynomial == old @polynomial

  @narrow_to_cell(Ratio.of(integer(1), @polynomial.leading().abs()))
}

// Narrows the bracket until it has no multiple of `step` inside it.
fn Root.narrow_to_cell(edit self, step: Ratio) {
  claim @narrows(old self)
  claim if step.sign() > 0 { @fits_cell(step) }

  // Near a simple root the secant doubles the known digits each time. So each good guess is trusted
  // with twice as many bits, and each bad one with half as many (Abbott's quadratic refinement).
  var bits: Size = 2
  while not is_span_at_most(@low, @high, step) {
    margin = @high.sub(@low).div(Ratio.whole(integer(1).shl(bits)))
    guess = @low.add(@secant_offset(margin))
    @cut(guess)
    @cut(guess.add(margin))
    if is_span_at_most(@low, @high, margin) {
      bits *= 2
    } else {
      bits = max(bits / 2, 2)
      @halve()
    }
  }

  // The bracket now has room for just one multiple.
  spec count = whole_steps(@low, step) + 1
  multiple = @low.next_multiple(step)
  proof ratio.cell_is_one_step(@low, @high, count, step)
  proof ratio.excess_gives_side(@high, multiple, count, step)
  @cut(multiple)
}

// Returns how far above `low` the line through both ends crosses zero, as a multiple of `margin`.
fn Root.secant_offset(self, margin: Ratio) -> Ratio {
  degree = @polynomial.degree()
  at_low = scaled_value_at(@polynomial, @low).abs().mul(@high.denominator.pow(degree))
  at_high = scaled_value_at(@polynomial, @high).abs().mul(@low.denominator.pow(degree))
  margins = @high.sub(@low).div(margin).numerator
  division =
    margins.mul(at_low).div_rem_floor(at_low.add(at_high)) else panic("the ends aren't roots")
  Ratio.whole(division.quotient).mul(margin)
}

// Keeps the side of `point` that has the root. Any point is safe, so guesses need no proof.
fn Root.cut(edit self, point: Ratio) {
  claim @narrows(old self)
  claim if lies_below(old @low, point) and lies_below(point, old @high) {
    (@low == point and (@high == point or @high == old @high))
      or (@low == old @low and @high == point)
  } else {
    self == old self
  }

  if not (@low.is_below(point) and point.is_below(@high)) { return }
  sign = sign_at(@polynomial, point)
  if sign == 0 {
    @low = point
    @high = point
  } else if sign == sign_at(@polynomial, @low) {
    @low = point
  } else {
    @high = point
  }
}
