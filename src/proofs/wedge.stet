// Why a polynomial that passes has no root on the wedge's edge or outside it.
//
// Take a turned point r that isn't below the real axis. If three rows in turn have the values A, B
// and C there, then a positive multiple of A is (α·r + β)·B - C, with α > 0. So going up the chain,
// each value is at most half a turn ahead of the next, and two neighbors are never both small. The
// turned polynomial is the top row plus j·√d times the second, and so it isn't small either.
part of wedge

// This is negative if a is behind b, going anticlockwise.
spec fn lead(a: Surd, b: Surd) -> Int { a.im * b.re - a.re * b.im }

spec fn is_sound_pair(a: Surd, b: Surd, bottom: Int, d: Int, power: Int, limit: Int) -> Bool {
  lead(a, b) >= 0
    and limit > 0
    and (a.norm(d) + bottom * bottom * b.norm(d)) * limit >= (bottom * bottom).power(power)
}

// One division in the chain: scale·A = (slope·r + offset)·B - C.
spec data Step { scale: Int, slope: Int, offset: Int }

spec fn step_of(upper: [Int], lower: [Int]) -> Step {
  Step {
    scale: term(lower, 0) * term(lower, 0),
    slope: term(lower, 0) * term(upper, 0),
    offset: term(next_row(upper, lower), 0),
  }
}

spec fn Step.quotient(self, r: Point) -> Surd {
  Surd { re: @slope * r.top.re + @offset * r.bottom, im: @slope * r.top.im }
}

spec fn Step.joins(self, a: Surd, b: Surd, c: Surd, r: Point, d: Int) -> Bool {
  a.times(@scale).add(c.times(r.bottom * r.bottom)) == b.mul(@quotient(r), d)
}

spec fn Step.quotient_limit(self, reach: Int) -> Int {
  2 * @slope * @slope * reach + 2 * @offset * @offset
}

spec fn Step.limit(self, reach: Int) -> Int { 1 + 2 * @scale * @scale + 2 * @quotient_limit(reach) }

// How much smaller the values of two rows can be than the last row's.
spec fn limit_below(upper: [Int], lower: [Int], reach: Int) -> Int {
  decreases lower.size

  if lower.size == 0 { return 1 }
  step_of(upper, lower).limit(reach) * limit_below(lower, remainder_row(upper, lower), reach)
}

spec fn turned_limit(terms: [Int], ratio: Ratio, reach: Int) -> Int {
  sign = term(terms, terms.size - 1).sign()
  limit_below(
    times(real_row(terms, ratio), sign),
    times(imaginary_row(terms, ratio), sign),
    reach * turn(ratio).norm(square(ratio)),
  )
}

spec fn limit_of(terms: [Int], ratio: Ratio, reach: Int) -> Int {
  turn_power(ratio, terms.size - 1).norm(square(ratio)) * turned_limit(terms, ratio, reach)
}

proof fn limit_exists(terms: [Int], ratio: Ratio, reach: Int, found: Whole) {
  require 0 < ratio.numerator.value() < ratio.denominator.value(), passes(terms, ratio)
  require found.value == limit_of(terms, ratio, reach)
  claim any limit: Whole { keeps_clear(terms, ratio, reach, limit.value) }

  prove every s: Point {
    if s.is_within(reach, square(ratio)) and lacks_damping(s.top, ratio) {
      is_large_at(terms, s, square(ratio), found.value)
    }
  } by {
    value_is_large(terms, ratio, reach, s)
  }
}

spec fn Surd.conjugate(self) -> Surd { Surd { re: @re, im: -@im } }

spec fn Point.conjugate(self) -> Point { Point { top: @top.conjugate(), bottom: @bottom } }

// A point beyond the wedge's lower edge has the conjugate value of one beyond its upper edge.
proof fn value_is_large(terms: [Int], ratio: Ratio, reach: Int, s: Point) {
  require 0 < ratio.numerator.value() < ratio.denominator.value(), passes(terms, ratio)
  require s.is_within(reach, square(ratio)), lacks_damping(s.top, ratio)
  claim is_large_at(terms, s, square(ratio), limit_of(terms, ratio, reach))

  is_beyond_an_edge(s.top, ratio)
  if s.top.im >= 0 {
    is_large_beyond_edge(terms, ratio, reach, s)
  } else {
    is_large_beyond_edge(terms, ratio, reach, s.conjugate())
    value_is_conjugate(highest_first(terms), terms.size, s, square(ratio))
  }
}

proof fn is_beyond_an_edge(s: Surd, ratio: Ratio) {
  require ratio.numerator.value() > 0, square(ratio) > 0, lacks_damping(s, ratio)

  spec across = ratio.numerator.value() * s.im
  claim if s.im >= 0 { s.re + across >= 0 } else { s.re - across >= 0 }

  (p, q) = (ratio.numerator.value(), ratio.denominator.value())
  prove p * p * s.norm(square(ratio)) - q * q * s.re * s.re
    == square(ratio) * (across * across - s.re * s.re)
  prove s.re >= 0 or s.re * s.re <= across * across
}

proof fn value_is_conjugate(row: [Int], count: Int, s: Point, d: Int) {
  decreases count
  claim row_value(row, count, s.conjugate(), d) == row_value(row, count, s, d).conjugate()

  if count > 0 { value_is_conjugate(row, count - 1, s, d) }
}

spec fn turned(s: Point, ratio: Ratio) -> Point {
  Point { top: s.top.mul(turn(ratio), square(ratio)), bottom: s.bottom }
}

// Returns a + j·√d·bottom·b.
spec fn combined(a: Surd, b: Surd, bottom: Int, d: Int) -> Surd {
  Surd { re: a.re - d * bottom * b.im, im: a.im + bottom * b.re }
}

proof fn is_large_beyond_edge(terms: [Int], ratio: Ratio, reach: Int, s: Point) {
  require square(ratio) > 0, passes(terms, ratio)
  require s.is_within(reach, square(ratio)), turned(s, ratio).top.im >= 0
  claim is_large_at(terms, s, square(ratio), limit_of(terms, ratio, reach))

  (d, r, order) = (square(ratio), turned(s, ratio), terms.size - 1)
  sign = term(terms, order).sign()
  upper = times(real_row(terms, ratio), sign)
  lower = times(imaginary_row(terms, ratio), sign)
  norms_multiply(s.top, turn(ratio), d)
  mul_monotonic(s.top.norm(d), reach * s.bottom * s.bottom, turn(ratio).norm(d))
  rows_are_sound(upper, lower, reach * turn(ratio).norm(d), r, d)
  rows_add_up(terms, ratio, sign, order, s)
  sum_is_large(
    row_value(upper, order + 1, r, d),
    row_value(lower, order, r, d),
    turn_power(ratio, order),
    row_value(highest_first(terms), terms.size, s, d),
    sign,
    s.bottom,
    d,
    order,
    turned_limit(terms, ratio, reach),
  )
}

proof fn norms_multiply(a: Surd, b: Surd, d: Int) {
  claim a.mul(b, d).norm(d) == a.norm(d) * b.norm(d)
}

proof fn sum_is_large(
  a: Surd,
  b: Surd,
  power: Surd,
  value: Surd,
  sign: Int,
  bottom: Int,
  d: Int,
  order: Int,
  limit: Int,
) {
  require is_sound_pair(a, b, bottom, d, order, limit), bottom > 0, d > 0, sign == 1 or sign == -1
  require combined(a, b, bottom, d) == power.mul(value, d).times(sign)
  claim value.norm(d) * (power.norm(d) * limit) >= (bottom * bottom).power(order)

  sum = combined(a, b, bottom, d)
  norms_multiply(power, value, d)
  prove sum.norm(d) == power.mul(value, d).norm(d)
  prove sum.norm(d) == a.norm(d) + d * (bottom * bottom * b.norm(d)) + 2 * (d * bottom * lead(a, b))
  mul_monotonic(a.norm(d) + bottom * bottom * b.norm(d), sum.norm(d), limit)
}

// The top two rows are the two parts of the turned polynomial.
proof fn rows_add_up(terms: [Int], ratio: Ratio, sign: Int, power: Int, s: Point) {
  require 0 <= power < terms.size

  spec d = square(ratio)
  spec upper = times(real_row(terms, ratio), sign)
  spec lower = times(imaginary_row(terms, ratio), sign)

  decreases power

  claim combined(
    row_value(upper, power + 1, turned(s, ratio), d),
    row_value(lower, power, turned(s, ratio), d),
    s.bottom,
    d,
  ) == turn_power(ratio, power).mul(row_value(highest_first(terms), power + 1, s, d), d).times(sign)

  entry = term(highest_first(terms), power)
  prove term(upper, power) == entry * turn_power(ratio, power).re * sign
  if power > 0 {
    rows_add_up(terms, ratio, sign, power - 1, s)
    prove term(lower, power - 1) == entry * turn_power(ratio, power).im * sign
    parts_keep_step(
      row_value(upper, power, turned(s, ratio), d),
      row_value(lower, power - 1, turned(s, ratio), d),
      turn_power(ratio, power - 1),
      row_value(highest_first(terms), power, s, d),
      turn(ratio),
      s,
      entry,
      s.bottom.power(power - 1),
      sign,
      d,
    )
  }
}

// One step of Horner's rule, on both sides.
proof fn parts_keep_step(
  a: Surd,
  b: Surd,
  power: Surd,
  value: Surd,
  factor: Surd,
  s: Point,
  entry: Int,
  scale: Int,
  sign: Int,
  d: Int,
) {
  require combined(a, b, s.bottom, d) == power.mul(value, d).times(sign)

  spec r = s.top.mul(factor, d)
  spec next = power.mul(factor, d)
  claim combined(
    a.mul(r, d).add(Surd { re: entry * next.re * sign * (scale * s.bottom), im: 0 }),
    b.mul(r, d).add(Surd { re: entry * next.im * sign * scale, im: 0 }),
    s.bottom,
    d,
  )
    == next.mul(value.mul(s.top, d).add(Surd { re: entry * (scale * s.bottom), im: 0 }), d)
      .times(sign)
}

proof fn rows_are_sound(upper: [Int], lower: [Int], reach: Int, r: Point, d: Int) {
  require upper.size == lower.size + 1, upper[0] > 0, interlace(upper, lower)
  require d > 0, r.is_within(reach, d), r.top.im >= 0
  decreases lower.size
  claim is_sound_pair(
    row_value(upper, upper.size, r, d),
    row_value(lower, lower.size, r, d),
    r.bottom,
    d,
    lower.size,
    limit_below(upper, lower, reach),
  )

  if lower.size > 0 {
    next = remainder_row(upper, lower)
    rows_are_sound(lower, next, reach, r, d)
    rows_divide(upper, lower, r, d)
    step_is_sound(
      step_of(upper, lower),
      row_value(upper, upper.size, r, d),
      row_value(lower, lower.size, r, d),
      row_value(next, next.size, r, d),
      r,
      d,
      lower.size,
      reach,
      limit_below(lower, next, reach),
    )
  }
}

proof fn rows_divide(upper: [Int], lower: [Int], r: Point, d: Int) {
  require upper.size == lower.size + 1, lower.size > 0
  claim step_of(upper, lower).joins(
    row_value(upper, upper.size, r, d),
    row_value(lower, lower.size, r, d),
    row_value(remainder_row(upper, lower), lower.size - 1, r, d),
    r,
    d,
  )

  middle = next_row(upper, lower)
  rows_combine(upper, lower, lower.size, r, d)
  rows_combine(lower, middle, lower.size - 1, r, d)
  prove row_value(lower, lower.size + 1, r, d) == row_value(lower, lower.size, r, d).mul(r.top, d)
}

proof fn rows_combine(upper: [Int], lower: [Int], count: Int, r: Point, d: Int) {
  require 0 <= count < upper.size
  decreases count
  claim row_value(upper, count + 1, r, d).times(term(lower, 0))
    == row_value(lower, count + 1, r, d)
      .times(term(upper, 0))
      .add(row_value(next_row(upper, lower), count, r, d).times(r.bottom))

  if count > 0 {
    rows_combine(upper, lower, count - 1, r, d)
    prove term(next_row(upper, lower), count - 1) == criterion.cross_term(upper, lower, count)
  }
}

proof fn step_is_sound(
  step: Step,
  a: Surd,
  b: Surd,
  c: Surd,
  r: Point,
  d: Int,
  power: Int,
  reach: Int,
  limit: Int,
) {
  require step.scale > 0, step.slope > 0, power > 0, d > 0, r.is_within(reach, d), r.top.im >= 0
  require step.joins(a, b, c, r, d), is_sound_pair(b, c, r.bottom, d, power - 1, limit)
  claim is_sound_pair(a, b, r.bottom, d, power, step.limit(reach) * limit)

  area = r.bottom * r.bottom
  lead_is_kept(step, a, b, c, r, d)
  size_is_kept(step, a, b, c, r, d, reach)
  below = b.norm(d) + area * c.norm(d)
  mul_monotonic(area.power(power - 1), below * limit, area)
}

proof fn lead_is_kept(step: Step, a: Surd, b: Surd, c: Surd, r: Point, d: Int) {
  require step.scale > 0, step.slope > 0, d > 0, r.top.im >= 0, lead(b, c) >= 0
  require step.joins(a, b, c, r, d)
  claim lead(a, b) >= 0

  area = r.bottom * r.bottom
  prove lead(a, b) * step.scale == step.slope * r.top.im * b.norm(d) + area * lead(b, c)
}

proof fn size_is_kept(step: Step, a: Surd, b: Surd, c: Surd, r: Point, d: Int, reach: Int) {
  require d > 0, r.is_within(reach, d), step.joins(a, b, c, r, d)

  spec area = r.bottom * r.bottom
  claim step.limit(reach) > 0
  claim area * (b.norm(d) + area * c.norm(d)) <= (a.norm(d) + area * b.norm(d)) * step.limit(reach)

  quotient_is_small(step, r, d, reach)
  sum_is_small(b.mul(step.quotient(r), d), a.times(-step.scale), c.times(area), d)
  norms_multiply(b, step.quotient(r), d)
  prove a.times(-step.scale).norm(d) == step.scale * step.scale * a.norm(d)
  prove c.times(area).norm(d) == area * area * c.norm(d)
  mul_nonnegative(a.norm(d), 1 + 2 * step.quotient_limit(reach))
  mul_nonnegative(area, b.norm(d))
}

proof fn quotient_is_small(step: Step, r: Point, d: Int, reach: Int) {
  require d > 0, r.is_within(reach, d)
  claim step.quotient_limit(reach) >= 0
  claim step.quotient(r).norm(d) <= step.quotient_limit(reach) * (r.bottom * r.bottom)

  prove r.top.norm(d) >= 0

  sum_is_small(
    r.top.times(step.slope),
    Surd { re: step.offset * r.bottom, im: 0 },
    step.quotient(r),
    d,
  )
}

proof fn sum_is_small(a: Surd, b: Surd, sum: Surd, d: Int) {
  require d > 0, sum == a.add(b)
  claim sum.norm(d) <= 2 * a.norm(d) + 2 * b.norm(d)

  // This is the gap between the two sides.
  prove a.add(b.times(-1)).norm(d) >= 0
}
