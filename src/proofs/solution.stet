// Why the equations in factor.stet have a solution other than zero: they're linear, and there are
// fewer of them than unknowns.
part of criterion

// The motion p·x + q·y.
spec data Blend { p: Int, x: List<Int>, q: Int, y: List<Int> }

spec fn Blend.motion(self) -> [Int] {
  claim result.size == @x.size

  range_list(0, @x.size).map(at => @p * term(@x, at) + @q * term(@y, at))
}

// A motion that meets the first `count` equations, and is zero except at the positions in `free`.
// It's a blend of two that meet all but the last, the second of which is zero somewhere that the
// first isn't.
spec fn Factors.solution(self, count: Int, free: [Int], now: Int) -> [Int] {
  decreases count
  claim if now >= 0 { is_motion(result, now) }

  if count <= 0 {
    return range_list(0, 2 * now + 2).map(at => if at == term(free, 0) { 1 } else { 0 })
  }

  x = @solution(count - 1, free, now)
  y = @solution(count - 1, without(free, first_moving(x, free)), now)
  (at_x, at_y) = (@residual(count - 1, x, now), @residual(count - 1, y, now))
  if at_y == 0 { y } else { Blend { p: at_y, x, q: -at_x, y }.motion() }
}

// The index in `free` of a position where the motion isn't zero.
spec fn first_moving(motion: [Int], free: [Int]) -> Int {
  free.find_where(at => term(motion, at) != 0) else 0
}

spec fn without(free: [Int], removed: Int) -> [Int] {
  range_list(0, free.size - 1)
    .map(index => term(free, if index < removed { index } else { index + 1 }))
}

spec fn are_rising_positions(free: [Int], now: Int) -> Bool {
  every index, at in free {
    0 <= at <= now and every earlier in 0..index { free[earlier] < at }
  }
}

spec fn moves_only_at(motion: [Int], free: [Int]) -> Bool {
  (any at in free { term(motion, at) != 0 })
    and every at in 0..motion.size { term(motion, at) == 0 or free.has(at) }
}

proof fn solution_is_found(factors: Factors, count: Int, free: [Int], now: Int) {
  require 0 <= count < free.size, are_rising_positions(free, now), now >= 0

  spec motion = factors.solution(count, free, now)

  decreases count

  claim moves_only_at(motion, free)
  claim every index in 0..count { factors.residual(index, motion, now) == 0 }

  if count > 0 {
    x = factors.solution(count - 1, free, now)
    solution_is_found(factors, count - 1, free, now)
    removed = first_moving(x, free)
    others = without(free, removed)
    one_position_goes(free, removed, now)
    y = factors.solution(count - 1, others, now)
    solution_is_found(factors, count - 1, others, now)
    prove moves_only_at(y, free) and term(y, free[removed]) == 0

    (at_x, at_y) = (factors.residual(count - 1, x, now), factors.residual(count - 1, y, now))
    if at_y != 0 {
      blend = Blend { p: at_y, x, q: -at_x, y }
      prove motion == blend.motion()
      prove term(motion, free[removed]) != 0
      prove every index in 0..count { factors.residual(index, motion, now) == 0 } by {
        residuals_blend(factors, index, blend, now)
      }
    }
  }
}

proof fn one_position_goes(free: [Int], removed: Int, now: Int) {
  require are_rising_positions(free, now), 0 <= removed < free.size

  spec others = without(free, removed)
  claim others.size == free.size - 1 and are_rising_positions(others, now)
  claim every at in others { free.has(at) and at != free[removed] }
}

proof fn residuals_blend(factors: Factors, index: Int, blend: Blend, now: Int) {
  require blend.x.size == blend.y.size
  claim factors.residual(index, blend.motion(), now)
    == blend.p * factors.residual(index, blend.x, now)
      + blend.q * factors.residual(index, blend.y, now)

  if index < factors.other.size - 1 {
    products_blend(mirror(factors.failing), blend)
  } else {
    row_residuals_blend(
      top_rows(factors.failing),
      index - (factors.other.size - 1),
      blend.through(factors.other),
      now,
    )
  }
}

spec fn Blend.through(self, terms: [Int]) -> Blend {
  Blend { ..self, x: apply(terms, @x), y: apply(terms, @y) }
}

proof fn terms_blend(blend: Blend, at: Int) {
  require blend.x.size == blend.y.size
  claim term(blend.motion(), at) == blend.p * term(blend.x, at) + blend.q * term(blend.y, at)
}

proof fn products_blend(terms: [Int], blend: Blend) {
  require blend.x.size == blend.y.size
  claim apply(terms, blend.motion()) == blend.through(terms).motion()

  prove every at in 0..blend.x.size {
    apply(terms, blend.motion())[at] == blend.through(terms).motion()[at]
  } by {
    product_terms_blend(terms, terms.size, blend, at)
  }
}

proof fn product_terms_blend(terms: [Int], used: Int, blend: Blend, at: Int) {
  require blend.x.size == blend.y.size
  decreases used
  claim product_term(terms, 0, used, blend.motion(), at)
    == blend.p * product_term(terms, 0, used, blend.x, at)
      + blend.q * product_term(terms, 0, used, blend.y, at)

  if used > 0 {
    product_terms_blend(terms, used - 1, blend, at)
    terms_blend(blend, at - (used - 1))
  }
}

proof fn row_residuals_blend(rows: Rows, index: Int, blend: Blend, now: Int) {
  require blend.x.size == blend.y.size
  decreases rows.power
  claim rows.residual(index, blend.motion(), now)
    == blend.p * rows.residual(index, blend.x, now) + blend.q * rows.residual(index, blend.y, now)

  row_terms_blend(rows.lower, 0, rows.power - 1, blend, now)
  if rows.power > 0 { row_residuals_blend(rows.next(), index, blend, now) }
}

proof fn row_terms_blend(row: [Int], column: Int, power: Int, blend: Blend, at: Int) {
  require blend.x.size == blend.y.size
  decreases power + 2
  claim row_term(row, column, power, blend.motion(), at)
    == blend.p * row_term(row, column, power, blend.x, at)
      + blend.q * row_term(row, column, power, blend.y, at)

  if power >= 0 {
    row_terms_blend(row, column + 1, power - 2, blend, at)
    terms_blend(blend, at - power)
  }
}
