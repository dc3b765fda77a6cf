// The other half of Hermite's criterion: if a pivot isn't positive, some motion has no positive
// energy.
//
// That motion makes every square in the energy zero, except the one that has the first bad pivot.
part of criterion

spec fn Rows.weak_motion(self, now: Int) -> [Int] {
  decreases @power
  claim if now >= 0 { is_motion(result, now) }

  highest = now + 1 - @power
  pivot = term(@lower, 0)
  if @power <= 0 or pivot <= 0 {
    return range_list(0, 2 * now + 2).map(at => if at == highest { 1 } else { 0 })
  }

  inner = @next().weak_motion(now)
  balance = -row_term(@lower, 1, @power - 3, inner, now)
  range_list(0, 2 * now + 2)
    .map(at => if at == highest { balance } else { pivot * term(inner, at) })
}

proof fn failing_means_weak_motion(terms: [Int], now: Int) {
  require term(terms, terms.size - 1) != 0, not passes(terms), now >= terms.size

  spec motion = top_rows(terms).weak_motion(now)
  claim energy(terms, motion, now) <= 0 and not is_at_rest(motion, now, terms.size - 1)

  rows_have_the_energy(terms, motion, now)
  motion_is_weak(top_rows(terms), motion, 1, now)
}

// It takes any multiple of the weak motion, with any higher derivatives.
proof fn motion_is_weak(rows: Rows, motion: [Int], factor: Int, now: Int) {
  require rows.are_well_formed(),
    not rows.pass(),
    is_motion(motion, now),
    now >= rows.power,
    factor > 0
  require every at in now + 1 - rows.power..motion.size {
    term(motion, at) == factor * term(rows.weak_motion(now), at)
  }

  decreases rows.power
  claim rows.energy(motion, now) <= 0 and not is_at_rest(motion, now, rows.power)

  highest = now + 1 - rows.power
  pivot = term(rows.lower, 0)
  prove rows.power > 0
  if pivot <= 0 {
    highest_derivative_decides(rows, motion, now)
  } else {
    inner = rows.next().weak_motion(now)
    prove every at in highest + 1..motion.size {
      term(motion, at) == factor * pivot * term(inner, at)
    }

    motion_is_weak(rows.next(), motion, factor * pivot, now)
    row_term_scales(rows.lower, 1, rows.power - 3, motion, inner, factor * pivot, now)
    prove term(motion, highest) == -factor * row_term(rows.lower, 1, rows.power - 3, inner, now)
    prove term(rows.lower_times(motion), now) == 0
    square_splits_off(rows, motion, now)
  }
}
