// Why a range is safe. Whatever the search did, a range is only returned if this proved check shows
// that each polynomial that decides the verdict keeps its sign all the way across it.
part of ranges

// Returns true only if every gain in the range passes the exact test, and every trial. There's a
// table for each group.
fn Range.is_safe(self, reduction: Reduction, tables: [Table], trials: [Trial]) -> Bool {
  proved require every gain: Ratio {
    if are_clear_at(tables, gain) { criterion.passes(terms_at(reduction.polynomial, gain)) }
  }

  claim every gain: Ratio {
    if result and @holds(gain) {
      is_stable_at(reduction, gain)
        and every trial in trials { are_positive_at(trial.margins, gain) }
    }
  }

  @is_clear(reduction.divisor, tables) and trials.all(trial => @keeps_positive(trial.margins))
}

spec fn are_clear_at(tables: [Table], gain: Ratio) -> Bool {
  every routh in tables { routh.is_clear_at(gain, 1) or routh.is_clear_at(gain, -1) }
}

// Returns true only if, at every gain in the range, the divisor isn't zero and every table passes.
fn Range.is_clear(self, divisor: Univariate, tables: [Table]) -> Bool {
  claim if result {
    every gain: Ratio {
      if @holds(gain) { value_at(divisor, gain) != 0 and are_clear_at(tables, gain) }
    }
  }

  divisor_sign = sign_at(divisor, @inner().middle())
  divisor_sign != 0
    and @keeps_sign(divisor, divisor_sign)
    and tables.all(routh => @keeps_pivots(routh))
}

// Returns true only if each pivot has the right sign at every gain in the range.
fn Range.keeps_pivots(self, routh: Table) -> Bool {
  claim every gain: Ratio {
    if result and @holds(gain) { routh.is_clear_at(gain, 1) or routh.is_clear_at(gain, -1) }
  }

  pivots = routh.pivots()
  leading_sign = sign_at(pivots[0], @inner().middle())
  if leading_sign == 0 { return false }

  for row, pivot in pivots {
    invariant every gain: Ratio {
      if @holds(gain) {
        every at in 0..row {
          value_at(pivots[at], gain).sign() == pivot_sign(at, leading_sign)
        }
      }
    }

    if not @keeps_sign(pivot, pivot_sign(row, leading_sign)) { return false }
  }

  true
}

fn Range.keeps_positive(self, margins: [Univariate]) -> Bool {
  claim every gain: Ratio {
    if result and @holds(gain) { are_positive_at(margins, gain) }
  }

  margins.all(margin => @keeps_sign(margin, 1))
}

fn Range.keeps_sign(self, polynomial: Univariate, sign: Int) -> Bool {
  claim every gain: Ratio {
    if result and @holds(gain) { value_at(polynomial, gain).sign() == sign }
  } by {
    if @low is some(end) and not lies_below(end.root.high, gain) {
      evaluation.equal_numbers_have_one_sign(polynomial, gain, end.root.high)
    }

    if @high is some(end) and not lies_below(gain, end.root.low) {
      evaluation.equal_numbers_have_one_sign(polynomial, gain, end.root.low)
    }
  }

  // A tight bracket's ends are long, and slow to work with. Most pivots have no root near them.
  if @surroundings().plainly_keeps_sign(polynomial, sign) { return true }

  if @low is some(end) and not end.root.is_exact() and sign_at(polynomial, end.root.high) != sign {
    return false
  }

  if @high is some(end) and not end.root.is_exact() and sign_at(polynomial, end.root.low) != sign {
    return false
  }

  @inner().keeps_sign(polynomial, sign)
}

// Returns a slightly larger interval whose ends are short.
fn Range.surroundings(self) -> Interval {
  claim every gain: Ratio {
    if @holds(gain) { result.holds(gain) }
  }

  step = Ratio.of_int(1).div(Ratio.of_int(1 << 30))
  Interval {
    low: if @low is some(end) { end.root.low.round_down(step) } else { none },
    high: if @high is some(end) { end.root.high.round_up(step) } else { none },
  }
}

fn Range.inner(self) -> Interval { Interval { low: @low?.root.high, high: @high?.root.low } }
