// The Routh table, with the gain kept as a symbol.
part proofs/routh

import ./algebra { is_product, is_sum }
import ./criterion { follows, has_positive_pivots, passes, times, top_row }
import ./evaluation { are_positive_at, most_terms, numbers, scaled_value, sign_at, terms_at }
import ./polynomial { Bivariate, Ring, Univariate }
import ./ratio { Ratio }

// To keep fractions out, each row from the third on is stored times the first entry of the stored
// row above it. The first column then holds the leading coefficient and the Hurwitz determinants.
//
// There's a row for each power of s from `order` down to 0, unless a row starts with an entry
// that's zero at every gain. That row is then the last.
pub type Table { pub readonly order: Size, rows: List<List<Univariate>> }

// An entry as a textbook has it, in lowest terms.
pub data Entry { numerator: Univariate, denominator: Univariate }

pub fn Table.of(polynomial: Bivariate) -> Table {
  require not polynomial.is_zero()

  // At every gain, the signs in the first column give the verdict of Routh's criterion.
  claim every gain: Ratio {
    passes(terms_at(polynomial, gain))
      == (result.is_clear_at(gain, 1) or result.is_clear_at(gain, -1))
  } by {
    column_gives_verdict(result, polynomial, gain)
  }

  order = polynomial.degree()
  var rows = List<List<Univariate>>()
  for at in 0..order + 1 {
    invariant rows.size == at, is_table_so_far(rows, polynomial)

    row = next_row(rows, polynomial)
    is_stuck = row[0].is_zero()
    rows.push(row)
    if is_stuck { break }
  }

  Table { order, rows }
}

// Says that at this gain, each pivot has the sign that it would in a stable polynomial whose
// leading coefficient has this sign.
pub spec fn Table.is_clear_at(self, gain: Ratio, leading_sign: Int) -> Bool {
  every at, row in @rows {
    row.size > 0 and evaluation.value_at(row[0], gain).sign() == pivot_sign(at, leading_sign)
  }
}

// Returns the verdict of Routh's criterion, more quickly than building another table would.
pub fn Table.passes_at(self, gain: Ratio) -> Bool {
  claim result == (@is_clear_at(gain, 1) or @is_clear_at(gain, -1))

  leading_sign = sign_at(@rows[0][0], gain)
  if leading_sign == 0 { return false }
  for at, row in @rows {
    if sign_at(row[0], gain) != pivot_sign(at, leading_sign) { return false }
  }

  true
}

// Returns the stored first entry of each row.
pub fn Table.pivots(self) -> List<Univariate> { @rows.map(row => row[0]) }

// Returns the pivots, each made positive at the gains where it has the right sign. The last has the
// constant term and the oscillation as factors, unless the table ends early.
pub fn Table.margins(self) -> List<Univariate> {
  claim every gain: Ratio {
    are_positive_at(result, gain) == (@is_clear_at(gain, 1) or @is_clear_at(gain, -1))
  }

  leading = @rows[0][0]
  var found = List<Univariate>()
  for at, row in @rows {
    invariant found.size == at
    invariant every gain: Ratio {
      every done in 0..at { is_margin(found[done], self, done, gain) }
    }

    found.push(if pivot_sign(at, -1) == 1 { row[0] } else { evaluation.signed_by(row[0], leading) })
  }

  prove every gain: Ratio {
    are_positive_at(found, gain) == (@is_clear_at(gain, 1) or @is_clear_at(gain, -1))
  } by {
    prove is_margin(found[0], self, 0, gain)
  }

  found
}

spec fn is_margin(margin: Univariate, routh: Table, row: Size, gain: Ratio) -> Bool {
  row < routh.rows.size
    and routh.rows[row].size > 0
    and routh.rows[0].size > 0
    and evaluation.value_at(margin, gain).sign()
      == evaluation.value_at(routh.rows[row][0], gain).sign()
        * pivot_sign(row, evaluation.value_at(routh.rows[0][0], gain).sign())
}

// Negating the polynomial leaves the determinants of even size as they were.
pub fn pivot_sign(row: Size, leading_sign: Int) -> Int {
  if row > 0 and row % 2 == 0 { 1 } else { leading_sign }
}

fn next_row(rows: [List<Univariate>], polynomial: Bivariate) -> List<Univariate> {
  require rows.size <= polynomial.degree()
  claim is_next_row(result, rows, polynomial)

  power = polynomial.degree() - rows.size
  if rows.size < 2 {
    return List.filled_by(power / 2 + 1, column => polynomial.coefficients[power - 2 * column])
  }

  divisor = if rows.size < 4 { Univariate.of_int(1) } else { rows[rows.size - 3][0] }
  List.filled_by(power / 2 + 1, column => {
    eliminate(rows[rows.size - 2], rows[rows.size - 1], column + 1, divisor)
  })
}

// Returns the row that follows these two, divided by a factor that all its entries have.
pub fn row_after(
  upper: [Univariate],
  lower: [Univariate],
  divisor: Univariate,
) -> List<Univariate> {
  require upper.size > 0, lower.size > 0
  claim is_row_after(result, upper, lower, divisor)

  List.filled_by(upper.size - 1, column => eliminate(upper, lower, column + 1, divisor))
}

// Returns an entry of the row that follows these two.
fn eliminate(
  upper: [Univariate],
  lower: [Univariate],
  column: Size,
  divisor: Univariate,
) -> Univariate {
  claim is_eliminated(numbers(result), upper, lower, column, numbers(divisor))

  kept = lower[0].mul(upper[column])
  removed = upper[0].mul(lower.get(column) else Univariate.of_int(0))
  cross = kept.sub(removed)
  entry = cross.div_exact(divisor)
  proof samples_agree(
    numbers(entry),
    upper,
    lower,
    column,
    numbers(divisor),
    numbers(kept),
    numbers(removed),
    numbers(cross),
  )
  entry
}

// Returns true if the first column has an entry that's zero at every gain, so that none is stable.
pub fn Table.has_zero_pivot(self) -> Bool { @rows.any(row => row[0].is_zero()) }

// Returns the stored first entry of the row for s^1. It's zero at just those gains where two roots
// add up to zero, as jω and -jω do (Orlando's formula), provided that the order doesn't drop.
pub fn Table.oscillation(self) -> Univariate {
  require not @has_zero_pivot()

  if @order < 2 { Univariate.of_int(1) } else { @rows[@order - 1][0] }
}

// Returns the rows from the highest power of s down.
pub fn Table.entries(self) -> List<List<Entry>> {
  List.filled_by(@rows.size, at => {
    scale = if at < 2 { Univariate.of_int(1) } else { @rows[at - 1][0] }
    @rows[at].map(stored => in_lowest_terms(stored, scale))
  })
}

fn in_lowest_terms(numerator: Univariate, denominator: Univariate) -> Entry {
  common = numerator.gcd(denominator)
  divisor = if denominator.is_negative() { common.neg() } else { common }
  Entry { numerator: numerator.div_exact(divisor), denominator: denominator.div_exact(divisor) }
}
