// The Routh table, with the gain kept as a symbol.
import ./polynomial { Bivariate, Ring, Univariate }

// To keep fractions out, each row from the third on is stored times the first entry of the stored
// row above it. The first column then holds the leading coefficient and the Hurwitz determinants.
//
// There's a row for each power of s from `order` down to 0, unless a row starts with an entry
// that's zero at every gain. That row is then the last.
pub type Table { pub readonly order: Size, rows: List<List<Univariate>> }

// An entry as a textbook has it, in lowest terms.
pub data Entry { numerator: Univariate, denominator: Univariate }

pub fn Table.of(polynomial: Bivariate) -> Table {
  require not polynomial.is_zero()

  order = polynomial.degree()
  var rows = List<List<Univariate>>()
  for power in reverse 0..=order {
    row = List.filled_by(power / 2 + 1, column => {
      if rows.size < 2 {
        polynomial.coefficient(power - 2 * column)
      } else {
        eliminate(rows, column)
      }
    })

    is_stuck = row[0].is_zero()
    rows.push(row)
    if is_stuck { break }
  }

  Table { order, rows }
}

// Returns an entry of the row that follows `rows`.
fn eliminate(rows: [List<Univariate>], column: Size) -> Univariate {
  upper = rows[rows.size - 2]
  lower = rows[rows.size - 1]
  var cross = lower[0].mul(upper[column + 1])
  if lower.get(column + 1) is some(below) { cross = cross.sub(upper[0].mul(below)) }
  if rows.size < 4 { cross } else { cross.div_exact(rows[rows.size - 3][0]) }
}

// Returns true if the first column has an entry that's zero at every gain, so that none is stable.
pub fn Table.has_zero_pivot(self) -> Bool { @rows.any(row => row[0].is_zero()) }

// Returns the stored first entry of the row for s^1. It's zero at just those gains where two roots
// add up to zero, as jω and -jω do (Orlando's formula), provided that the order doesn't drop.
pub fn Table.oscillation(self) -> Univariate {
  require not @has_zero_pivot()

  if @order < 2 { Univariate.of_int(1) } else { @rows[@order - 1][0] }
}

// Returns the rows from the highest power of s down.
pub fn Table.entries(self) -> List<List<Entry>> {
  List.filled_by(@rows.size, at => {
    scale = if at < 2 { Univariate.of_int(1) } else { @rows[at - 1][0] }
    @rows[at].map(stored => in_lowest_terms(stored, scale))
  })
}

fn in_lowest_terms(numerator: Univariate, denominator: Univariate) -> Entry {
  common = numerator.gcd(denominator)
  divisor = if denominator.is_negative() { common.neg() } else { common }
  Entry { numerator: numerator.div_exact(divisor), denominator: denominator.div_exact(divisor) }
}
