// Determinants of square matrices of polynomials. A matrix is a list of its rows.
import ./polynomial { Bivariate, Polynomial, Ring }

// Returns just the rows and columns at these positions.
pub fn among(rows: [List<Bivariate>], positions: [Size]) -> List<List<Bivariate>> {
  positions.map(row => positions.map(column => rows[row][column]))
}

// Returns the determinant, scaled to the smallest whole numbers, with a positive leading term.
pub fn scaled_determinant(take rows: List<List<Bivariate>>) -> Bivariate {
  determinant = determinant_up_to_sign(without_plain_rows(rows))
  if determinant.is_zero() { determinant } else { in_lowest_terms(determinant) }
}

// A row is *plain* if its entry on the diagonal is just a number, other than 0. Using it to clear
// its column, and then dropping both, only scales the determinant by a number. Bareiss's
// elimination would rework every row for each plain one, and would keep all their numbers as
// factors to the end.
fn without_plain_rows(take rows: List<List<Bivariate>>) -> List<List<Bivariate>> {
  var kept: List<Size> = List.filled_by(rows.size, at => at)

  // Those with the fewest entries go first, so that the other rows stay sparse.
  for pivot in kept.sorted_by(at => rows[at].count(entry => not entry.is_zero())) {
    if rows[pivot][pivot].is_zero() or not rows[pivot][pivot].is_number() { continue }
    kept.retain(other => other != pivot)
    for at in kept {
      if not rows[at][pivot].is_zero() { rows[at] = clear_column(rows[at], rows[pivot], pivot) }
    }
  }

  among(rows, kept)
}

// Combines two rows into one that's zero in this column, and has the smallest whole numbers.
fn clear_column(row: [Bivariate], pivot_row: [Bivariate], column: Size) -> List<Bivariate> {
  combined = List.filled_by(row.size, at => {
    row[at].mul(pivot_row[column]).sub(row[column].mul(pivot_row[at]))
  })

  common = common_number(combined)
  if common.is_zero() { combined } else { combined.map(entry => entry.div_exact(common)) }
}

// This is Bareiss's elimination, in which every division is exact.
fn determinant_up_to_sign(take rows: List<List<Bivariate>>) -> Bivariate {
  var last_pivot = Bivariate.of_int(1)
  for step in 0..rows.size {
    found = rows.find_where(row => not row[step].is_zero()) else return Bivariate.of_int(0)
    pivot_row = rows.remove(found)
    for edit row in rows {
      for column in step + 1..row.size {
        cross = row[column].mul(pivot_row[step]).sub(row[step].mul(pivot_row[column]))
        row[column] = cross.div_exact(last_pivot)
      }
    }

    last_pivot = pivot_row[step]
  }

  last_pivot
}

// Divides out only a whole number. A common factor that holds the gain is kept, since it's zero at
// some gain.
fn in_lowest_terms(polynomial: Bivariate) -> Bivariate {
  common = common_number([polynomial])
  polynomial.div_exact(if polynomial.is_negative() { common.neg() } else { common })
}

// Returns the greatest common divisor of all the numbers in them.
fn common_number(polynomials: [Bivariate]) -> Bivariate {
  contents = polynomials.flat_map(each => each.coefficients.map(in_gain => in_gain.content()))
  Polynomial.constant(Polynomial.constant(Polynomial.of(contents).content()))
}
