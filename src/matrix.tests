import ./helpers { bivariate }

fn by_minors(rows: [List<Bivariate>]) -> Bivariate {
  var total = Bivariate.of_int(if rows.is_empty() { 1 } else { 0 })
  for at, row in rows {
    others = (copy rows[..at]) + (copy rows[at + 1..])
    term = row[0].mul(by_minors(others.map(other => copy other[1..])))
    total = if at % 2 == 0 { total.add(term) } else { total.sub(term) }
  }

  total
}

// reduction.tests calls this with the equations of generated diagrams.
pub fn expect_agrees_with_minors(rows: [List<Bivariate>]) {
  found = determinant_up_to_sign(rows)
  expect found == by_minors(rows) or found.neg() == by_minors(rows)

  smaller = determinant_up_to_sign(without_plain_rows(rows))
  expect smaller.is_zero() == found.is_zero()
  expect found.is_zero() or in_lowest_terms(smaller) == in_lowest_terms(found)
}

fn determinant_of(rows: [[Str; 2]]) -> Bivariate {
  scaled_determinant(rows.map(row => row.map(entry => bivariate(entry))))
}

test "a determinant is scaled only by a number, and may be zero" {
  expect determinant_of([["2", "4 K"], ["3 s", "2 K"]]) == bivariate("K (3 s - 1)")
  expect determinant_of([["s", "K"], ["2 s", "2 K"]]).is_zero()
}
