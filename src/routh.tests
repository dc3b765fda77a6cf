import ./helpers { Small, Smalls, bivariate, small_bivariate }

type Grid = List<Smalls> where it.size <= 8

fn value_at(polynomial: Univariate, gain: Int) -> Ratio {
  var total = Ratio.of_int(0)
  for power, coefficient in polynomial.coefficients {
    total = total.add(Ratio.whole(coefficient.mul_int(gain.pow(power))))
  }

  total
}

// The table as a textbook builds it, with zeros to the right. It's none if a pivot is zero.
fn textbook_table(highest_first: [Ratio]) -> List<List<Ratio>>? {
  zero = Ratio.of_int(0)
  var rows = List<List<Ratio>>()
  for at in 0..highest_first.size {
    row = List.filled_by(highest_first.size, column => {
      if at < 2 { return highest_first.get(at + 2 * column) else zero }
      factor = rows[at - 2][0].div(rows[at - 1][0])
      below = rows[at - 1].get(column + 1) else zero
      (rows[at - 2].get(column + 1) else zero).sub(factor.mul(below))
    })

    if row[0] == zero { return none }
    rows.push(row)
  }

  rows
}

test "putting a gain into the table gives the textbook's table" (grid: Grid, gain: Small) {
  polynomial = small_bivariate(grid)
  if polynomial.is_zero() { return }
  highest_first = polynomial.coefficients.reversed().map(in_gain => value_at(in_gain, gain))
  expected = textbook_table(highest_first) else return
  entries = Table.of(polynomial).entries()
  expect entries.size == expected.size
  for at, row in entries {
    for column, entry in row {
      expect value_at(entry.numerator, gain).div(value_at(entry.denominator, gain))
        == expected[at][column]
    }
  }
}

test "the table ends at a pivot that's zero at every gain" {
  table = Table.of(bivariate("(s^2 + 1) (s + K)"))
  expect table.has_zero_pivot() and table.entries().size == 3
  expect Table.of(bivariate("s (s + K)")).has_zero_pivot()
  expect not Table.of(bivariate("s + K")).has_zero_pivot()
}
