// Why putting a gain into the symbolic table gives the table of Routh's criterion.
part of routh

// The gain u/v. Every polynomial is taken to have `count` terms, so that all are scaled alike.
spec data Sample { u: Int, v: Int, count: Int }

spec fn Sample.of(self, terms: [Int]) -> Int { scaled_value(terms, @count, @u, @v) }

spec fn Sample.of_row(self, rows: [List<Univariate>], at: Int) -> [Int] {
  if 0 <= at < rows.size { rows[at].map(entry => @of(numbers(entry))) } else { [] }
}

spec fn entry_at(row: [Univariate], column: Int) -> [Int] {
  if 0 <= column < row.size { numbers(row[column]) } else { [] }
}

spec fn is_table_so_far(rows: [List<Univariate>], polynomial: Bivariate) -> Bool {
  every at in 0..rows.size { is_next_row(rows[at], rows[..at], polynomial) }
}

spec fn is_table(rows: [List<Univariate>], polynomial: Bivariate) -> Bool {
  0 < rows.size <= polynomial.coefficients.size
    and is_table_so_far(rows, polynomial)
    and (rows.size == polynomial.coefficients.size or entry_at(rows[rows.size - 1], 0) == [])
}

spec fn is_next_row(row: [Univariate], above: [List<Univariate>], polynomial: Bivariate) -> Bool {
  at = above.size
  power = polynomial.coefficients.size - 1 - at
  power >= 0 and row.size == power / 2 + 1 and every column in 0..row.size {
    if at < 2 {
      numbers(row[column]) == numbers(polynomial.coefficients[power - 2 * column])
    } else {
      is_eliminated(
        numbers(row[column]),
        above[at - 2],
        above[at - 1],
        column + 1,
        divisor_after(above),
      )
    }
  }
}

spec fn divisor_after(above: [List<Univariate>]) -> [Int] {
  if above.size < 4 { [1] } else { entry_at(above[above.size - 3], 0) }
}

spec fn is_eliminated(
  entry: [Int],
  upper: [Univariate],
  lower: [Univariate],
  column: Int,
  divisor: [Int],
) -> Bool {
  opaque
  every x: Sample { is_eliminated_at(x, entry, upper, lower, column, divisor) }
}

spec fn is_eliminated_at(
  x: Sample,
  entry: [Int],
  upper: [Univariate],
  lower: [Univariate],
  column: Int,
  divisor: [Int],
) -> Bool {
  x.count < max(max(entry.size, divisor.size), 1)
    or not fits(upper, x.count)
    or not fits(lower, x.count)
    or x.of(entry) * x.of(divisor)
      == x.of(entry_at(lower, 0)) * x.of(entry_at(upper, column))
        - x.of(entry_at(upper, 0)) * x.of(entry_at(lower, column))
}

spec fn fits(row: [Univariate], count: Int) -> Bool {
  every entry in row { entry.coefficients.size <= count }
}

pub spec fn longest(row: [Univariate]) -> Int {
  claim result >= 0 and fits(row, result)
  claim result == 0 or any entry in row { entry.coefficients.size == result }

  last = row.last() else return 0
  max(longest(row[..row.size - 1]), last.coefficients.size)
}

spec fn longest_of_all(rows: [List<Univariate>]) -> Int {
  claim result >= 1 and every row in rows { longest(row) <= result }

  last = rows.last() else return 1
  max(longest_of_all(rows[..rows.size - 1]), longest(last))
}

proof fn samples_agree(
  entry: [Int],
  upper: [Univariate],
  lower: [Univariate],
  column: Int,
  divisor: [Int],
  kept: [Int],
  removed: [Int],
  cross: [Int],
) {
  require is_product(kept, entry_at(lower, 0), entry_at(upper, column))
  require is_product(removed, entry_at(upper, 0), entry_at(lower, column))
  require is_sum(kept, cross, removed), is_product(cross, entry, divisor)
  claim is_eliminated(entry, upper, lower, column, divisor)

  prove every x: Sample { is_eliminated_at(x, entry, upper, lower, column, divisor) } by {
    algebra.values_multiply(
      kept,
      entry_at(lower, 0),
      entry_at(upper, column),
      x.count,
      x.count,
      x.u,
      x.v,
    )
    algebra.values_multiply(
      removed,
      entry_at(upper, 0),
      entry_at(lower, column),
      x.count,
      x.count,
      x.u,
      x.v,
    )
    algebra.values_multiply(cross, entry, divisor, x.count, x.count, x.u, x.v)
    algebra.values_add(kept, cross, removed, 2 * x.count - 1, x.u, x.v)
  }
}

proof fn sampled_row_follows(rows: [List<Univariate>], polynomial: Bivariate, x: Sample, at: Int) {
  require is_table_so_far(rows, polynomial), 2 <= at < rows.size, x.count >= longest_of_all(rows)
  claim follows(
    x.of_row(rows, at),
    x.of_row(rows, at - 2),
    x.of_row(rows, at - 1),
    x.of(divisor_after(rows[..at])),
  )

  divisor = divisor_after(rows[..at])
  (upper, lower) = (rows[at - 2], rows[at - 1])
  prove is_next_row(upper, rows[..at - 2], polynomial)
    and is_next_row(rows[at], rows[..at], polynomial)
  prove fits(upper, x.count) and fits(lower, x.count) and fits(rows[at], x.count)
  prove divisor.size <= x.count

  evaluation.padding_scales([], x.count, x.u, x.v)
  prove every column in 0..rows[at].size {
    x.of_row(rows, at)[column] * x.of(divisor)
      == criterion.cross_term(x.of_row(rows, at - 2), x.of_row(rows, at - 1), column + 1)
  } by {
    prove is_eliminated(numbers(rows[at][column]), upper, lower, column + 1, divisor)
    prove evaluation.term(x.of_row(rows, at - 2), column + 1) == x.of(entry_at(upper, column + 1))
    prove evaluation.term(x.of_row(rows, at - 1), column + 1) == x.of(entry_at(lower, column + 1))
  }
}

pub spec fn is_row_after(
  row: [Univariate],
  upper: [Univariate],
  lower: [Univariate],
  divisor: Univariate,
) -> Bool {
  row.size == upper.size - 1 and every column in 0..row.size {
    is_eliminated(numbers(row[column]), upper, lower, column + 1, numbers(divisor))
  }
}

// The entries at a gain, each taken to have `count` terms.
pub spec fn row_at(row: [Univariate], count: Int, gain: Ratio) -> [Int] {
  row.map(
    entry => scaled_value(numbers(entry), count, gain.numerator.value(), gain.denominator.value())
  )
}

pub proof fn row_follows_at(
  row: [Univariate],
  upper: [Univariate],
  lower: [Univariate],
  divisor: Univariate,
  count: Int,
  gain: Ratio,
) {
  require is_row_after(row, upper, lower, divisor), count > divisor.coefficients.size
  require count >= longest(row), count >= longest(upper), count >= longest(lower)
  claim follows(
    row_at(row, count, gain),
    row_at(upper, count, gain),
    row_at(lower, count, gain),
    scaled_value(numbers(divisor), count, gain.numerator.value(), gain.denominator.value()),
  )

  x = Sample { u: gain.numerator.value(), v: gain.denominator.value(), count }
  (above, below) = (row_at(upper, count, gain), row_at(lower, count, gain))
  prove fits(upper, count) and fits(lower, count) and fits(row, count)
  evaluation.padding_scales([], count, x.u, x.v)
  prove every column in 0..row.size {
    row_at(row, count, gain)[column] * x.of(numbers(divisor))
      == criterion.cross_term(above, below, column + 1)
  } by {
    prove is_eliminated_at(x, numbers(row[column]), upper, lower, column + 1, numbers(divisor))
    prove evaluation.term(above, column + 1) == x.of(entry_at(upper, column + 1))
    prove evaluation.term(below, column + 1) == x.of(entry_at(lower, column + 1))
  }
}

spec fn stored_sign(row: Int, sign: Int) -> Int {
  if row > 0 and row % 2 == 0 { 1 } else { sign }
}

spec fn has_good_pivots(
  rows: [List<Univariate>],
  from: Int,
  to: Int,
  x: Sample,
  sign: Int,
) -> Bool {
  every at in max(from, 0)..min(to, rows.size) {
    x.of(entry_at(rows[at], 0)).sign() == stored_sign(at, sign)
  }
}

proof fn rest_of_column_decides(
  rows: [List<Univariate>],
  polynomial: Bivariate,
  x: Sample,
  sign: Int,
  at: Int,
) {
  require is_table(rows, polynomial), x.count >= longest_of_all(rows), x.v > 0
  require sign == 1 or sign == -1, 1 <= at <= rows.size, has_good_pivots(rows, 0, at, x, sign)
  decreases rows.size - at
  claim has_good_pivots(rows, at, rows.size, x, sign) == has_positive_pivots(
    times(x.of_row(rows, at - 1), stored_sign(at - 1, sign)),
    times(x.of_row(rows, at), stored_sign(at, sign)),
  )

  if at == rows.size { return }
  (upper, lower) = (x.of_row(rows, at - 1), x.of_row(rows, at))
  if lower[0].sign() != stored_sign(at, sign) { return }

  rest_of_column_decides(rows, polynomial, x, sign, at + 1)
  evaluation.padding_scales([], x.count, x.u, x.v)
  evaluation.padding_scales([1], x.count, x.u, x.v)
  divisor = x.of(divisor_after(rows[..at + 1]))
  if at + 1 < rows.size { sampled_row_follows(rows, polynomial, x, at + 1) }
  criterion.division_keeps_verdict(
    upper,
    lower,
    x.of_row(rows, at + 1),
    divisor,
    stored_sign(at - 1, sign),
    stored_sign(at, sign),
    stored_sign(at + 1, sign),
  )
}

proof fn sampled_column_gives_verdict(rows: [List<Univariate>], polynomial: Bivariate, x: Sample) {
  require is_table(rows, polynomial), x.count >= longest_of_all(rows), x.v > 0

  spec terms = polynomial.coefficients.map(in_gain => x.of(numbers(in_gain)))
  claim passes(terms)
    == (has_good_pivots(rows, 0, rows.size, x, 1) or has_good_pivots(rows, 0, rows.size, x, -1))

  order = terms.size - 1
  prove is_next_row(rows[0], rows[..0], polynomial)
  if terms[order] == 0 { return }

  evaluation.padding_scales([], x.count, x.u, x.v)
  prove x.of_row(rows, 0) == top_row(terms, order)
  if rows.size > 1 { prove is_next_row(rows[1], rows[..1], polynomial) }
  prove x.of_row(rows, 1) == top_row(terms, order - 1)
  rest_of_column_decides(rows, polynomial, x, terms[order].sign(), 1)
}

proof fn column_gives_verdict(table: Table, polynomial: Bivariate, gain: Ratio) {
  require is_table(table.rows, polynomial)
  claim passes(terms_at(polynomial, gain))
    == (table.is_clear_at(gain, 1) or table.is_clear_at(gain, -1))

  rows = table.rows
  most = most_terms(polynomial)
  x = Sample {
    u: gain.numerator.value(),
    v: gain.denominator.value(),
    count: max(most, longest_of_all(rows)),
  }

  terms = polynomial.coefficients.map(in_gain => x.of(numbers(in_gain)))
  factor = x.v.power(x.count - most)
  prove every at in 0..terms.size { terms[at] == terms_at(polynomial, gain)[at] * factor } by {
    in_gain = numbers(polynomial.coefficients[at])
    evaluation.padding_scales(in_gain, most, x.u, x.v)
    power_of_sum(x.v, most - in_gain.size, x.count - most)
  }

  criterion.multiple_has_same_verdict(terms_at(polynomial, gain), factor)
  sampled_column_gives_verdict(rows, polynomial, x)
  prove every at in 0..rows.size {
    rows[at].size > 0
      and x.of(entry_at(rows[at], 0)).sign() == evaluation.value_at(rows[at][0], gain).sign()
  } by {
    evaluation.padding_keeps_sign(rows[at][0], x.count, gain)
  }
}
