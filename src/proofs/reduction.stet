// How the total of an equation's row changes as it's filled in.
part of reduction

proof fn zeros_total_nothing(row: [Bivariate], count: Int, signals: Signals) {
  require every entry in row { entry.at(signals.place) == 0 }
  claim row_total(row, count, signals) == 0

  if count > 0 { zeros_total_nothing(row, count - 1, signals) }
}

proof fn one_entry_changes(
  before: [Bivariate],
  after: [Bivariate],
  at: Int,
  count: Int,
  signals: Signals,
) {
  require 0 <= at < before.size, count <= before.size, after.size == before.size
  require every other in 0..before.size { other == at or identical(after[other], before[other]) }

  spec change =
    (after[at].at(signals.place) - before[at].at(signals.place)) * term(signals.outputs, at)
  claim row_total(after, count, signals)
    == row_total(before, count, signals) + if at < count { change } else { 0 }

  if count > 0 { one_entry_changes(before, after, at, count - 1, signals) }
}
