// Why the rows of a table add up to its last line, and keep the rules for pay.
part of totals

proof fn rows_add_up(
  rows: [Row],
  entries: [Entry],
  grouping: Grouping,
  basis: Basis,
  column: Column,
) {
  require are_rows_of(rows, entries, grouping)
  claim rows.sum(row => cell(row.totals.on(basis), column))
    == entries.sum(entry => added_by(entry, basis, column))

  sum_by_rows(rows, entries, grouping, entry => added_by(entry, basis, column))
}

// If each entry has exactly one row, any sum over the entries can be taken row by row.
proof fn sum_by_rows(rows: [Row], entries: [Entry], grouping: Grouping, f: fn(Entry) -> Int) {
  require entries.all(entry => rows.count(row => row.label.key() == key_in(entry, grouping)) == 1)
  claim rows.sum(row => entries.filter(entry => key_in(entry, grouping) == row.label.key()).sum(f))
    == entries.sum(f)

  if entries.last() is some(last) {
    before = entries[..entries.size - 1]
    sum_by_rows(rows, before, grouping, f)
    one_more_entry(rows, before, last, grouping, f)
  }
}

proof fn one_more_entry(
  rows: [Row],
  before: [Entry],
  last: Entry,
  grouping: Grouping,
  f: fn(Entry) -> Int,
) {
  claim rows.sum(
    row => (before + [last]).filter(entry => key_in(entry, grouping) == row.label.key()).sum(f)
  )
    == rows.sum(row => before.filter(entry => key_in(entry, grouping) == row.label.key()).sum(f))
      + f(last) * rows.count(row => row.label.key() == key_in(last, grouping))
}

proof fn row_is_no_larger(members: [Entry], entries: [Entry], grouping: Grouping) {
  require members.size > 0
  require members
    == entries.filter(entry => key_in(entry, grouping) == key_in(members[0], grouping))
  claim if is_too_large(members, :wet) { is_too_large(entries, :wet) }
  claim if is_too_large(members, :drained) { is_too_large(entries, :drained) }
}

proof fn totals_pay_fairly(totals: Totals, entries: [Entry]) {
  require are_totals(totals, entries)
  claim pays_each_once(totals, entries)
  claim pays_no_spoilage(totals, entries)

  prove cell(totals.wet, :paid_entries)
    == entries.sum(entry => added_by(entry, :wet, :paid_entries))
  prove cell(totals.drained, :paid_entries)
    == entries.sum(entry => added_by(entry, :drained, :paid_entries))
  prove cell(totals.wet, :payable) == entries.sum(entry => added_by(entry, :wet, :payable))
  prove cell(totals.drained, :payable) == entries.sum(entry => added_by(entry, :drained, :payable))
  prove every entry in entries {
    added_by(entry, :wet, :payable) <= unspoiled(entry, :wet)
      and added_by(entry, :drained, :payable) <= unspoiled(entry, :drained)
  }
}
