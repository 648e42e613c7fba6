// Adds up entries by rope, by boat and by date, on one basis at a time. It also works out the
// weight to pay for, which is a column of the same sums.
part proofs/totals

import ./dates { Date }
import ./names { Name }
import ./reconcile { Amount }
import ./tally { Entry }
import ./units { Basis, Kg, Metres }

// Covers the `entries` that have a weight on one basis, `out_of` those that were offered.
// `worked_out` and `spoiled` are parts of `weight`. So is `payable`, which covers just the
// `paid_entries`, whose pay is on this basis.
pub data Total {
  entries: Int = 0,
  out_of: Int,
  length: Metres = 0,
  weight: Kg = 0,
  worked_out: Kg = 0,
  spoiled: Kg = 0,
  paid_entries: Int = 0,
  payable: Kg = 0,
}

pub type Grouping = rope | boat | date

// What a row is for. Labels with the same key share a row.
pub type Label = name(Name) | date(Date?)
type RowKey = name(Text) | date(Date?)

pub data Totals { wet: Total, drained: Total }
pub data Row { label: Label, totals: Totals }

// A row for each rope, each boat or each date, in order, and the line for all of them.
pub data Breakdown { rows: List<Row>, all: Totals }

pub data TooLarge {}

pub fn Totals.on(self, basis: Basis) -> Total {
  match basis {
    :wet => @wet
    :drained => @drained
  }
}

pub fn breakdown(entries: [Entry], grouping: Grouping) -> Breakdown {
  // Each entry is in exactly one row, which is the total of the entries with its name or date, and
  // spells a name as the first of them does.
  claim if succeeds { are_rows_of(result.rows, entries, grouping) }

  // The last line is the total of every entry, and each column of the rows adds up to it.
  claim if succeeds { are_totals(result.all, entries) }
  claim if succeeds {
    every basis: Basis {
      every column: Column {
        result.rows.sum(row => cell(row.totals.on(basis), column))
          == cell(result.all.on(basis), column)
      }
    }
  }

  // There's always a table, unless its last line wouldn't fit.
  claim if fails {
    is_too_large(entries, :wet) or is_too_large(entries, :drained)
  }

  var rows = rows_of(entries, grouping)
  rows.sort_by(row => row.label.order())
  prove every basis: Basis {
    every column: Column {
      rows.sum(row => cell(row.totals.on(basis), column))
        == entries.sum(entry => added_by(entry, basis, column))
    }
  } by {
    rows_add_up(rows, entries, grouping, basis, column)
  }

  Breakdown { rows, all: totals_of(entries) }
}

fn rows_of(entries: [Entry], grouping: Grouping) -> List<Row> {
  claim if succeeds { are_rows_of(result, entries, grouping) }
  claim if fails {
    is_too_large(entries, :wet) or is_too_large(entries, :drained)
  }

  groups = entries.group_by(entry => grouping.label_of(entry).key())
  prove every key, members in groups {
    members == entries.filter(entry => key_in(entry, grouping) == key)
  }

  prove every key, members in groups { members.size > 0 and key_in(members[0], grouping) == key }
  spec pairs = groups.entry_list()
  var rows = List<Row>()
  for _, members in groups {
    invariant rows.size <= pairs.size
    invariant every i in 0..rows.size {
      rows[i].label.key() == pairs[i].key and are_totals(rows[i].totals, pairs[i].value)
    }

    invariant every row in rows { is_row_of(row, entries, grouping) }

    // A row can only overflow if the last line would.
    proof row_is_no_larger(members, entries, grouping)
    rows.push(Row { label: grouping.label_of(members[0]), totals: totals_of(members) })
  }

  rows
}

fn totals_of(entries: [Entry]) -> Totals {
  claim if succeeds { are_totals(result, entries) }
  claim if fails {
    is_too_large(entries, :wet) or is_too_large(entries, :drained)
  }

  Totals { wet: total(entries, :wet), drained: total(entries, :drained) }
}

fn total(entries: [Entry], basis: Basis) -> Total {
  // A wet total is the sum of the wet figures and nothing else, and likewise a drained one.
  claim if succeeds { is_total(result, entries, basis) }
  claim if fails { is_too_large(entries, basis) }

  var sum = Total { out_of: entries.size }
  for at, entry in entries {
    invariant is_total(Total { ..sum, out_of: at }, entries[..at], basis)

    amount = match basis {
      :wet => entry.crop.wet
      :drained => entry.crop.drained
    }

    if amount is some(known) {
      sum.add(known, entry.span.end - entry.span.start, is_paid: entry.crop.pay_basis() == basis)
    }
  }

  sum
}

fn Total.add(edit self, amount: Amount, length: Metres, is_paid: Bool) {
  @entries += 1
  @length = @length.checked_add(length) else fail TooLarge {}
  @weight = @weight.checked_add(amount.weight) else fail TooLarge {}

  // These can't overflow, since they're no more than the weight.
  if not amount.is_weighed { @worked_out += amount.weight }
  @spoiled += amount.spoiled
  if is_paid {
    @paid_entries += 1
    @payable += amount.weight - amount.spoiled
  }
}

fn Grouping.label_of(self, entry: Entry) -> Label {
  match self {
    :rope => :name(entry.rope)
    :boat => :name(entry.boat)
    :date => :date(entry.date)
  }
}

fn Label.key(self) -> RowKey {
  match self {
    :name(name) => :name(name.key)
    :date(date) => :date(date)
  }
}

pub Label is Shown {
  fn text(self) -> Text {
    match self {
      :name(name) => name.text
      :date(date) => date?.text() else "Undated"
    }
  }
}

// A sort key. Undated entries come after every day.
fn Label.order(self) -> (List<(Int, List<u8>)>, Str, Int) {
  match self {
    :name(name) => (natural_order(name.key), name.key, 0)
    :date(date) => ([], "", date?.day else dates.day_count)
  }
}

// A sort key that puts A2 before A10, by comparing runs of digits by their length first.
fn natural_order(name: Str) -> List<(Int, List<u8>)> {
  var runs = List<(Int, List<u8>)>()
  for run in name.bytes.chunks_by(byte => byte.is_digit()) {
    runs.push((if run[0].is_digit() { run.size } else { 0 }, copy run))
  }

  runs
}

// The rest of this file is the rules for pay, and the terms of the claims.

// Each entry is paid for once and no spoilage is, on each boat's line and on the line for all
// boats.
pub proof fn boats_are_paid_fairly(entries: [Entry]) {
  claim if breakdown(entries, :boat) returns boats {
    pays_fairly(boats.all, entries)
      and every row in boats.rows { pays_fairly(row.totals, entries_of_boat(row, entries)) }
  }

  if breakdown(entries, :boat) returns boats {
    totals_pay_fairly(boats.all, entries)
    prove every row in boats.rows { pays_fairly(row.totals, entries_of_boat(row, entries)) } by {
      totals_pay_fairly(row.totals, entries_of_boat(row, entries))
    }
  }
}

spec fn pays_fairly(totals: Totals, entries: [Entry]) -> Bool {
  pays_each_once(totals, entries) and pays_no_spoilage(totals, entries)
}

spec fn entries_of_boat(row: Row, entries: [Entry]) -> [Entry] {
  entries.filter(entry => key_in(entry, :boat) == row.label.key())
}

// A line pays for as many entries as it covers. So none is left out for want of a weight, or paid
// both wet and drained.
spec fn pays_each_once(totals: Totals, entries: [Entry]) -> Bool {
  totals.wet.paid_entries + totals.drained.paid_entries == entries.size
}

// A line pays for no more than the part of its entries' weight that's known not to be spoiled.
spec fn pays_no_spoilage(totals: Totals, entries: [Entry]) -> Bool {
  totals.wet.payable.units <= entries.sum(entry => unspoiled(entry, :wet))
    and totals.drained.payable.units <= entries.sum(entry => unspoiled(entry, :drained))
}

// If the other weight has spoilage, there's no telling how much of this one is sound.
spec fn unspoiled(entry: Entry, basis: Basis) -> Int {
  own = if basis is :wet { entry.crop.wet } else { entry.crop.drained }
  other = if basis is :wet { entry.crop.drained } else { entry.crop.wet }
  amount = own else return 0
  if (other?.spoiled else 0) > 0 { 0 } else { amount.weight.units - amount.spoiled.units }
}

spec fn are_rows_of(rows: [Row], entries: [Entry], grouping: Grouping) -> Bool {
  entries.all(entry => rows.count(row => row.label.key() == key_in(entry, grouping)) == 1)
    and rows.all(row => is_row_of(row, entries, grouping))
}

spec fn is_row_of(row: Row, entries: [Entry], grouping: Grouping) -> Bool {
  members = entries.filter(entry => key_in(entry, grouping) == row.label.key())
  members.size > 0
    and row.label == label_in(members[0], grouping)
    and are_totals(row.totals, members)
}

spec fn label_in(entry: Entry, grouping: Grouping) -> Label {
  match grouping {
    :rope => :name(entry.rope)
    :boat => :name(entry.boat)
    :date => :date(entry.date)
  }
}

spec fn key_in(entry: Entry, grouping: Grouping) -> RowKey {
  match grouping {
    :rope => :name(entry.rope.key)
    :boat => :name(entry.boat.key)
    :date => :date(entry.date)
  }
}

spec fn are_totals(totals: Totals, entries: [Entry]) -> Bool {
  is_total(totals.wet, entries, :wet) and is_total(totals.drained, entries, :drained)
}

spec type Column =
  | entries
  | out_of
  | length
  | weight
  | worked_out
  | spoiled
  | paid_entries
  | payable

spec fn is_total(sum: Total, entries: [Entry], basis: Basis) -> Bool {
  every column: Column {
    cell(sum, column) == entries.sum(entry => added_by(entry, basis, column))
  }
}

spec fn is_too_large(entries: [Entry], basis: Basis) -> Bool {
  entries.sum(entry => added_by(entry, basis, :length)) >= 1 << 63
    or entries.sum(entry => added_by(entry, basis, :weight)) >= 1 << 63
}

spec fn cell(sum: Total, column: Column) -> Int {
  match column {
    :entries => sum.entries
    :out_of => sum.out_of
    :length => sum.length.units
    :weight => sum.weight.units
    :worked_out => sum.worked_out.units
    :spoiled => sum.spoiled.units
    :paid_entries => sum.paid_entries
    :payable => sum.payable.units
  }
}

// What one entry adds to a column.
spec fn added_by(entry: Entry, basis: Basis, column: Column) -> Int {
  claim result >= 0

  on_basis = if basis is :wet { entry.crop.wet } else { entry.crop.drained }
  amount = on_basis else return if column is :out_of { 1 } else { 0 }
  match column {
    :entries | :out_of => 1
    :length => entry.span.end.units - entry.span.start.units
    :weight => amount.weight.units
    :worked_out => if amount.is_weighed { 0 } else { amount.weight.units }
    :spoiled => amount.spoiled.units
    :paid_entries => if is_paid_on(entry, basis) { 1 } else { 0 }
    :payable => if is_paid_on(entry, basis) { (amount.weight - amount.spoiled).units } else { 0 }
  }
}

spec fn is_paid_on(entry: Entry, basis: Basis) -> Bool {
  if entry.crop.spoiled_of is some(named) { return basis == named }
  (basis is :drained) == (entry.crop.drained is not none)
}
