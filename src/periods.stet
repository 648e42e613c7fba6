// Decides what becomes of each entry in a run, which may pay for just one period.
import ./dates { Date, Days }
import ./overlaps { Harvest, Overlap }
import ./tally { Entry, Refusal, Tally }
import ./units { Metres }

// Both days are included. An end that's none is open.
pub data Period { first: Date?, last: Date? }

// `outside` is how many entries would count but for their dates.
pub data Outcome {
  counted: List<Entry>,
  refusals: List<Refusal>,
  held_out: List<Overlap>,
  outside: Size,
}

// Overlaps are found before the period is looked at, so that every period's run finds the same.
pub fn settle(take all: Tally, regrowth: Days?, period: Period?) -> Outcome {
  spec harvest = overlaps.separate(old all.entries, regrowth)

  // Of the entries that overlap no other, just those in the period count, and the dated rest are
  // outside it.
  claim result.counted == harvest.counted.filter(entry => is_paid_in(period, entry))
  claim result.outside
    == harvest.counted.count(entry => entry.date is not none and not is_paid_in(period, entry))

  // Overlaps and refusals are kept whatever their dates, and the undated rest are refused too.
  claim result.held_out == harvest.held_out
  claim if period is none { result.refusals == old all.refusals }
  claim if period is not none {
    is_permutation(result.refusals, old all.refusals + undated_refusals(harvest.counted))
  }

  // Nothing goes missing.
  claim result.counted.size + result.refusals.size + result.held_out.size + result.outside
    == (old all.entries).size + (old all.refusals).size

  Tally { entries, refusals, .. } = take all
  Harvest { counted, held_out } = overlaps.separate(entries, regrowth)
  outcome = Outcome { counted, refusals, held_out, outside: 0 }
  if period is some(days) { narrowed(outcome, days) } else { outcome }
}

fn narrowed(take outcome: Outcome, period: Period) -> Outcome {
  undated = outcome.counted.filter(entry => entry.date is none)
  outcome.refusals.append(undated.map(entry => Refusal { place: entry.place, reason: no_date }))
  outcome.refusals.sort_by(refusal => (refusal.place.file_index, refusal.place.line))
  outcome.outside =
    outcome.counted.count(entry => entry.date is some(date) and not period.has(date))
  outcome.counted.retain(entry => entry.date is some(date) and period.has(date))
  outcome
}

const no_date = `a period needs dated entries; put a line such as "date 2027-04-12" above this one`

fn Period.has(self, date: Date) -> Bool {
  not (@first is some(first) and date < first) and not (@last is some(last) and date > last)
}

// The rest of this file is the rules that compare runs, and the terms of the claims.

// Between them, back-to-back periods count just the entries of the period that spans them, once
// each. So any figure, for any rope, boat or day, adds up.
pub proof fn periods_add_up(
  all: Tally,
  regrowth: Days?,
  earlier: Period,
  later: Period,
  figure: fn(Entry) -> Int,
) {
  require earlier.last is some(last)
    and later.first is some(first)
    and first.day == last.day + 1
    and (earlier.first else last).day <= last.day
    and first.day <= (later.last else first).day

  claim if settle(all, regrowth, earlier) returns one
      and settle(all, regrowth, later) returns other
      and settle(all, regrowth, Period { first: earlier.first, last: later.last }) returns both {
    is_permutation(one.counted + other.counted, both.counted)
      and one.counted.sum(figure) + other.counted.sum(figure) == both.counted.sum(figure)
  }

  if overlaps.separate(all.entries, regrowth) returns harvest {
    filters_add_up(
      harvest.counted,
      entry => is_paid_in(earlier, entry),
      entry => is_paid_in(later, entry),
      entry => is_paid_in(Period { first: earlier.first, last: later.last }, entry),
      figure,
    )
  }
}

proof fn filters_add_up(
  entries: [Entry],
  one: fn(Entry) -> Bool,
  other: fn(Entry) -> Bool,
  both: fn(Entry) -> Bool,
  figure: fn(Entry) -> Int,
) {
  require every entry in entries {
    both(entry) == (one(entry) or other(entry)) and not (one(entry) and other(entry))
  }

  claim is_permutation(entries.filter(one) + entries.filter(other), entries.filter(both))
  claim entries.filter(one).sum(figure) + entries.filter(other).sum(figure)
    == entries.filter(both).sum(figure)
}

// If two runs on the same tallies pay for the same point of a rope, then either it's for the same
// entry, or the rope had its whole regrowth time between the cuts.
pub proof fn nothing_is_paid_before_it_regrows(
  all: Tally,
  regrowth: Days?,
  one: Period?,
  other: Period?,
  a: Entry,
  b: Entry,
  point: Metres,
) {
  require a != b and a.rope.key == b.rope.key
  require a.span.start <= point < a.span.end and b.span.start <= point < b.span.end
  claim if settle(all, regrowth, one) returns first_run
      and settle(all, regrowth, other) returns second_run
      and first_run.counted.has(a)
      and second_run.counted.has(b) {
    a.date is some(first)
      and b.date is some(second)
      and regrowth is some(days)
      and max(first.day, second.day) - min(first.day, second.day) >= days
  }
}

spec fn is_paid_in(period: Period?, entry: Entry) -> Bool {
  days = period else return true
  date = entry.date else return false
  (days.first else date).day <= date.day <= (days.last else date).day
}

spec fn undated_refusals(entries: [Entry]) -> [Refusal] {
  entries
    .filter(entry => entry.date is none)
    .map(entry => Refusal { place: entry.place, reason: no_date })
}
