// Decides what becomes of each entry in a run, which may pay for just one period.
import ./dates { Date, Days }
import ./overlaps { Harvest, Overlap }
import ./tally { Entry, Refusal, Tally }

// Both days are included. An end that's none is open.
pub data Period { first: Date?, last: Date? }

// `outside` is how many entries would count but for their dates.
pub data Outcome {
  counted: List<Entry>,
  refusals: List<Refusal>,
  held_out: List<Overlap>,
  outside: Size,
}

// Overlaps are found before the period is looked at, so that every period's run finds the same.
pub fn settle(take all: Tally, regrowth: Days?, period: Period?) -> Outcome {
  Tally { entries, refusals, .. } = take all
  Harvest { counted, held_out } = overlaps.separate(entries, regrowth)
  outcome = Outcome { counted, refusals, held_out, outside: 0 }
  if period is some(days) { narrowed(outcome, days) } else { outcome }
}

fn narrowed(take outcome: Outcome, period: Period) -> Outcome {
  undated = outcome.counted.filter(entry => entry.date is none)
  outcome.refusals.append(undated.map(entry => Refusal { place: entry.place, reason: no_date }))
  outcome.refusals.sort_by(refusal => (refusal.place.file_index, refusal.place.line))
  outcome.outside =
    outcome.counted.count(entry => entry.date is some(date) and not period.has(date))
  outcome.counted.retain(entry => entry.date is some(date) and period.has(date))
  outcome
}

const no_date = `a period needs dated entries; put a line such as "date 2027-04-12" above this one`

fn Period.has(self, date: Date) -> Bool {
  not (@first is some(first) and date < first) and not (@last is some(last) and date > last)
}
