// Writes the bookkeeper's report. Wet and drained weights never share a table, so that no column or
// row invites adding them.
import unicode
import ./dates { Days }
import ./overlaps { Overlap }
import ./periods { Outcome, Period }
import ./reconcile { Tolerance }
import ./tally { Entry, Refusal }
import ./totals { Breakdown, Grouping, Total, Totals }
import ./units { Basis }

// What the user asked for.
pub data Settings {
  tolerance: Tolerance,
  regrowth: Days? = none,
  period: Period? = none,
  shows_pay: Bool = false,
}

pub fn write(outcome: Outcome, settings: Settings) -> Text {
  var report = heading(outcome, settings)
  add_refusals(edit report, outcome.refusals)
  add_overlaps(edit report, outcome.held_out)

  counted = outcome.counted
  if counted.is_empty() { return report }
  add_tables(edit report, totals.breakdown(counted, :rope), :rope)
  boats = totals.breakdown(counted, :boat)
  add_tables(edit report, boats, :boat)
  if counted.any(entry => entry.date is not none) {
    add_tables(edit report, totals.breakdown(counted, :date), :date)
  }

  if settings.shows_pay { add_pay(edit report, boats) }
  report
}

fn heading(outcome: Outcome, settings: Settings) -> Text {
  var text = "Entries: {summary(outcome, settings.period)}\n"
  text.add("Tolerance for losses, in percentage points: {units.short(settings.tolerance)}\n")
  if settings.regrowth is some(days) { text.add("Regrowth, in days: {days}\n") }
  if settings.period is some(period) { text.add("Period: {ends_of(period)}\n") }
  text
}

pub fn summary(outcome: Outcome, period: Period?) -> Text {
  outside = if period is none { "" } else { ", {outcome.outside} outside the period" }
  "{outcome.counted.size} counted, {outcome.refusals.size} refused, "
    + "{outcome.held_out.size} overlapping{outside}"
}

fn ends_of(period: Period) -> Text {
  var ends = List<Text>()
  if period.first is some(date) { ends.push("from {date}") }
  if period.last is some(date) { ends.push("to {date}") }
  ends.join(" ")
}

fn add_refusals(edit report: Text, refusals: [Refusal]) {
  if not refusals.is_empty() { report.add("\nRefused, and not in the totals\n") }
  for refusal in refusals { report.add("{refusal.place}: {refusal.reason}\n") }
}

fn add_overlaps(edit report: Text, held_out: [Overlap]) {
  if not held_out.is_empty() { report.add("\nOverlapping, and not in the totals\n") }
  for overlap in held_out { report.add("{describe(overlap)}\n") }
}

fn describe(overlap: Overlap) -> Text {
  entry = overlap.entry
  other = overlap.other
  "{entry.place}: rope {entry.rope.text} {cut(entry)} overlaps {cut(other)} at {other.place}"
}

fn cut(entry: Entry) -> Text {
  dated = entry.date.map(date => ", {date}") else ""
  "{units.short(entry.span.start)}-{units.short(entry.span.end)}m ({entry.boat.text}{dated})"
}

// Adds the wet table, and then the drained one.
fn add_tables(edit report: Text, breakdown: Breakdown, grouping: Grouping) {
  for basis in Basis.all {
    var rows = breakdown.rows.map(group => row(group.label.text(), group.totals.on(basis)))
    rows.push(row("All {grouping.name}s", breakdown.all.on(basis)))
    report.add("\n{titled_table(rows, grouping, basis)}")
  }
}

fn titled_table(take rows: List<List<Text>>, grouping: Grouping, basis: Basis) -> Text {
  group = capitalized(grouping.name)
  weight = capitalized(basis.name)
  rows.insert(0, [group, "Entries", "Length m", "{weight} kg", "Worked out kg", "Spoiled kg"])
  table = unicode.format_table(rows, [:left, :right, :right, :right, :right, :right])
  "{weight} weight by {grouping.name}\n{table}"
}

fn capitalized(word: Str) -> Text { word[..1].upper_ascii() + word[1..] }

fn row(name: Str, total: Total) -> List<Text> {
  coverage = "{total.entries} of {total.out_of}"

  // A weight that nobody took isn't 0.
  if total.entries == 0 { return [name, coverage, "-", "-", "-", "-"] }
  [
    name,
    coverage,
    total.length.text().with_commas(),
    total.weight.text().with_commas(),
    total.worked_out.text().with_commas(),
    total.spoiled.text().with_commas(),
  ]
}

fn add_pay(edit report: Text, boats: Breakdown) {
  report.add("\nWeight to pay for\n")
  for boat in boats.rows { report.add("{boat.label}: {payable(boat.totals)}\n") }
  report.add("All boats: {payable(boats.all)}\n")
}

// If some entries are paid wet and others drained, there are two sums, which mustn't be added.
fn payable(sums: Totals) -> Text {
  Basis.all
    .filter(basis => sums.on(basis).paid_entries > 0)
    .map(basis => "{sums.on(basis).payable.text().with_commas()} kg {basis.name}")
    .join(" and ")
}
