// Writes the bookkeeper's report. Wet and drained weights never share a table, so that no column or
// row invites adding them.
import unicode
import ./dates { Days }
import ./overlaps { Overlap }
import ./periods { Outcome, Period }
import ./reconcile { Tolerance }
import ./tally { Entry }
import ./totals { Breakdown, Grouping, Total, Totals }
import ./units { Basis }

pub fn write(
  outcome: Outcome,
  tolerance: Tolerance,
  regrowth: Days?,
  period: Period?,
  shows_pay: Bool,
) -> Text {
  var report = "Entries: {summary(outcome, period)}\n"
  report.add("Tolerance for losses, in percentage points: {units.short(tolerance)}\n")
  if regrowth is some(days) { report.add("Regrowth, in days: {days}\n") }
  if period is some(days) { report.add("Period:{ends_of(days)}\n") }

  if not outcome.refusals.is_empty() { report.add("\nRefused, and not in the totals\n") }
  for refusal in outcome.refusals { report.add("{refusal.place}: {refusal.reason}\n") }

  if not outcome.held_out.is_empty() { report.add("\nOverlapping, and not in the totals\n") }
  for overlap in outcome.held_out { report.add("{describe(overlap)}\n") }

  if outcome.counted.is_empty() { return report }
  var pay = ""
  for grouping in Grouping.all {
    if grouping is :date and outcome.counted.all(entry => entry.date is none) { continue }
    breakdown = totals.breakdown(outcome.counted, grouping)
    for basis in Basis.all {
      var rows = breakdown.rows.map(group => row(group.label.text(), group.totals.on(basis)))
      rows.push(row("All {grouping.name}s", breakdown.all.on(basis)))
      report.add("\n{titled_table(rows, grouping, basis)}")
    }

    if shows_pay and grouping is :boat { pay = "\n{weights_to_pay(breakdown)}" }
  }

  report.add(pay)
  report
}

pub fn summary(outcome: Outcome, period: Period?) -> Text {
  outside = if period is none { "" } else { ", {outcome.outside} outside the period" }
  "{outcome.counted.size} counted, {outcome.refusals.size} refused, "
    + "{outcome.held_out.size} overlapping{outside}"
}

fn ends_of(period: Period) -> Text {
  (period.first.map(date => " from {date}") else "")
    + (period.last.map(date => " to {date}") else "")
}

fn describe(overlap: Overlap) -> Text {
  entry = overlap.entry
  other = overlap.other
  "{entry.place}: rope {entry.rope.text} {cut(entry)} overlaps {cut(other)} at {other.place}"
}

fn cut(entry: Entry) -> Text {
  dated = entry.date.map(date => ", {date}") else ""
  "{units.short(entry.span.start)}-{units.short(entry.span.end)}m ({entry.boat.text}{dated})"
}

fn titled_table(take rows: List<List<Text>>, grouping: Grouping, basis: Basis) -> Text {
  group = capitalized(grouping.name)
  weight = capitalized(basis.name)
  rows.insert(0, [group, "Entries", "Length m", "{weight} kg", "Worked out kg", "Spoiled kg"])
  table = unicode.format_table(rows, [:left, :right, :right, :right, :right, :right])
  "{weight} weight by {grouping.name}\n{table}"
}

fn capitalized(word: Str) -> Text { word[..1].upper_ascii() + word[1..] }

fn row(name: Str, total: Total) -> List<Text> {
  coverage = "{total.entries} of {total.out_of}"

  // A weight that nobody took isn't 0.
  if total.entries == 0 { return [name, coverage, "-", "-", "-", "-"] }
  [
    name,
    coverage,
    total.length.text().with_commas(),
    total.weight.text().with_commas(),
    total.worked_out.text().with_commas(),
    total.spoiled.text().with_commas(),
  ]
}

fn weights_to_pay(boats: Breakdown) -> Text {
  var text = "Weight to pay for\n"
  for boat in boats.rows { text.add("{boat.label}: {payable(boat.totals)}\n") }
  text + "All boats: {payable(boats.all)}\n"
}

// If some entries are paid wet and others drained, there are two sums, which mustn't be added.
fn payable(sums: Totals) -> Text {
  Basis.all
    .filter(basis => sums.on(basis).paid_entries > 0)
    .map(basis => "{sums.on(basis).payable.text().with_commas()} kg {basis.name}")
    .join(" and ")
}
