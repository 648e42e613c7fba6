import ./tally { Tally }

// Each cut is a rope and a span. Returns the numbers of the cuts, from 1, as in "1 | 2>3 3>2",
// where 1 is counted, and 2 and 3 are held out for each other.
fn sorted_out(cuts: [Str]) -> Text {
  var tally = Tally {}
  tally.add_file("f", "boat Tern\n" + cuts.map(cut => "rope {cut} wet 1kg\n").join(""), 0)
  harvest = separate(tally.entries)
  counted = harvest.counted.map(entry => "{entry.place.line - 1}")
  held = harvest.held_out.map(held => "{held.entry.place.line - 1}>{held.other.place.line - 1}")
  "{counted.join(" ")} | {held.join(" ")}".trim()
}

expect sorted_out([]) == "|"
expect sorted_out(["A 50-90m", "B 0-90m", "A 0-50m"]) == "3 1 2 |"
expect sorted_out(["A 0-150.001m", "A 150-190m"]) == "| 1>2 2>1"
expect sorted_out(["A 0-50m", "A 0-50m", "A 0-50m"]) == "| 1>2 2>1 3>1"
expect sorted_out(["Ø1 0-50m", "ø1 10-20m"]) == "| 1>2 2>1"
expect sorted_out(["A1 0-50m", "A1: 0-50m", "A1, 0-50m", "A-1 0-50m"]) == "| 1>2 2>1 3>1 4>1"
expect sorted_out(["A1 0-50m", "A01 0-50m"]) == "| 1>2 2>1"
expect sorted_out(["A 0-50m", "A 40-100m", "A 90-120m", "A 120-130m"]) == "4 | 1>2 2>1 3>2"

test "a long span is found past the short ones inside it" {
  expect sorted_out(["A 70-80m", "B 5-75m", "A 10-20m", "A 0-100m"]) == "2 | 4>3 3>4 1>4"
}
