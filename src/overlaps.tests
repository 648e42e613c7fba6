import ./tally { Tally }

// Each cut is a rope, a span and perhaps "on" a date. Returns the numbers of the cuts, from 1, as
// in "1 | 2>3 3>2", where 1 is counted, and 2 and 3 are held out for each other.
fn sorted_out(cuts: [Text], regrowth: Days? = none) -> Text {
  var tally = Tally {}
  for index, cut in cuts {
    (span, date) = cut.cut_text(" on ")
    date_line = date.map(day => "date {day}") else ""
    tally.add_file("{index + 1}", "{date_line}\nboat Tern\nrope {span} wet 1kg", 0)
  }

  expect tally.refusals == []
  harvest = separate(tally.entries, regrowth)
  counted = harvest.counted.map(entry => entry.place.file)
  held = harvest.held_out.map(held => "{held.entry.place.file}>{held.other.place.file}")
  "{counted.join(" ")} | {held.join(" ")}".trim()
}

expect sorted_out([]) == "|"
expect sorted_out(["A 50-90m", "B 0-90m", "A 0-50m"]) == "3 1 2 |"
expect sorted_out(["A 0-150.001m", "A 150-190m"]) == "| 1>2 2>1"
expect sorted_out(["A 0-50m", "A 0-50m", "A 0-50m"]) == "| 1>2 2>1 3>1"
expect sorted_out(["Ø1 0-50m", "ø1 10-20m"]) == "| 1>2 2>1"
expect sorted_out(["A1 0-50m", "A1: 0-50m", "A1, 0-50m", "A-1 0-50m"]) == "| 1>2 2>1 3>1 4>1"
expect sorted_out(["A1 0-50m", "A01 0-50m"]) == "| 1>2 2>1"
expect sorted_out(["A 0-50m", "A 40-100m", "A 90-120m", "A 120-130m"]) == "4 | 1>2 2>1 3>2"

test "a long span is found past the short ones inside it" {
  expect sorted_out(["A 70-80m", "B 5-75m", "A 10-20m", "A 0-100m"]) == "2 | 4>3 3>4 1>4"
}

test "a span may be cut again once the whole regrowth time has passed" {
  cuts: List<Text> = ["A 0-50m on 2028-03-02", "A 0-50m on 2028-02-01"]
  expect sorted_out(cuts, 30) == "1 2 |"
  expect sorted_out(cuts, each(31, Int.max_value())) == "| 1>2 2>1"
  expect sorted_out(cuts) == "| 1>2 2>1"
  expect sorted_out(["A 0-50m on 2027-04-12", "A 0-50m on 2027-04-12"], 1) == "| 1>2 2>1"
  expect sorted_out(["A 0-50m on 2000-01-01", "A 0-50m on 2099-12-31"], 36_524) == "1 2 |"
}

test "an undated cut overlaps cuts of every date" {
  expect sorted_out(["A 0-50m on 2027-01-01", "A 0-50m on 2027-09-01", "A 40-60m"], 30)
    == "| 1>3 2>3 3>1"
}

test "a long cut of another month hides no overlap, and is nobody's partner" {
  cuts: List<Text> = ["A 0-100m on 2027-01-01", "A 10-30m on 2027-06-01", "A 20-40m on 2027-06-02"]
  expect sorted_out(cuts, 30) == "1 | 2>3 3>2"
}

test "a cut that's too soon after one and before another holds out both" {
  cuts: List<Text> = ["A 0-50m on 2027-04-01", "A 0-50m on 2027-05-11", "A 0-50m on 2027-04-21"]
  expect sorted_out(cuts, 30) == "| 1>3 2>3 3>1"
}

type Small = Int where 1 <= it <= 6
data ModelCut { is_rope_b: Bool, start: Small, length: Small, day: Small? }

fn ModelCut.end(self) -> Int { @start + @length }

fn ModelCut.written(self) -> Text {
  date = @day.map(day => " on 2027-04-0{day}") else ""
  "{if @is_rope_b { "B" } else { "A" }} {@start}-{@end()}m{date}"
}

fn ModelCut.meets(self, other: ModelCut, regrowth: Small?) -> Bool {
  if @day is some(a) and other.day is some(b) and regrowth is some(days) and (a - b).abs() >= days {
    return false
  }

  @is_rope_b == other.is_rope_b and @start < other.end() and other.start < @end()
}

// A partner is the earlier cut that reaches furthest, or else the first later one.
test "the search for overlaps agrees with comparing every pair" (
  cuts: List<ModelCut>,
  regrowth: Small?,
) {
  order = List.filled_by(cuts.size, i => i).sorted_by(i => (cuts[i].is_rope_b, cuts[i].start))
  var counted = List<Text>(), held = List<Text>()
  for at, i in order {
    earlier = order[..at].filter(j => cuts[i].meets(cuts[j], regrowth))
    later = order[at + 1..].filter(j => cuts[i].meets(cuts[j], regrowth))
    match (earlier.sorted_by(j => -cuts[j].end()) + later).first() {
      some(j) => held.push("{i + 1}>{j + 1}")
      none => counted.push("{i + 1}")
    }
  }

  expect sorted_out(cuts.map(cut => cut.written()), regrowth.map(days => Days(days)))
    == "{counted.join(" ")} | {held.join(" ")}".trim()
}
