fn period(first: Str, last: Str) -> Period {
  Period { first: dates.parse(first), last: dates.parse(last) }
}

// Each file is a name and its text.
fn settled(files: [(Str, Str)], during: Period?) -> Outcome {
  var all = Tally {}
  for (name, text) in files { all.add_file(name, text, 0) }
  settle(all, 30, during)
}

const three_days = """
  boat Tern
  date 2027-04-11
  rope A 0-5m wet 4kg
  date 2027-04-12
  rope B 0-5m wet 4kg
  date 2027-04-13
  rope C 0-5m wet 4kg
  """

test "a period includes its own days, and either end may be open" {
  (first, last, ropes) = each(
    ("2027-04-12", "2027-04-12", "B"),
    ("2027-04-12", "", "BC"),
    ("", "2027-04-12", "AB"),
    ("2027-04-14", "", ""),
  )

  outcome = settled([("f", three_days)], period(first, last))
  expect outcome.counted.map(entry => entry.rope.text).join("") == ropes
  expect outcome.outside == 3 - ropes.size
}

test "a cut outside the period still holds out one inside it" {
  again = "boat Skua\ndate 2027-04-19\nrope A 0-5m wet 4kg"
  outcome = settled([("f", three_days), ("g", again)], period("2027-04-19", ""))
  expect (outcome.counted.size, outcome.held_out.size, outcome.outside) == (0, 2, 2)
}

test "undated entries are refused in the order that the files were named, even twice" {
  bad = "\n\nrope"
  undated = "boat Tern\n  rope B 0-5m wet 4kg\nrope\nrope A 0-5m wet 4kg"
  outcome = settled([("z", bad), ("a", undated), ("z", bad)], period("2027-04-12", ""))
  expect outcome.refusals.map(refusal => "{refusal.place}")
    == ["z:3:5", "a:2:3", "a:3:5", "a:4:1", "z:3:5"]
}
