// How date lines date the entries below them, and where the report shows that.
import server/scenarios
import ./helpers { expect_whole_report, places_in, run_tool, section, weights }

test "dated entries get tables by date, and overlap whatever their dates by default"
    with scenarios {
  new_tally = """
    date 2027-04-12
    boat St Mary's
    rope A1 0-50m wet 400kg
    rope A2 0-50m wet 380kg
    date 2027-09-01
    rope A1 10-50m wet 200kg
    """

  old_tally = """
    boat St Mary‘s
    rope A3 0-50m wet 300kg
    boat St Mary＇s
    rope A4 0-50m drained 250kg
    """

  run = run_tool(files: [("new.tally", new_tally), ("old.tally", old_tally)])
  expect weights(run.stdout, "Wet weight by date")
    == [("2027-04-12", "380.000"), ("Undated", "300.000"), ("All dates", "680.000")]
  expect places_in(run.stdout, "Overlapping") == ["new.tally:3", "new.tally:6"]
  expect_whole_report(run, "dated", exit_code: 1)
}

test "an overlap shows the date of an entry that has one" with scenarios {
  run = run_tool(input: "boat Tern\nrope A1 0-50m wet 4kg\ndate 2027-04-12\nrope A1 20-60m wet 3kg")
  expect section(run.stdout, "Overlapping") == [
    "stdin:2:1: rope A1 0-50m (Tern) overlaps 20-60m (Tern, 2027-04-12) at stdin:4:1",
    "stdin:4:1: rope A1 20-60m (Tern, 2027-04-12) overlaps 0-50m (Tern) at stdin:2:1",
  ]
}

test "a bad date line is refused, and leaves the entries below it undated" with scenarios {
  tern_tally = """
    boat Tern
    date 2027-02-28
    rope A1 0-50m wet 400kg
    date 2027-02-29
    rope A2 0-50m wet 380kg
    boat Tern
    rope A3 0-50m wet 350kg
    date 12/04/2027
    date
    date 2027-04-12 Skua
    boat Skua 2027-04-12
    daet 2027-04-12
    DATE 2027-04-12
    boat Skua
    rope A4 0-50m wet 360kg
    """

  run = run_tool(files: [("tern.tally", tern_tally)])
  expect section(run.stdout, "Refused")[0]
    == `tern.tally:4:6: expected a date such as 2027-04-12, but found "2027-02-29"`
  expect weights(run.stdout, "Wet weight by date") == [
    ("2027-02-28", "400.000"),
    ("2027-04-12", "360.000"),
    ("Undated", "350.000"),
    ("All dates", "1,110.000"),
  ]
  expect_whole_report(run, "bad-dates", exit_code: 1)
}

test "a refused line ends the date or the boat only if it may have been meant to" with scenarios {
  input = """
    date 2027-04-12
    rope Update 0-50m wet 1kg
    boat Tern
    rope A1 0-50m wet 100kg
    date 2027-04-13
    rope Update 50-90m wet 20kg
    rope A2 0-50m wet 4kg Skua
    rope A3 0-50m wet 300kg
    rope A4 0-50m wet 4kg boat Skua
    date 2027-04-14
    rope A5 0-50m wet 2kg
    boat Skua
    rope A6 0-50m wet 600kg
    spoiled: 10% of wet
    boat Skua
    rope A7 0-50m wet 700kg
    """

  run = run_tool("--pay", input: input)
  expect places_in(run.stdout, "Refused")
    == ["stdin:2", "stdin:7", "stdin:9", "stdin:11", "stdin:14"]
  expect weights(run.stdout, "Wet weight by date") == [
    ("2027-04-13", "320.000"),
    ("2027-04-14", "600.000"),
    ("Undated", "800.000"),
    ("All dates", "1,720.000"),
  ]
  expect_whole_report(run, "doubts", exit_code: 1)
}
