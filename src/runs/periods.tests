// What --regrowth, --from and --to do to a run.
import server/scenarios
import ./helpers { expect_whole_report, places_in, run_tool, section, weights }

// Tern cuts A1 0-50m twice, 30 days apart.
const tern_season = """
  boat Tern
  date 2027-04-11
  rope A1 0-50m wet 400kg drained 340kg
  date 2027-04-12
  rope A1 50-100m wet 450kg loss 20% of wet
  date 2027-05-11
  rope A1 0-50m wet 250kg spoiled 10% of wet
  """

const skua_season = """
  date 2027-04-18  # neap tide
  boat Skua
  rope A2 0-100m drained 700kg
  date 2027-04-19
  rope B1 0-80m wet 1.2t
  """

test "a second cut counts after the regrowth time" with scenarios {
  run = run_tool("--regrowth 30", files: [("tern.tally", tern_season), ("skua.tally", skua_season)])
  expect run.stdout.lines()[0] == "Entries: 5 counted, 0 refused, 0 overlapping"
  expect_whole_report(run, "second-cut", exit_code: 0)
}

test "a week's run totals just that week" with scenarios {
  run = run_tool("--regrowth 30 --from 2027-04-12 --to 2027-04-18", files: [
    ("tern.tally", tern_season),
    ("skua.tally", skua_season),
  ])
  expect weights(run.stdout, "Drained weight by date")
    == [("2027-04-12", "360.000"), ("2027-04-18", "700.000"), ("All dates", "1,060.000")]
  expect_whole_report(run, "one-week", exit_code: 0)
}

test "overlaps are found and listed whatever the period" with scenarios {
  season_tally = """
    boat Tern
    date 2028-02-01
    rope A1 0-50m wet 400kg
    rope A2 0-50m wet 410kg
    boat Skua
    date 2028-03-01
    rope A1 40-90m wet 300kg
    date 2028-03-02
    rope A2 0-50m wet 200kg
    """

  run = run_tool("--regrowth 30 --from 2028-03-01", files: [("season.tally", season_tally)])
  expect places_in(run.stdout, "Overlapping") == ["season.tally:3", "season.tally:7"]
  expect_whole_report(run, "overlap-across-periods", exit_code: 1)
}

test "a period refuses the undated entries that would have counted" with scenarios {
  tern_tally = """
    boat Tern
    rope A1 0-50m wet 400kg
    rope A2 0-50m wet 380kg
    date 2027-04-12
    rope A1 20-60m wet 300kg
    rope A3 0-50m wet 350kg loss 15%
    rope A4 0-50m wet 360kg
    rope A5 0-50m wet 370kg date 2027-04-13
    rope A6 0-50m wet 390kg
    """

  run = run_tool("--regrowth 1 --to 2027-04-30", files: [("tern.tally", tern_tally)])
  undated = section(run.stdout, "Refused").filter(line => line.contains("needs dated entries"))
  expect undated.map(line => "{line.cut(' ').0}") == ["tern.tally:3:1:", "tern.tally:9:1:"]
  expect_whole_report(run, "undated-in-period", exit_code: 1)
}
