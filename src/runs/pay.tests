// The weights that --pay gives for each boat.
import server/scenarios
import ./helpers { expect_whole_report, run_tool, section }

test "--pay ends the report with each boat's weight, less spoilage" with scenarios {
  tern_tally = """
    boat Tern
    rope A1 0-50m wet 400kg drained 340kg loss 15% of wet spoiled 4% of drained
    rope A1 50-100m wet 1.2t loss 15% of wet
    """

  skua_tally = """
    boat Skua
    rope B1 0-100m drained 700kg spoiled 10% of drained
    """

  run = run_tool("--pay", files: [("tern.tally", tern_tally), ("skua.tally", skua_tally)])
  expect section(run.stdout, "Weight to pay for")
    == ["Skua: 630.000 kg drained", "Tern: 1,346.400 kg drained", "All boats: 1,976.400 kg drained"]
  expect_whole_report(run, "pay", exit_code: 0)
}

test "spoilage of the wet weight is paid wet, even if it's 0%" with scenarios {
  input = """
    boat Tern
    rope A1 0-50m wet 400kg
    rope A2 0-50m wet 500kg drained 420kg spoiled 10% of wet
    rope A3 0-50m drained 170kg loss 15% of wet spoiled 0% of wet
    """

  run = run_tool("--pay", input: input)
  expect section(run.stdout, "Weight to pay for")
    == ["Tern: 1,050.000 kg wet", "All boats: 1,050.000 kg wet"]
  expect_whole_report(run, "pay-wet", exit_code: 0)
}

test "only the period's counted entries are paid for" with scenarios {
  season_tally = """
    boat Tern
    date 2027-04-12
    rope A1 0-50m drained 300kg
    date 2027-05-17
    rope A1 0-50m drained 250kg spoiled 2% of drained
    rope A2 0-50m drained 200kg
    rope A3 0-50m drained 100kg spoiled 5%
    boat Skua
    rope A2 40-90m drained 210kg
    """

  run = run_tool("--pay --regrowth 30 --from 2027-05-17 --to 2027-05-23", files: [
    ("season.tally", season_tally),
  ])
  expect section(run.stdout, "Weight to pay for")
    == ["Tern: 245.000 kg drained", "All boats: 245.000 kg drained"]
  expect_whole_report(run, "pay-for-period", exit_code: 1)
}

test "with no counted entry, there's no weight to pay for" with scenarios {
  input = """
    boat Tern
    date 2027-04-12
    rope A1 0-50m wet 400kg
    """

  run = run_tool("--pay --from 2027-04-19", input: input)
  expect not run.stdout.contains("Weight to pay for")
  expect_whole_report(run, "pay-for-nothing", exit_code: 0)
}

test "boats are paid in the tables' order and spelling, even for nothing" with scenarios {
  input = """
    boat Tern 10
    rope A1 0-50m drained 80kg spoiled 100% of drained
    boat St. Mary's
    rope A2 0-1m drained 0.101kg spoiled 50% of drained
    boat Tern 2
    rope A3 0-50m drained 90kg
    boat st marys
    rope A4 0-1m drained 0.101kg spoiled 50% of drained
    """

  run = run_tool("--pay", input: input)
  expect section(run.stdout, "Weight to pay for") == [
    "St. Mary's: 0.100 kg drained",
    "Tern 2: 90.000 kg drained",
    "Tern 10: 0.000 kg drained",
    "All boats: 90.100 kg drained",
  ]
  expect_whole_report(run, "pay-order", exit_code: 0)
}

test "a boat with both wet and drained pay gets both sums on one line, wet first" with scenarios {
  input = """
    boat Tern
    rope A1 0-50m drained 340kg
    rope A2 0-50m wet 400kg
    boat Skua
    rope B1 0-50m wet 500kg spoiled 10% of wet
    """

  run = run_tool("--pay", input: input)
  expect section(run.stdout, "Weight to pay for")[1]
    == "Tern: 400.000 kg wet and 340.000 kg drained"
  expect_whole_report(run, "pay-both-sums", exit_code: 0)
}

test "a wet weight to pay for is never added to a drained one" with scenarios {
  input = """
    boat Tern
    rope A1 0-50m drained 340kg
    rope A2 0-50m wet 1.2t
    boat Skua
    rope B1 0-50m wet 500kg drained 420kg spoiled 100% of wet
    rope B2 0-50m wet 100kg loss 20% of wet
    boat Puffin
    rope C1 0-50m wet 50kg
    boat Auk
    rope D1 0-50m drained 7kg
    """

  expect section(run_tool("--pay", input: input).stdout, "Weight to pay for") == [
    "Auk: 7.000 kg drained",
    "Puffin: 50.000 kg wet",
    "Skua: 0.000 kg wet and 80.000 kg drained",
    "Tern: 1,200.000 kg wet and 340.000 kg drained",
    "All boats: 1,250.000 kg wet and 427.000 kg drained",
  ]
}

test "weights to pay for fit whenever the tables do" with scenarios {
  input = "boat Tern\nrope A 0-1m wet 9000000000000t\nrope B 0-1m drained 9000000000000t"
  huge = "9,000,000,000,000,000.000 kg"
  expect run_tool("--pay", input: input).stdout
    .ends_with("All boats: {huge} wet and {huge} drained\n")
}
