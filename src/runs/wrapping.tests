// Entries that may go on at a later line, as they do when an email wraps them.
import server/scenarios
import ./helpers { expect_whole_report, run_tool, section, weights }

test "an entry isn't paid for if it may go on at a later line" with scenarios {
  input = """
    boat Tern
    rope A1 0-50m drained 100kg
    rope A2 0-50m drained 340kg
    spoiled 40% of drained
    boat Skua
      rope B1 0-50m wet 400kg

    # after dripping
    Drained 340kg
    boat Gull
    rope B1 40-90m drained 200kg
    """

  run = run_tool("--pay", input: input)
  refusals = section(run.stdout, "Refused")
  expect refusals.has("stdin:3:1: this entry may go on at line 4; put it all on one line")
  expect refusals.has("stdin:6:3: this entry may go on at line 9; put it all on one line")
  expect_whole_report(run, "wrapped", exit_code: 1)
}

test "an entry keeps a reason of its own, and doesn't go on at any other line or file"
    with scenarios {
  tern_tally = """
    boat Tern
    rope A1 0-50m wet 400kg loss 15% of
    wet
    rope A2 0-50m wet 400kg
    loss 15% of wet
    boat Tern
    rope A3 0-50m drained 200kg
    tide was low
    boat Tern
    rope A4 0-50m drained 300kg
    """

  skua_tally = """
    spoiled 10% of drained
    """

  run = run_tool("--pay", files: [("tern.tally", tern_tally), ("skua.tally", skua_tally)])
  expect not run.stdout.contains("may go on")
  expect weights(run.stdout, "Drained weight by rope")
    == [("A3", "200.000"), ("A4", "300.000"), ("All ropes", "500.000")]
  expect_whole_report(run, "not-wrapped", exit_code: 1)
}
