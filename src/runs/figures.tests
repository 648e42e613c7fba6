// How an entry's weights, spans and percentages are read.
import server/scenarios
import ./helpers { expect_whole_report, run_tool, section, weights }

const may_mark_thousands = "the point may mark thousands; leave it out, or use at most two decimals"

test "a weight whose point may mark thousands is refused" with scenarios {
  tern_tally = """
    boat Tern
    rope A1 0-100m wet 1.200kg
    rope A2 0-100m wet 950kg
    """

  run = run_tool(files: [("tern.tally", tern_tally)])
  expect section(run.stdout, "Refused")
    == ["tern.tally:2:20: can't read \"1.200kg\": {may_mark_thousands}"]
  expect_whole_report(run, "thousands-in-weight", exit_code: 1)
}

test "a point that may mark thousands is refused in a span, and before a spaced unit"
    with scenarios {
  tern_tally = """
    boat Tern
    rope A1 0-1.200m wet 9t
    rope A2 1.100-1200m wet 800kg
    rope A3 0-900m wet 14t drained 12.500 kg
    """

  run = run_tool(files: [("tern.tally", tern_tally)])
  expect section(run.stdout, "Refused") == [
    "tern.tally:2:9: can't read \"0-1.200m\": {may_mark_thousands}",
    "tern.tally:3:9: can't read \"1.100-1200m\": {may_mark_thousands}",
    "tern.tally:4:32: can't read \"12.500\": {may_mark_thousands}",
  ]
  expect_whole_report(run, "thousands-in-span", exit_code: 1)
}

test "a point that can't mark thousands marks decimals" with scenarios {
  tern_tally = """
    boat Tern
    rope A1 0-100m wet 1.200t loss 15.125% of wet
    rope A1 100-100.125m wet 0.750kg
    rope A2 0-0.250m wet 1.25kg
    rope A2 12.5-50m wet 340.125kg
    rope A3 0-100m wet 1200.000kg
    """

  run = run_tool(files: [("tern.tally", tern_tally)])
  expect weights(run.stdout, "Wet weight by rope")
    == [("A1", "1,200.750"), ("A2", "341.375"), ("A3", "1,200.000"), ("All ropes", "2,742.125")]
  expect_whole_report(run, "decimals", exit_code: 0)
}

test "a wrong word after a percentage's of is refused at that word" with scenarios {
  input = """
    boat Tern
    rope A1 0-50m wet 400kg loss 15% of wet, spoiled 4% of drained
    rope A2 0-50m drained 340kg spoiled 4 % OF Drained.
    rope A3 0-50m wet 400kg loss 15% of dry
    rope A4 0-50m wet 400kg loss 15% of # wet
    rope A5 0-50m wet 400kg loss 15% wet
    """

  run = run_tool("--pay", input: input)
  expect section(run.stdout, "Refused") == [
    `stdin:2:37: expected "wet" or "drained", but found "wet,"`,
    `stdin:3:44: expected "wet" or "drained", but found "Drained."`,
    `stdin:4:37: expected "wet" or "drained", but found "dry"`,
    `stdin:5:30: 15% doesn't say which weight it's a share of; add "of wet" or "of drained"`,
    `stdin:6:30: 15% doesn't say which weight it's a share of; add "of wet" or "of drained"`,
  ]
  expect_whole_report(run, "word-after-of", exit_code: 1)
}

test "a loss is refused just beyond the tolerance, and the reason shows that it's beyond"
    with scenarios {
  input = """
    boat Tern
    rope A1 0-50m wet 100kg drained 80kg loss 21% of wet
    rope A2 0-50m wet 100kg drained 80kg loss 21.001% of wet
    rope A3 0-50m wet 100kg drained 80kg loss 25% of wet
    rope A4 0-50m wet 1219kg drained 963kg loss 20% of wet
    rope A5 0-50m wet 2381kg drained 1881kg loss 22% of wet
    """

  run = run_tool("--tolerance 1", input: input)
  refusals = section(run.stdout, "Refused")
  expect refusals[0]
    == "stdin:3:38: the loss is given as 21.001% of wet, but the weights make it 20%"
  expect refusals[3]
    == "stdin:6:41: the loss is given as 22% of wet, but the weights make it just under 21%"
  expect_whole_report(run, "tolerance", exit_code: 1)
}

test "no entry counts if its figures can't be right" with scenarios {
  input = """
    boat Tern
    rope A1 0-50m wet 0kg
    rope A2 0-50m wet 300kg drained 301kg
    rope A3 0-50m drained 80kg loss 100% of wet
    rope A4 0-50m wet 80kg spoiled 101% of wet
    rope A5 0-50m wet 80kg spoiled 5% of drained
    rope A6 0-50m wet 80kg wet 80kg
    rope A7 50-0m wet 80kg
    rope A8 0-50m wet 1,200kg
    rope A9 0-50m
    """

  run = run_tool("--pay", input: input)
  expect run.stdout.lines()[0] == "Entries: 0 counted, 9 refused, 0 overlapping"
  expect_whole_report(run, "impossible-figures", exit_code: 1)
}
