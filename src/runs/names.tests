// Which spellings of a rope or a boat share a row, or overlap.
import server/scenarios
import ./helpers { expect_whole_report, places_in, run_tool, weights }

test "one span doesn't count twice as NW1 and N-W1" with scenarios {
  tern_tally = """
    boat Tern
    rope NW1 0-100m wet 900kg
    """

  skua_tally = """
    boat Skua
    rope N-W1 0-100m wet 900kg
    """

  run = run_tool(files: [("tern.tally", tern_tally), ("skua.tally", skua_tally)])
  expect places_in(run.stdout, "Overlapping") == ["tern.tally:2", "skua.tally:2"]
  expect_whole_report(run, "rope-punctuation-overlaps", exit_code: 1)
}

test "punctuation in a rope's name only counts between digits" with scenarios {
  tern_tally = """
    boat Tern
    rope NW1 0-50m wet 400kg
    rope n.w.01 50-100m wet 450kg
    rope 1-12 0-50m wet 300kg
    rope 11-2 0-50m wet 310kg
    """

  run = run_tool(files: [("tern.tally", tern_tally)])
  expect weights(run.stdout, "Wet weight by rope")
    == [("NW1", "850.000"), ("1-12", "300.000"), ("11-2", "310.000"), ("All ropes", "1,460.000")]
  expect_whole_report(run, "rope-punctuation-rows", exit_code: 0)
}

test "one span doesn't count twice if one character holds a number and its punctuation"
    with scenarios {
  input = """
    boat Tern
    rope A(1) 0-50m wet 400kg
    rope A⑴ 0-50m wet 400kg
    rope B2. 0-50m wet 400kg
    rope B⒉ 0-50m wet 400kg
    rope col·la1 0-50m wet 400kg
    rope coŀla1 0-50m wet 400kg
    rope A2 0-50m wet 300kg
    """

  run = run_tool("--pay", input: input)
  expect places_in(run.stdout, "Overlapping")
    == ["stdin:2", "stdin:3", "stdin:4", "stdin:5", "stdin:6", "stdin:7"]
  expect_whole_report(run, "rope-characters", exit_code: 1)
}

test "one boat doesn't get two rows as St. Mary's and St Marys" with scenarios {
  week_tally = """
    boat St. Mary's
    rope A1 0-50m wet 400kg
    boat St Marys
    rope A1 50-100m wet 450kg
    boat ST MARY’S
    rope A2 0-50m wet 380kg
    boat Ann A
    rope A3 0-50m wet 300kg
    boat Anna
    rope A4 0-50m wet 310kg
    """

  run = run_tool(files: [("week.tally", week_tally)])
  expect weights(run.stdout, "Wet weight by boat") == [
    ("Ann A", "300.000"),
    ("Anna", "310.000"),
    ("St. Mary's", "1,230.000"),
    ("All boats", "1,840.000"),
  ]
  expect_whole_report(run, "boat-apostrophes", exit_code: 0)
}
