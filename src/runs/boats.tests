// Which boat lines are refused, and what that does to the entries below them.
import server/scenarios
import ./helpers { expect_whole_report, places_in, run_tool, section }

test "an entry on a boat line is refused whatever the script of its digits" with scenarios {
  input = """
    boat Tern A2 ０-５０m wet ４００kg
    rope A1 0-50m drained 100kg
    boat Skua wet ٤٠٠
    boat Skua ４００ｋｇ
    boat Tern 2
    rope A3 0-50m drained 200kg
    boat Tern ２
    rope A4 0-50m drained 300kg
    """

  run = run_tool("--pay", input: input)
  expect places_in(run.stdout, "Refused") == ["stdin:1", "stdin:2", "stdin:3", "stdin:4"]
  expect section(run.stdout, "Weight to pay for")
    == ["Tern 2: 500.000 kg drained", "All boats: 500.000 kg drained"]
  expect_whole_report(run, "entry-in-boat-name", exit_code: 1)
}

test "a boat's name is refused for a number after the word date" with scenarios {
  input = """
    date 2027-04-12
    boat Blind Date
    rope A1 0-50m wet 400kg
    boat Skua Date 13/04/2027
    rope A2 0-50m wet 300kg
    boat Skua
    rope A3 0-50m wet 200kg
    """

  run = run_tool(input: input)
  expect section(run.stdout, "Refused") == [
    "stdin:4:16: a date needs a line of its own",
    "stdin:5:1: the boat is unknown, since line 4 may have been meant to change it",
  ]
  expect_whole_report(run, "date-in-boat-name", exit_code: 1)
}

test "two boats aren't paid as one for a comma or a point in the number after #" with scenarios {
  input = """
    boat Tern # 1,000
    rope A1 0-50m drained 100kg
    boat Tern # 1.5
    rope A2 0-50m drained 200kg
    boat SF # 12-34
    boat Skua # 06:30
    rope A3 0-50m drained 300kg
    boat Gull # 3 crew
    rope A4 0-50m drained 400kg
    """

  run = run_tool("--pay", input: input)
  expect places_in(run.stdout, "Refused") == ["stdin:1", "stdin:2", "stdin:3", "stdin:4", "stdin:5"]
  expect section(run.stdout, "Weight to pay for")
    == ["Gull: 400.000 kg drained", "Skua: 300.000 kg drained", "All boats: 700.000 kg drained"]
  expect_whole_report(run, "number-in-boat-comment", exit_code: 1)
}

test "a boat line is refused at its first fault" with scenarios {
  input = """
    boat Tern rope A1 0-50m wet 4kg
    boat Tern ｒｏｐｅ A1
    boat Tern loss 15%
    boat Tern 2T™
    boat Tern 400kg 2027-04-12
    boat Tern date 400kg
    boat ? # 2
    boat Tern # 2 # late
    boat Old Rope
    boat Tern ｄａｔｅ 13
    boat Skua ２０２７-０４-１３
    boat Tern # 1,000 # late
    """

  run = run_tool(input: input)

  // The last four lines name boats.
  expect places_in(run.stdout, "Refused") == List.filled_by(8, at => "stdin:{at + 1}")
  expect_whole_report(run, "boat-faults", exit_code: 1)
}
