// Which entries are held out for overlapping, and how they're listed.
import server/scenarios
import ./helpers { expect_whole_report, places_in, run_tool }

test "overlaps are listed along the rope, and a refused entry holds out no other" with scenarios {
  input = """
    boat Tern
    rope A1 70-80m wet 70kg
    rope A1 10-20m wet 60kg
    boat Skua
    rope A1 0-100m wet 900kg
    rope A1 100-150m drained 0.003kg loss 50% of drained
    rope A1 120-160m wet 50kg loss 5%
    """

  run = run_tool("--pay", input: input)
  expect places_in(run.stdout, "Overlapping") == ["stdin:5", "stdin:3", "stdin:2"]
  expect places_in(run.stdout, "Refused") == ["stdin:7"]
  expect run.stdout.ends_with("All boats: 0.003 kg drained\n")
  expect_whole_report(run, "overlaps", exit_code: 1)
}
