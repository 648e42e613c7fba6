// These tests run the real main on a simulated machine.
import server/scenarios { CommandResult, run_command, start_command }
import ./runs/helpers { section }

const tern: Str = embed "../examples/tern.tally"
const sea_otter: Str = embed "../examples/sea-otter.tally"
const example_report: Str = embed "../examples/report.txt"

pub fn with_tool(scene: fn()) {
  files = [("tern.tally", tern.bytes), ("sea-otter.tally", sea_otter.bytes)]
  scenarios.run(main, autostart: false, files: files, scene)
}

test "the example tallies give the example report" with scenarios {
  with_tool(() => {
    expect run_command("tern.tally sea-otter.tally") == CommandResult {
      exit_code: 1,
      stdout: example_report,
      stderr: "longline: some entries were left out: 4 counted, 2 refused, 2 overlapping\n",
    }
  })
}

test "the user sets the tolerance" with scenarios {
  input = "boat Tern\nrope A1 0-50m wet 100kg drained 80kg loss 21% of wet\n"
  with_tool(() => {
    strict = run_command("", input: input)
    expect strict.exit_code == 1
    expect strict.stdout.contains("stdin:2:38: the loss is given as 21% of wet")

    lenient = run_command("--tolerance 1", input: input)
    expect (lenient.exit_code, lenient.stderr) == (0, "")
    expect lenient.stdout.starts_with("Entries: 1 counted, 0 refused, 0 overlapping\n")

    expect run_command("--tolerance 1.000", input: input) == lenient
    expect run_command("-t -1").exit_code == 2
  })
}

test "a bad value for an option gives no report, and names the option" with scenarios {
  (arguments, option) = each(
    ("--regrowth 0", "--regrowth"),
    ("--regrowth -1", "--regrowth"),
    ("--regrowth 1.5", "--regrowth"),
    ("--regrowth", "--regrowth"),
    ("--from 12/04/2027", "--from"),
    ("--from 1999-12-31", "--from"),
    ("--to 2027-02-29", "--to"),
    ("--to 2100-01-01", "--to"),
    ("--from 2027-04-19 --to 2027-04-12", "--from"),
  )

  with_tool(() => {
    run = run_command(arguments, input: "boat Tern\ndate 2027-04-15\nrope A1 0-50m wet 400kg\n")
    expect (run.exit_code, run.stdout) == (2, "")
    expect run.stderr.contains(option)
  })
}

test "a file that's named twice doesn't count twice" with scenarios {
  with_tool(() => {
    expect run_command("tern.tally tern.tally").stdout
      .starts_with("Entries: 0 counted, 2 refused, 6 overlapping\n")
  })
}

test "an empty tally has nothing to total" with scenarios {
  with_tool(() => {
    expect run_command("", input: "") == CommandResult {
      stdout: """
        Entries: 0 counted, 0 refused, 0 overlapping
        Tolerance for losses, in percentage points: 0.5

        """,
    }
  })
}

test "there's no report if a file is missing or the totals don't fit" with scenarios {
  with_tool(() => {
    expect run_command("tern.tally x")
      == CommandResult { exit_code: 2, stderr: "longline: \"x\": no such file or folder\n" }

    huge = "0-1m wet 9000000000000t"
    expect run_command("", input: "boat Tern\nrope A {huge}\nrope B {huge}")
      == CommandResult { exit_code: 2, stderr: "longline: the figures are too large to add up\n" }
  })
}

test "a reader that goes away ends the tool with 141" with scenarios {
  with_tool(() => {
    process = start_command("tern.tally")
    process.close_output()
    expect process.wait_for_exit(1m) == 141
  })
}

// Each tally is a file's name and its text.
fn expect_report(tallies: [(Str, Str)], exit_code: Int, report: Str, options: Str = "") {
  with_tool(() => {
    for (name, text) in tallies { scenarios.write_file(name, "{text}\n") }
    run = run_command("{options} {tallies.map(((name, _)) => "{name}").join(" ")}")
    expect run.stdout == report
    expect run.exit_code == exit_code
  })
}

fn expect_piped_report(input: Str, exit_code: Int, report: Str, options: Str = "") {
  with_tool(() => {
    run = run_command(options, input: "{input}\n")
    expect run.stdout == report
    expect run.exit_code == exit_code
  })
}

test "--pay ends the report with each boat's weight, less spoilage" with scenarios {
  tern_tally = """
    boat Tern
    rope A1 0-50m wet 400kg drained 340kg loss 15% of wet spoiled 4% of drained
    rope A1 50-100m wet 1.2t loss 15% of wet
    """

  skua_tally = """
    boat Skua
    rope B1 0-100m drained 700kg spoiled 10% of drained
    """

  report = """
    Entries: 3 counted, 0 refused, 0 overlapping
    Tolerance for losses, in percentage points: 0.5

    Wet weight by rope
    Rope       Entries  Length m     Wet kg  Worked out kg  Spoiled kg
    A1          2 of 2   100.000  1,600.000          0.000       0.000
    B1          0 of 1         -          -              -           -
    All ropes   2 of 3   100.000  1,600.000          0.000       0.000

    Drained weight by rope
    Rope       Entries  Length m  Drained kg  Worked out kg  Spoiled kg
    A1          2 of 2   100.000   1,360.000      1,020.000      13.600
    B1          1 of 1   100.000     700.000          0.000      70.000
    All ropes   3 of 3   200.000   2,060.000      1,020.000      83.600

    Wet weight by boat
    Boat       Entries  Length m     Wet kg  Worked out kg  Spoiled kg
    Skua        0 of 1         -          -              -           -
    Tern        2 of 2   100.000  1,600.000          0.000       0.000
    All boats   2 of 3   100.000  1,600.000          0.000       0.000

    Drained weight by boat
    Boat       Entries  Length m  Drained kg  Worked out kg  Spoiled kg
    Skua        1 of 1   100.000     700.000          0.000      70.000
    Tern        2 of 2   100.000   1,360.000      1,020.000      13.600
    All boats   3 of 3   200.000   2,060.000      1,020.000      83.600

    Weight to pay for
    Skua: 630.000 kg drained
    Tern: 1,346.400 kg drained
    All boats: 1,976.400 kg drained

    """

  expect_report([("tern.tally", tern_tally), ("skua.tally", skua_tally)], 0, report, "--pay")
}

test "spoilage of the wet weight is paid wet, even if it's 0%" with scenarios {
  input = """
    boat Tern
    rope A1 0-50m wet 400kg
    rope A2 0-50m wet 500kg drained 420kg spoiled 10% of wet
    rope A3 0-50m drained 170kg loss 15% of wet spoiled 0% of wet
    """

  report = """
    Entries: 3 counted, 0 refused, 0 overlapping
    Tolerance for losses, in percentage points: 0.5

    Wet weight by rope
    Rope       Entries  Length m     Wet kg  Worked out kg  Spoiled kg
    A1          1 of 1    50.000    400.000          0.000       0.000
    A2          1 of 1    50.000    500.000          0.000      50.000
    A3          1 of 1    50.000    200.000        200.000       0.000
    All ropes   3 of 3   150.000  1,100.000        200.000      50.000

    Drained weight by rope
    Rope       Entries  Length m  Drained kg  Worked out kg  Spoiled kg
    A1          0 of 1         -           -              -           -
    A2          1 of 1    50.000     420.000          0.000       0.000
    A3          1 of 1    50.000     170.000          0.000       0.000
    All ropes   2 of 3   100.000     590.000          0.000       0.000

    Wet weight by boat
    Boat       Entries  Length m     Wet kg  Worked out kg  Spoiled kg
    Tern        3 of 3   150.000  1,100.000        200.000      50.000
    All boats   3 of 3   150.000  1,100.000        200.000      50.000

    Drained weight by boat
    Boat       Entries  Length m  Drained kg  Worked out kg  Spoiled kg
    Tern        2 of 3   100.000     590.000          0.000       0.000
    All boats   2 of 3   100.000     590.000          0.000       0.000

    Weight to pay for
    Tern: 1,050.000 kg wet
    All boats: 1,050.000 kg wet

    """

  expect_piped_report(input, 0, report, "--pay")
}

test "only the period's counted entries are paid for" with scenarios {
  season_tally = """
    boat Tern
    date 2027-04-12
    rope A1 0-50m drained 300kg
    date 2027-05-17
    rope A1 0-50m drained 250kg spoiled 2% of drained
    rope A2 0-50m drained 200kg
    rope A3 0-50m drained 100kg spoiled 5%
    boat Skua
    rope A2 40-90m drained 210kg
    """

  report = """
    Entries: 1 counted, 1 refused, 2 overlapping, 1 outside the period
    Tolerance for losses, in percentage points: 0.5
    Regrowth, in days: 30
    Period: from 2027-05-17 to 2027-05-23

    Refused, and not in the totals
    season.tally:7:37: 5% doesn't say which weight it's a share of; add "of wet" or "of drained"

    Overlapping, and not in the totals
    season.tally:6:1: rope A2 0-50m (Tern, 2027-05-17) overlaps 40-90m (Skua, 2027-05-17) at season.tally:9:1
    season.tally:9:1: rope A2 40-90m (Skua, 2027-05-17) overlaps 0-50m (Tern, 2027-05-17) at season.tally:6:1

    Wet weight by rope
    Rope       Entries  Length m  Wet kg  Worked out kg  Spoiled kg
    A1          0 of 1         -       -              -           -
    All ropes   0 of 1         -       -              -           -

    Drained weight by rope
    Rope       Entries  Length m  Drained kg  Worked out kg  Spoiled kg
    A1          1 of 1    50.000     250.000          0.000       5.000
    All ropes   1 of 1    50.000     250.000          0.000       5.000

    Wet weight by boat
    Boat       Entries  Length m  Wet kg  Worked out kg  Spoiled kg
    Tern        0 of 1         -       -              -           -
    All boats   0 of 1         -       -              -           -

    Drained weight by boat
    Boat       Entries  Length m  Drained kg  Worked out kg  Spoiled kg
    Tern        1 of 1    50.000     250.000          0.000       5.000
    All boats   1 of 1    50.000     250.000          0.000       5.000

    Wet weight by date
    Date        Entries  Length m  Wet kg  Worked out kg  Spoiled kg
    2027-05-17   0 of 1         -       -              -           -
    All dates    0 of 1         -       -              -           -

    Drained weight by date
    Date        Entries  Length m  Drained kg  Worked out kg  Spoiled kg
    2027-05-17   1 of 1    50.000     250.000          0.000       5.000
    All dates    1 of 1    50.000     250.000          0.000       5.000

    Weight to pay for
    Tern: 245.000 kg drained
    All boats: 245.000 kg drained

    """

  expect_report(
    [("season.tally", season_tally)],
    1,
    report,
    "--pay --regrowth 30 --from 2027-05-17 --to 2027-05-23",
  )
}

test "boats are paid in the tables' order and spelling, even for nothing" with scenarios {
  input = """
    boat Tern 10
    rope A1 0-50m drained 80kg spoiled 100% of drained
    boat St. Mary's
    rope A2 0-1m drained 0.101kg spoiled 50% of drained
    boat Tern 2
    rope A3 0-50m drained 90kg
    boat st marys
    rope A4 0-1m drained 0.101kg spoiled 50% of drained
    """

  report = """
    Entries: 4 counted, 0 refused, 0 overlapping
    Tolerance for losses, in percentage points: 0.5

    Wet weight by rope
    Rope       Entries  Length m  Wet kg  Worked out kg  Spoiled kg
    A1          0 of 1         -       -              -           -
    A2          0 of 1         -       -              -           -
    A3          0 of 1         -       -              -           -
    A4          0 of 1         -       -              -           -
    All ropes   0 of 4         -       -              -           -

    Drained weight by rope
    Rope       Entries  Length m  Drained kg  Worked out kg  Spoiled kg
    A1          1 of 1    50.000      80.000          0.000      80.000
    A2          1 of 1     1.000       0.101          0.000       0.051
    A3          1 of 1    50.000      90.000          0.000       0.000
    A4          1 of 1     1.000       0.101          0.000       0.051
    All ropes   4 of 4   102.000     170.202          0.000      80.102

    Wet weight by boat
    Boat        Entries  Length m  Wet kg  Worked out kg  Spoiled kg
    St. Mary's   0 of 2         -       -              -           -
    Tern 2       0 of 1         -       -              -           -
    Tern 10      0 of 1         -       -              -           -
    All boats    0 of 4         -       -              -           -

    Drained weight by boat
    Boat        Entries  Length m  Drained kg  Worked out kg  Spoiled kg
    St. Mary's   2 of 2     2.000       0.202          0.000       0.102
    Tern 2       1 of 1    50.000      90.000          0.000       0.000
    Tern 10      1 of 1    50.000      80.000          0.000      80.000
    All boats    4 of 4   102.000     170.202          0.000      80.102

    Weight to pay for
    St. Mary's: 0.100 kg drained
    Tern 2: 90.000 kg drained
    Tern 10: 0.000 kg drained
    All boats: 90.100 kg drained

    """

  expect_piped_report(input, 0, report, "--pay")
}

test "with no counted entry, there's no weight to pay for" with scenarios {
  input = """
    boat Tern
    date 2027-04-12
    rope A1 0-50m wet 400kg
    """

  report = """
    Entries: 0 counted, 0 refused, 0 overlapping, 1 outside the period
    Tolerance for losses, in percentage points: 0.5
    Period: from 2027-04-19

    """

  expect_piped_report(input, 0, report, "--pay --from 2027-04-19")
}

test "a wet weight to pay for is never added to a drained one" with scenarios {
  input = """
    boat Tern
    rope A1 0-50m drained 340kg
    rope A2 0-50m wet 1.2t
    boat Skua
    rope B1 0-50m wet 500kg drained 420kg spoiled 100% of wet
    rope B2 0-50m wet 100kg loss 20% of wet
    boat Puffin
    rope C1 0-50m wet 50kg
    boat Auk
    rope D1 0-50m drained 7kg
    """

  with_tool(() => {
    expect section(run_command("--pay", input: input).stdout, "Weight to pay for") == [
      "Auk: 7.000 kg drained",
      "Puffin: 50.000 kg wet",
      "Skua: 0.000 kg wet and 80.000 kg drained",
      "Tern: 1,200.000 kg wet and 340.000 kg drained",
      "All boats: 1,250.000 kg wet and 427.000 kg drained",
    ]
  })
}

test "weights to pay for fit whenever the tables do" with scenarios {
  input = "boat Tern\nrope A 0-1m wet 9000000000000t\nrope B 0-1m drained 9000000000000t"
  huge = "9,000,000,000,000,000.000 kg"
  with_tool(() => {
    expect run_command("--pay", input: input).stdout
      .ends_with("All boats: {huge} wet and {huge} drained\n")
  })
}

test "a boat with both wet and drained pay gets both sums on one line, wet first" with scenarios {
  input = """
    boat Tern
    rope A1 0-50m drained 340kg
    rope A2 0-50m wet 400kg
    boat Skua
    rope B1 0-50m wet 500kg spoiled 10% of wet
    """

  report = """
    Entries: 3 counted, 0 refused, 0 overlapping
    Tolerance for losses, in percentage points: 0.5

    Wet weight by rope
    Rope       Entries  Length m   Wet kg  Worked out kg  Spoiled kg
    A1          0 of 1         -        -              -           -
    A2          1 of 1    50.000  400.000          0.000       0.000
    B1          1 of 1    50.000  500.000          0.000      50.000
    All ropes   2 of 3   100.000  900.000          0.000      50.000

    Drained weight by rope
    Rope       Entries  Length m  Drained kg  Worked out kg  Spoiled kg
    A1          1 of 1    50.000     340.000          0.000       0.000
    A2          0 of 1         -           -              -           -
    B1          0 of 1         -           -              -           -
    All ropes   1 of 3    50.000     340.000          0.000       0.000

    Wet weight by boat
    Boat       Entries  Length m   Wet kg  Worked out kg  Spoiled kg
    Skua        1 of 1    50.000  500.000          0.000      50.000
    Tern        1 of 2    50.000  400.000          0.000       0.000
    All boats   2 of 3   100.000  900.000          0.000      50.000

    Drained weight by boat
    Boat       Entries  Length m  Drained kg  Worked out kg  Spoiled kg
    Skua        0 of 1         -           -              -           -
    Tern        1 of 2    50.000     340.000          0.000       0.000
    All boats   1 of 3    50.000     340.000          0.000       0.000

    Weight to pay for
    Skua: 450.000 kg wet
    Tern: 400.000 kg wet and 340.000 kg drained
    All boats: 850.000 kg wet and 340.000 kg drained

    """

  expect_piped_report(input, 0, report, "--pay")
}
