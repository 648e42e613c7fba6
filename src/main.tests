// These tests run the real main on a simulated machine, to try its options, files and exit codes.
// Those in runs/ do the same for the rules about tallies.
import server/scenarios { CommandResult, run_command, start_command }
import ./runs/helpers { expect_whole_report, places_in, section }

const readme: Str = embed "../README.md"
const tern: Str = embed "../examples/tern.tally"
const sea_otter: Str = embed "../examples/sea-otter.tally"
const example_report: Str = embed "../examples/report.txt"
const season = embed "../examples/season/"

pub fn with_tool(scene: fn()) {
  files = [("examples/tern.tally", tern.bytes), ("examples/sea-otter.tally", sea_otter.bytes)]
  scenarios.run(main, autostart: false, files: files, scene)
}

// Whether README.md has these lines as an indented block of their own.
fn readme_shows(lines: Str) -> Bool {
  readme.contains("\n\n    {lines.trim().replace("\n", "\n    ")}\n\n")
}

test "the week's pay in README.md runs as it's shown" with scenarios {
  options = "--pay --regrowth 30 --from 2027-04-12 --to 2027-04-18"
  expect readme_shows("tmp/main {options} examples/season/*.tally")
  with_tool(() => {
    for (name, tally) in season { scenarios.write_file(name, tally) }
    run = run_command("{options} {season.map(((name, _)) => "{name}").join(" ")}")
    expect (run.exit_code, run.stderr) == (0, "")

    sections = run.stdout.split_text("\n\n").list()
    expect readme_shows(sections[0])
    expect readme_shows(sections[sections.size - 1])
  })
}

test "the example tallies give the example report" with scenarios {
  with_tool(() => {
    expect run_command("examples/tern.tally examples/sea-otter.tally") == CommandResult {
      exit_code: 1,
      stdout: example_report,
      stderr: "longline: some entries were left out: 4 counted, 2 refused, 2 overlapping\n",
    }
  })
}

test "the user sets the tolerance" with scenarios {
  input = "boat Tern\nrope A1 0-50m wet 100kg drained 80kg loss 21% of wet\n"
  with_tool(() => {
    strict = run_command("", input: input)
    expect strict.exit_code == 1
    expect strict.stdout.contains("stdin:2:38: the loss is given as 21% of wet")

    lenient = run_command("--tolerance 1", input: input)
    expect (lenient.exit_code, lenient.stderr) == (0, "")
    expect lenient.stdout.starts_with("Entries: 1 counted, 0 refused, 0 overlapping\n")

    expect run_command("--tolerance 1.000", input: input) == lenient
    expect run_command("-t -1").exit_code == 2
  })
}

test "a bad value for an option gives no report, and names the option" with scenarios {
  (arguments, option) = each(
    ("--regrowth 0", "--regrowth"),
    ("--regrowth -1", "--regrowth"),
    ("--regrowth 1.5", "--regrowth"),
    ("--regrowth", "--regrowth"),
    ("--from 12/04/2027", "--from"),
    ("--from 1999-12-31", "--from"),
    ("--to 2027-02-29", "--to"),
    ("--to 2100-01-01", "--to"),
    ("--from 2027-04-19 --to 2027-04-12", "--from"),
  )

  with_tool(() => {
    run = run_command(arguments, input: "boat Tern\ndate 2027-04-15\nrope A1 0-50m wet 400kg\n")
    expect (run.exit_code, run.stdout) == (2, "")
    expect run.stderr.contains(option)
  })
}

test "a file that's named twice doesn't count twice" with scenarios {
  with_tool(() => {
    expect run_command("examples/tern.tally examples/tern.tally").stdout
      .starts_with("Entries: 0 counted, 2 refused, 6 overlapping\n")
  })
}

test "a file may mix its line ends or lack the last, and has no boat from the file before"
    with scenarios {
  with_tool(() => {
    scenarios.write_file(
      "tern.tally",
      "\u{feff}boat Tern\r\nrope A1 0-50m wet 400kg # torn\u{2028}"
        + "rope A2 0-50m wet 300kg\rrope A\u{200b}3 0-50m wet 200kg\n",
    )

    scenarios.write_file("skua.tally", "rope B1 0-50m wet 100kg")
    run = run_command("--pay tern.tally skua.tally")
    expect places_in(run.stdout, "Refused") == ["tern.tally:4", "skua.tally:1"]
    expect_whole_report(run, "line-ends", exit_code: 1)
  })
}

test "an empty tally has nothing to total" with scenarios {
  with_tool(() => {
    expect run_command("", input: "") == CommandResult {
      stdout: """
        Entries: 0 counted, 0 refused, 0 overlapping
        Tolerance for losses, in percentage points: 0.5

        """,
    }
  })
}

test "there's no report if a file is missing or the totals don't fit" with scenarios {
  with_tool(() => {
    expect run_command("examples/tern.tally x")
      == CommandResult { exit_code: 2, stderr: "longline: \"x\": no such file or folder\n" }

    huge = "0-1m wet 9000000000000t"
    expect run_command("", input: "boat Tern\nrope A {huge}\nrope B {huge}")
      == CommandResult { exit_code: 2, stderr: "longline: the figures are too large to add up\n" }
  })
}

test "a run with no report prints none of its pay or its refusals" with scenarios {
  with_tool(() => {
    scenarios.write_file("tern.tally", "boat Tern\nrope A1 0-50m wet 400kg\n")
    expect run_command("--pay tern.tally skua.tally") == CommandResult {
      exit_code: 2,
      stderr: "longline: \"skua.tally\": no such file or folder\n",
    }

    huge = "0-1m wet 9000000000000t"
    expect run_command("--pay", input: "boat Tern\nrope A1 {huge}\nrope A2 {huge}\nrope A3\n")
      == CommandResult { exit_code: 2, stderr: "longline: the figures are too large to add up\n" }
  })
}

test "pay has the limits that README.md gives" with scenarios {
  tally = "boat All boats\nrope A1 0-50m wet 01.200kg\nboat Tern\nrope A2 0-50m wet 120.000kg\n"
  with_tool(() => {
    scenarios.write_file("named.tally", tally)
    run = run_command("--pay named.tally", input: "boat Skua\nrope B1 0-50m wet 400kg\n")
    expect run.exit_code == 0
    expect section(run.stdout, "Weight to pay for")
      == ["All boats: 1.200 kg wet", "Tern: 120.000 kg wet", "All boats: 121.200 kg wet"]
  })
}

test "a reader that goes away ends the tool with 141" with scenarios {
  with_tool(() => {
    process = start_command("examples/tern.tally")
    process.close_output()
    expect process.wait_for_exit(1m) == 141
  })
}
