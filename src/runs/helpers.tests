// The tests in this folder run the real main on a simulated machine, with a file for each subject.
// A test shows the lines of the report that its rule is about, and reports/ has the whole of it.
import server/scenarios { CommandResult, run_command }
import ../main { with_tool }

// Names each of `files` on the command line, and pipes in `input`. Each text gets a last line end.
pub fn run_tool(options: Str = "", files: [(Str, Str)] = [], input: Str = "") -> CommandResult {
  var run = CommandResult {}
  with_tool(() => {
    for (name, text) in files { scenarios.write_file(name, "{text}\n") }
    names = files.map(((name, _)) => "{name}").join(" ")
    run = run_command("{options} {names}", input: "{input}\n")
  })

  run
}

const reports = embed "reports/"

pub fn expect_whole_report(run: CommandResult, name: Str, exit_code: Int) {
  report = reports.first_where(((file, _)) => file == "{name}.txt") else panic("no such report")
  expect run.stdout == report.1.utf8_lossy()
  expect run.exit_code == exit_code
}

// The lines below a title, up to the next blank one.
pub fn section(report: Str, title: Str) -> List<Text> {
  (_, some(rest)) = report.cut_text("\n{title}") else return []
  rest.cut_text("\n\n").0.lines()[1..].map(line => "{line}")
}

// The file and the line of each entry in a list.
pub fn places_in(report: Str, title: Str) -> List<Text> {
  section(report, title).map(line => line.split(':').list()[..2].join(":"))
}

// The name and the weight in each row of a table, such as ("A1", "1,200.000").
pub fn weights(report: Str, title: Str) -> List<(Text, Text)> {
  lines = section(report, title)
  if lines.is_empty() { return [] }
  lines[1..].map(row => {
    cells = row.split_text("  ").filter(cell => not cell.is_empty())
    [name, _entries, _length, weight, _worked_out, _spoiled] = cells else panic("not a row")
    ("{name}", "{weight.trim()}")
  })
}
