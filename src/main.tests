// These tests run the real main on a simulated machine.
import server/scenarios { CommandResult, run_command, start_command }

const tern: Str = embed "../examples/tern.tally"
const sea_otter: Str = embed "../examples/sea-otter.tally"
const example_report: Str = embed "../examples/report.txt"

fn with_tool(scene: fn()) {
  files = [("tern.tally", tern.bytes), ("sea-otter.tally", sea_otter.bytes)]
  scenarios.run(main, autostart: false, files: files, scene)
}

test "the example tallies give the example report" with scenarios {
  with_tool(() => {
    expect run_command("tern.tally sea-otter.tally") == CommandResult {
      exit_code: 1,
      stdout: example_report,
      stderr: "longline: some entries were left out: 4 counted, 2 refused, 2 overlapping\n",
    }
  })
}

test "the user sets the tolerance" with scenarios {
  input = "boat Tern\nrope A1 0-50m wet 100kg drained 80kg loss 21% of wet\n"
  with_tool(() => {
    strict = run_command("", input: input)
    expect strict.exit_code == 1
    expect strict.stdout.contains("stdin:2:38: the loss is given as 21% of wet")

    lenient = run_command("--tolerance 1", input: input)
    expect (lenient.exit_code, lenient.stderr) == (0, "")
    expect lenient.stdout.starts_with("Entries: 1 counted, 0 refused, 0 overlapping\n")

    expect run_command("-t -1").exit_code == 2
  })
}

test "a file that's named twice doesn't count twice" with scenarios {
  with_tool(() => {
    expect run_command("tern.tally tern.tally").stdout
      .starts_with("Entries: 0 counted, 2 refused, 6 overlapping\n")
  })
}

test "an empty tally has nothing to total" with scenarios {
  with_tool(() => {
    expect run_command("", input: "") == CommandResult {
      stdout: """
        Entries: 0 counted, 0 refused, 0 overlapping
        Tolerance for losses, in percentage points: 0.5

        """,
    }
  })
}

test "there's no report if a file is missing or the totals don't fit" with scenarios {
  with_tool(() => {
    expect run_command("tern.tally x")
      == CommandResult { exit_code: 2, stderr: "longline: \"x\": no such file or folder\n" }

    huge = "0-1m wet 9000000000000t"
    expect run_command("", input: "boat Tern\nrope A {huge}\nrope B {huge}")
      == CommandResult { exit_code: 2, stderr: "longline: the figures are too large to add up\n" }
  })
}

test "a reader that goes away ends the tool with 141" with scenarios {
  with_tool(() => {
    process = start_command("tern.tally")
    process.close_output()
    expect process.wait_for_exit(1m) == 141
  })
}

// The rest of this file compares whole runs with a plain model, on tallies of several files that
// have damaged lines and names in several spellings. The model calls none of the program's code.

table Spelling | text: Str | means: Str {
  plain        | "A1"      | "a1"
  with_colon   | "a1:"     | "a1"
  with_dash    | "A-1,"    | "a1"
  padded       | "A01"     | "a1"
  other        | "A11"     | "a11"
  dotted       | "A1.1"    | "a1.1"
}

table BoatLine | text: Str                          | names: Str? {
  tern         | "boat Tern"                        | "tern"
  tern_again   | " BOAT tern: # late"               | "tern"
  skua         | "boat Skua"                        | "skua"
  skua_again   | "\u{feff}boat SKUA"                | "skua"
  misspelled   | "baot Skua"                        | none
  with_entry   | "boat Skua A2 0-50m wet 400kg"     | none
  after_entry  | "rope A2 0-50m wet 400kgboat Skua" | none
}

table Filler | text: Str                      | is_refused: Bool {
  blank      | " "                            | false
  comment    | "# boat Skua"                  | false
  vague      | "rope A1 0-9m wet 4kg loss 5%" | true
  cut_short  | "rope A1"                      | true
}

type Start = Int where 0 <= it <= 7
type Step = boat(BoatLine) | filler(Filler) | cut(Spelling, Start) | next_file
type Steps = List<Step> where it.size <= 30

data ModelCut { place: Text, boat: Text, rope: Text, start: Start, kg: Int }
data Model { files: List<Text>, refused: List<Text> = [], cuts: List<ModelCut> = [] }

// Each cut is 2 m long, and has a weight of its own that shows in any sum.
fn Model.new(steps: [Step]) -> Model {
  var model = Model { files: [""] }, boat: Text? = none, line = 0
  for index, step in steps {
    line += 1
    file = model.files.size - 1
    place = "f{file}:{line}"
    match step {
      :boat(written) => {
        model.files[file].add("{written.text}\n")
        boat = written.names
        if boat is none { model.refused.push(place) }
      }
      :filler(written) => {
        model.files[file].add("{written.text}\r\n")
        if written.is_refused { model.refused.push(place) }
      }
      :cut(rope, start) => {
        kg = 1 << index
        model.files[file].add("rope {rope.text} {start}-{start + 2}m wet {kg}kg\n")
        match boat {
          some(name) => model.cuts.push(ModelCut { place, boat: name, rope: rope.means, start, kg })
          none => model.refused.push(place)
        }
      }
      :next_file => {
        model.files.push("")
        boat = none
        line = 0
      }
    }
  }

  model
}

fn Model.is_counted(self, cut: ModelCut) -> Bool {
  @cuts.count(other => other.rope == cut.rope and (other.start - cut.start).abs() < 2) == 1
}

// The lines below a title, up to the next blank one.
fn section(report: Str, title: Str) -> List<Text> {
  (_, some(rest)) = report.cut_text("\n{title}") else return []
  rest.cut_text("\n\n").0.lines()[1..].map(line => "{line}")
}

fn places_in(report: Str, title: Str) -> List<Text> {
  section(report, title).map(line => line.split(':').list()[..2].join(":"))
}

// Each row's name, without what Spelling and BoatLine add to it, and its weight in kg.
fn weights_in(report: Str, title: Str) -> Map<Text, Text> {
  var weights = Map<Text, Text>()
  for row in section(report, title) {
    cells = row.words().list()
    name =
      cells[0].lower_ascii().replace(":", "").replace(",", "").replace("-", "").replace("0", "")
    if name == "rope" or name == "boat" { continue }
    expect not weights.has(name)
    weights[name] = cells[cells.size - 3].replace(",", "")
  }

  weights
}

fn model_weights(counted: [ModelCut], name_in: fn(ModelCut) -> Text) -> Map<Text, Text> {
  var sums = Map<Text, Int>()
  for cut in counted {
    sums.get_or_insert(name_in(cut), 0) += cut.kg
    sums.get_or_insert("all", 0) += cut.kg
  }

  Map.of_pairs(sums.map((name, kg) => (name, "{kg}.000")))
}

test "every line of several files is counted for its boat, or listed" (steps: Steps)
    with scenarios {
  model = Model(steps)
  counted = model.cuts.filter(cut => model.is_counted(cut))
  held_out = model.cuts.filter(cut => not model.is_counted(cut)).map(cut => cut.place)
  with_tool(() => {
    var arguments = ""
    for index, text in model.files {
      scenarios.write_file("f{index}", text)
      arguments.add(" f{index}")
    }

    run = run_command(arguments)
    expect run.exit_code == if model.refused.is_empty() and held_out.is_empty() { 0 } else { 1 }
    expect places_in(run.stdout, "Refused") == model.refused
    expect places_in(run.stdout, "Overlapping").sorted() == held_out.sorted()
    expect weights_in(run.stdout, "Wet weight by rope") == model_weights(counted, cut => cut.rope)
    expect weights_in(run.stdout, "Wet weight by boat") == model_weights(counted, cut => cut.boat)
  })
}
