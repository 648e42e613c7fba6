// Compares whole runs with a plain model, on tallies of several files that have dates, damaged
// lines and names in several spellings. The model calls none of the program's code.
import server/scenarios { CommandResult, run_command }
import ../main { with_tool }
import ./helpers { places_in, section, weights }

table Spelling | text: Str | means: Str {
  plain        | "A1"      | "a1"
  with_colon   | "a1:"     | "a1"
  with_dash    | "A-1,"    | "a1"
  padded       | "A01"     | "a1"
  bracketed    | "A⑴"      | "a1"
  other        | "A11"     | "a11"
  dotted       | "A1.1"    | "a1.1"
  two_letters  | "NW1"     | "nw1"
  parted       | "N-W1"    | "nw1"
  all_parted   | "n:w-01"  | "nw1"
}

table BoatLine | text: Str                          | spelling: Str? | names: Str? {
  tern         | "boat Tern"                        | "Tern"         | "tern"
  tern_again   | " BOAT tern: # late"               | "tern:"        | "tern"
  skua         | "boat Skua"                        | "Skua"         | "skua"
  skua_again   | "\u{feff}boat SKUA"                | "SKUA"         | "skua"
  anns         | "boat Anns"                        | "Anns"         | "anns"
  anns_again   | "boat Ann's"                       | "Ann's"        | "anns"
  misspelled   | "baot Skua"                        | none           | none
  with_entry   | "boat Skua A2 0-50m wet 400kg"     | none           | none
  after_entry  | "rope A2 0-50m wet 400kgboat Skua" | none           | none
  with_date    | "boat Skua 2027-04-02"             | none           | none
  other_date   | "boat Skua Date 2/4/2027"          | none           | none
  bad_date     | "date 2027-04-31"                  | none           | none
  remark       | "wetter than usual"                | none           | none
}

table Filler | text: Str                      | is_refused: Bool {
  blank      | " "                            | false
  comment    | "# boat Skua"                  | false
  vague      | "rope A1 0-9m wet 4kg loss 5%" | true
  cut_short  | "rope A1"                      | true
  thousands  | "rope A1 0-9m wet 1.200kg"     | true
  far_end    | "rope A1 0-1.200m wet 4kg"     | true
  with_date  | "rope A1 date 2027-04-02"      | true
}

table Wrapped | text: Str {
  wet         | "wet 400kg"
  drained     | " Drained"
  loss        | "LOSS 5% of wet"
  spoiled     | "spoiled 40% of wet # torn"
}

type Start = Int where 0 <= it <= 7
type AprilDay = Int where 1 <= it <= 4

type Step =
  | boat(BoatLine)
  | date(AprilDay)
  | filler(Filler)
  | cut(Spelling, Start)
  | wrapped(Wrapped)
  | next_file

type Steps = List<Step> where it.size <= 30

data ModelCut { place: Text, boat: Text, day: AprilDay?, rope: Text, start: Start, kg: Int }

data Asked {
  regrowth: AprilDay? = none,
  first: AprilDay? = none,
  last: AprilDay? = none,
  pay: Bool = false,
}

// `places` has every line's, in order.
data Model {
  files: List<Text>,
  places: List<Text> = [],
  refused: List<Text> = [],
  cuts: List<ModelCut> = [],
}

fn in_april(day: AprilDay) -> Text { "2027-04-0{day}" }

fn starts_with_wrapped(steps: [Step]) -> Bool {
  steps.first_where(step => step is not :filler(:blank | :comment)) is some(:wrapped(_))
}

// Each cut is 2 m long, and has a weight of its own that shows in any sum.
fn Model.new(steps: [Step]) -> Model {
  var model = Model { files: [""] }, boat: Text? = none, day: AprilDay? = none, line = 0
  for index, step in steps {
    line += 1
    file = model.files.size - 1
    place = "f{file}:{line}"
    model.places.push(place)
    match step {
      :boat(written) => {
        model.files[file].add("{written.text}\n")
        boat = written.names
        if boat is none {
          model.refused.push(place)
          day = none
        }
      }
      :date(written) => {
        model.files[file].add("date {in_april(written)}\n")
        day = written
      }
      :filler(written) => {
        model.files[file].add("{written.text}\r\n")
        if written.is_refused { model.refused.push(place) }
        if written is :with_date { day = none }
      }
      :cut(rope, start) => {
        kg = 1 << index
        model.files[file].add("rope {rope.text} {start}-{start + 2}m wet {kg}kg\n")
        match boat {
          some(name) if not starts_with_wrapped(steps[index + 1..]) => {
            model.cuts.push(ModelCut { place, boat: name, day, rope: rope.means, start, kg })
          }
          else => model.refused.push(place)
        }
      }
      :wrapped(written) => {
        model.files[file].add("{written.text}\n")
        model.refused.push(place)
        boat = none
        day = none
      }
      :next_file => {
        model.files.push("")
        boat = none
        day = none
        line = 0
      }
    }
  }

  model
}

fn Model.is_alone(self, cut: ModelCut, regrowth: AprilDay?) -> Bool {
  on_stretch = @cuts.filter(other => other.rope == cut.rope and (other.start - cut.start).abs() < 2)
  days = regrowth else return on_stretch.size == 1
  day = cut.day else return on_stretch.size == 1
  on_stretch.count(
    other => other.day is none or (other.day is some(then) and (then - day).abs() < days)
  ) == 1
}

// The model's name for a rope or a boat, in any of its spellings. Any other label is left as it is.
fn meaning_of(label: Str) -> Text {
  if Spelling.all.first_where(rope => rope.text == label) is some(rope) { return rope.means }
  BoatLine.all.first_where(line => line.spelling == label)?.names else label
}

// Nothing may have two rows, however they're spelled.
fn by_meaning(rows: [(Text, Text)]) -> Map<Text, Text> {
  found = Map.of(rows, ((label, weight)) => (meaning_of(label), weight))
  expect found.size == rows.size
  found
}

fn weights_in(report: Str, title: Str) -> Map<Text, Text> { by_meaning(weights(report, title)) }

// The weights to pay for are all wet here.
fn pay_in(report: Str) -> Map<Text, Text> {
  lines = section(report, "Weight to pay for").map(line => {
    (boat, some(sum)) = line.cut_last(':') else panic("not a pay line")
    [kg, "kg", "wet"] = sum.words().list() else panic("not a wet weight")
    ("{boat}", "{kg}")
  })

  by_meaning(lines)
}

fn model_weights(
  counted: [ModelCut],
  last_row: Str,
  name_in: fn(ModelCut) -> Text,
) -> Map<Text, Text> {
  var sums = Map<Text, Int>()
  for cut in counted {
    sums.get_or_insert(name_in(cut), 0) += cut.kg
    sums.get_or_insert(last_row, 0) += cut.kg
  }

  Map.of_pairs(sums.map((name, kg) => (name, "{kg.with_commas()}.000")))
}

// Writes the model's files, and runs the tool on them.
fn Model.run(self, asked: Asked) -> CommandResult {
  var arguments = ""
  if asked.regrowth is some(days) { arguments.add(" --regrowth {days}") }
  if asked.first is some(day) { arguments.add(" --from {in_april(day)}") }
  if asked.last is some(day) { arguments.add(" --to {in_april(day)}") }
  if asked.pay { arguments.add(" --pay") }
  for index, text in @files {
    scenarios.write_file("f{index}", text)
    arguments.add(" f{index}")
  }

  run_command(arguments)
}

fn Model.expect_run(self, asked: Asked) {
  run = @run(asked)
  if (asked.first else 1) > (asked.last else 4) {
    expect (run.exit_code, run.stdout) == (2, "")
    return
  }

  has_period = asked.first is not none or asked.last is not none
  var counted = List<ModelCut>(), held_out = List<Text>(), refused = copy @refused, outside = 0
  for cut in @cuts {
    if not @is_alone(cut, asked.regrowth) {
      held_out.push(cut.place)
    } else if cut.day is some(day) and not ((asked.first else 1) <= day <= (asked.last else 4)) {
      outside += 1
    } else if cut.day is none and has_period {
      refused.push(cut.place)
    } else {
      counted.push(cut)
    }
  }

  expect run.exit_code == if refused.is_empty() and held_out.is_empty() { 0 } else { 1 }
  expect run.stdout.lines()[0]
    == "Entries: {counted.size} counted, {refused.size} refused, {held_out.size} overlapping"
      + if has_period { ", {outside} outside the period" } else { "" }
  expect places_in(run.stdout, "Refused") == @places.filter(place => refused.has(place))
  expect places_in(run.stdout, "Overlapping").sorted() == held_out.sorted()

  by_rope = model_weights(counted, "All ropes", cut => cut.rope)
  by_boat = model_weights(counted, "All boats", cut => cut.boat)
  by_date =
    model_weights(counted, "All dates", cut => cut.day.map(day => in_april(day)) else "Undated")
  expect weights_in(run.stdout, "Wet weight by rope") == by_rope
  expect weights_in(run.stdout, "Wet weight by boat") == by_boat
  expect pay_in(run.stdout) == if asked.pay { by_boat } else { Map<Text, Text>() }
  expect weights_in(run.stdout, "Wet weight by date")
    == if counted.any(cut => cut.day is not none) { by_date } else { Map<Text, Text>() }
}

test "every line of several files is counted for its boat and date, or accounted for" (
  steps: Steps,
  asked: Asked,
) with scenarios {
  model = Model(steps)
  with_tool(() => {
    model.expect_run(Asked {})
    model.expect_run(asked)
  })
}

test "--pay changes nothing else in a run" (steps: Steps, asked: Asked) with scenarios {
  model = Model(steps)
  with_tool(() => {
    run = model.run(Asked { ..asked, pay: true })
    before_pay = run.stdout.cut_text("\nWeight to pay for\n").0
    expect model.run(Asked { ..asked, pay: false }) == CommandResult { ..run, stdout: before_pay }
  })
}

type Season = List<(AprilDay, Spelling, Start)> where it.size <= 12

// Each weight is a power of two, so a total says just which cuts are in it.
fn Model.paid(self, asked: Asked) -> Int {
  total = weights_in(@run(asked).stdout, "Wet weight by boat").get("All boats") else return 0
  total.trim_suffix(".000").replace(",", "").to_int() else panic("not a weight")
}

test "paying day by day pays for each of the season's cuts once" (
  season: Season,
  regrowth: AprilDay?,
) with scenarios {
  var steps: List<Step> = [:boat(:tern)]
  for (day, rope, start) in season { steps.extend([:date(day), :cut(rope, start)]) }
  model = Model(steps)
  with_tool(() => {
    var paid = 0
    for day in 1..=4 {
      for_day = model.paid(Asked { regrowth, first: day, last: day })
      expect (paid & for_day) == 0
      paid += for_day
      expect paid == model.paid(Asked { regrowth, last: day })
    }

    expect paid == model.paid(Asked { regrowth })
    model.expect_run(Asked { regrowth, first: 2, last: 3, pay: true })
  })
}
