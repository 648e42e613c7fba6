// Compares the whole way from a tally's text to its report with a plain model, which works in whole
// grams and metres and calls none of the program's code.
import ./tally { Tally }

// There are few choices, so that entries often meet.
type BoatName = skua | tern
type RopeName = a | b | c
type Said = of_wet | of_drained | neither
type Start = Int where 0 <= it <= 12
type Length = Int where 1 <= it <= 3
type Grams = Int where 1 <= it <= 200
type Points = Int where 0 <= it <= 110

data Stated { percent: Points, said: Said }

data Cut {
  boat: BoatName,
  rope: RopeName,
  start: Start,
  length: Length,
  wet: Grams?,
  drained: Grams?,
  loss: Stated?,
  spoiled: Stated?,
}

fn Stated.written(self) -> Text {
  match @said {
    :of_wet => "{@percent}% of wet"
    :of_drained => "{@percent}% of drained"
    :neither => "{@percent}%"
  }
}

fn thousandths(n: Int) -> Text { "{(n / 1000).with_commas()}.{(n % 1000).zero_pad(3)}" }

// Each cut takes two lines.
fn Cut.written(self) -> Text {
  var text = "boat {@boat.name}\nrope {@rope.name} {@start}-{@start + @length}m"
  if @wet is some(grams) { text.add(" wet {thousandths(grams)}kg") }
  if @drained is some(grams) { text.add(" drained {thousandths(grams)}kg") }
  if @loss is some(loss) { text.add(" loss {loss.written()}") }
  if @spoiled is some(spoiled) { text.add(" spoiled {spoiled.written()}") }
  text + "\n"
}

fn nearest(numerator: Int, denominator: Int) -> Int {
  (2 * numerator + denominator) / (2 * denominator)
}

fn Cut.weighed(self, side: Said) -> Int? {
  if side is :of_wet { @wet } else { @drained }
}

fn Cut.grams(self, side: Said) -> Int? {
  if @weighed(side) is some(grams) { return grams }
  loss = try @loss
  match (side, loss.said) {
    (:of_wet, :of_wet) => nearest((try @drained) * 100, 100 - loss.percent)
    (:of_wet, _) => nearest((try @drained) * (100 + loss.percent), 100)
    (_, :of_wet) => nearest((try @wet) * (100 - loss.percent), 100)
    else => nearest((try @wet) * 100, 100 + loss.percent)
  }
}

fn Cut.spoiled_grams(self, side: Said) -> Int {
  if @spoiled is some(spoiled) and spoiled.said == side and @grams(side) is some(grams) {
    return nearest(grams * spoiled.percent, 100)
  }

  0
}

fn Cut.is_sound(self, tolerance: Int) -> Bool {
  if @wet is none and @drained is none { return false }
  if @loss is some(loss) {
    if loss.said is :neither or (loss.said is :of_wet and loss.percent >= 100) { return false }
  }

  if @wet is some(wet) and @drained is some(drained) {
    if drained > wet { return false }
    if @loss is some(loss) {
      base: Int = if loss.said is :of_wet { wet } else { drained }
      if (100 * (wet - drained) - loss.percent * base).abs() > tolerance * base { return false }
    }
  }

  spoiled = @spoiled else return true
  spoiled.said is not :neither and spoiled.percent <= 100 and @grams(spoiled.said) is not none
}

fn Cut.has_metre(self, rope: RopeName, metre: Int) -> Bool {
  @rope == rope and @start <= metre < @start + @length
}

fn Cut.is_alone_in(self, cuts: [Cut]) -> Bool {
  every metre in @start..@start + @length { cuts.count(cut => cut.has_metre(@rope, metre)) == 1 }
}

fn model_row(name: Str, cuts: [Cut], side: Said) -> Text {
  known = cuts.filter(cut => cut.grams(side) is not none)
  if known.is_empty() { return "{name} 0 of {cuts.size} - - - -" }
  sums: List<Int> = [
    known.sum(cut => cut.length * 1000),
    known.sum(cut => cut.grams(side) else 0),
    known.filter(cut => cut.weighed(side) is none).sum(cut => cut.grams(side) else 0),
    known.sum(cut => cut.spoiled_grams(side)),
  ]

  "{name} {known.size} of {cuts.size} {sums.map(sum => thousandths(sum)).join(" ")}"
}

fn model_tables(counted: [Cut]) -> List<Text> {
  var lines = List<Text>()
  if counted.is_empty() { return lines }
  for (group, heading) in [("rope", "Rope"), ("boat", "Boat")] {
    for (side, weight) in [(Said.of_wet, "Wet"), (Said.of_drained, "Drained")] {
      lines.push("{weight} weight by {group}")
      lines.push("{heading} Entries Length m {weight} kg Worked out kg Spoiled kg")
      for name in ["a", "b", "c", "skua", "tern"] {
        cuts =
          counted.filter(cut => name == if group == "rope" { cut.rope.name } else { cut.boat.name })
        if not cuts.is_empty() { lines.push(model_row(name, cuts, side)) }
      }

      lines.push(model_row("All {group}s", counted, side))
    }
  }

  lines
}

fn Cut.paid_side(self) -> Said {
  if @spoiled is some(spoiled) { return spoiled.said }
  if @grams(:of_drained) is not none { :of_drained } else { :of_wet }
}

fn model_pay_line(name: Str, cuts: [Cut]) -> Text {
  var sums = List<Text>()
  for (side, weight) in [(Said.of_wet, "wet"), (Said.of_drained, "drained")] {
    paid = cuts.filter(cut => cut.paid_side() == side)
    grams = paid.sum(cut => (cut.grams(side) else panic("no weight")) - cut.spoiled_grams(side))
    if not paid.is_empty() { sums.push("{thousandths(grams)} kg {weight}") }
  }

  "{name}: {sums.join(" and ")}\n"
}

fn model_pay(counted: [Cut]) -> Text {
  if counted.is_empty() { return "" }
  var text = "\nWeight to pay for\n"
  for boat in BoatName.all {
    cuts = counted.filter(cut => cut.boat == boat)
    if not cuts.is_empty() { text.add(model_pay_line(boat.name, cuts)) }
  }

  text + model_pay_line("All boats", counted)
}

// The line numbers that a section of the report lists, in order.
fn listed(sections: [Text], title: Str) -> List<Int> {
  section = sections.first_where(text => text.starts_with(title)) else return []
  section.lines()[1..].map(line => line.split(':').get(1)?.to_int() else panic("no place")).sorted()
}

test "the report agrees with a plain model" (cuts: List<Cut>, tolerance: Points) {
  var tally = Tally {}
  tally.add_file("f", cuts.map(cut => cut.written()).join(""), Tolerance(tolerance))
  outcome = periods.settle(tally, none, none)
  settings = Settings { tolerance: Tolerance(tolerance) }
  report = write(outcome, settings)
  var sections = List<Text>()
  for section in report.split_text("\n\n") { sections.push(section) }

  sound = cuts.filter(cut => cut.is_sound(tolerance))
  var refused = List<Int>(), overlapping = List<Int>(), counted = List<Cut>()
  for index, cut in cuts {
    if not cut.is_sound(tolerance) {
      refused.push(2 * index + 2)
    } else if not cut.is_alone_in(sound) {
      overlapping.push(2 * index + 2)
    } else {
      counted.push(cut)
    }
  }

  expect report.lines()[0]
    == "Entries: {counted.size} counted, {refused.size} refused, {overlapping.size} overlapping"
  expect listed(sections, "Refused") == refused
  expect listed(sections, "Overlapping") == overlapping

  tables = sections.filter(text => text.contains(" weight by ")).join("\n")
  expect tables.lines().map(line => line.words().list().join(" ")) == model_tables(counted)
  expect write(outcome, Settings { ..settings, shows_pay: true }) == report + model_pay(counted)
}
