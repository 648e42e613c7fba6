fn read_files(files: [Str]) -> Tally {
  var tally = Tally {}
  for index, text in files { tally.add_file("f{index + 1}", text, 0.5) }
  tally
}

fn Tally.credits(self) -> List<Text> {
  @entries.map(entry => "{entry.place} {entry.boat.text} {entry.rope.text}")
}

fn Tally.reasons(self) -> List<Text> {
  @refusals.map(refusal => "{refusal.place} {refusal.reason}")
}

test "an entry belongs to the boat above it, whatever ends the lines" {
  lines: List<Text> = [
    "# Tuesday",
    "boat Tern",
    "rope A1 0-5m wet 4kg",
    "",
    "\u{feff}boat Sea Otter",
    "  rope B2 0-5m drained 3kg  # torn",
  ]

  line_end = each("\n", "\r\n", "\r", "\u{b}", "\u{85}", "\u{2028}", "\u{2029}")
  tally = read_files([lines.join(line_end)])
  expect tally.credits() == ["f1:3:1 Tern A1", "f1:6:3 Sea Otter B2"]
  expect tally.refusals.is_empty()
}

test "a refused entry points at its fault, and reading goes on" {
  tally = read_files([
    """
      boat Tern
      rope A1 0-5m wet 4kg drained 5kg
      rope A2 0-5m
      rope A3 0-5m wet 4kg
      """,
  ])

  expect tally.credits() == ["f1:4:1 Tern A3"]
  expect tally.reasons() == [
    "f1:2:22 the drained weight is more than the wet weight",
    "f1:3:1 the entry needs a wet weight, a drained weight or both",
  ]
}

test "a boat doesn't carry over to the next file" {
  tally = read_files(["boat Tern", "rope A1 0-5m wet 4kg"])
  expect tally.entries.is_empty()
  expect tally.reasons()
    == [`f2:1:1 no boat is named yet; put a line such as "boat Tern" above this one`]
}

test "entries below a spoiled boat line don't go to the boat before it" {
  spoiled = each(
    "baot Skua",
    "boat",
    "boat: Skua",
    "boat Sk\u{200b}ua",
    "boat Skua A2 0-50m wet 400kg",
    "rope A0 0-5m boat Skua",
    "rope A0 0-5m wet 4kg Boat: Skua",
    "rope A0 0-5m wet 4kgboat Skua",
  )

  tally =
    read_files(["boat Tern\n{spoiled}\nrope A1 0-5m wet 4kg\nboat Puffin\nrope A2 0-5m wet 4kg"])

  expect tally.credits() == ["f1:5:1 Puffin A2"]
  expect tally.reasons()[1..]
    == ["f1:3:1 the boat is unknown, since line 2 may have been meant to change it"]
}

test "bytes that aren't UTF-8 only matter outside a comment" {
  var tally = Tally {}
  latin_o: [u8; 1] = [0xf8]
  tally.add_file("f", concat(["boat Tern # ", latin_o, "\nrope S", latin_o, " 0-5m wet 4kg"]), 0.5)
  expect tally.reasons() == ["f:2:6 this word has a character that's invisible or isn't UTF-8"]
}
