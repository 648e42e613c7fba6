import ./samples { Digits, with_digits }

fn read_after<T>(keyword: Str, text: Str, reader: fn(edit Words) -> T fails Mistake) -> T {
  var line = Words(text)
  expect line.accept(keyword)
  reader(edit line)
}

fn entry(text: Str) -> WrittenEntry { read_after("rope", text, read_entry) }
fn boat(text: Str) -> Text { read_after("boat", text, read_boat) }

// The mistake in a boat line or an entry, as "column: reason", or else "accepted".
fn verdict_on(text: Str) -> Text {
  {
    if text.starts_with("boat") { _ = boat(text) } else { _ = entry(text) }
  } catch e {
    return "{e.column}: {e.reason}"
  }

  "accepted"
}

// Boat lines

expect boat("boat  Sea   Otter # Ann's") == "Sea Otter"
expect boat("boat Old Rope") == "Old Rope"
expect boat("boat") fails Mistake { column: 5, .. }
expect boat("boat ?") fails Mistake { column: 6, .. }
expect boat("boat Tern rope A1 0-50m wet 4kg") fails Mistake { column: 11, .. }
expect boat("boat Tern loss 15%") fails Mistake { column: 16, .. }

test "a span or a weight isn't taken for a part of a boat's name" {
  (text, column) = each(
    ("boat Tern A2 0-50m wet 400kg", 14),
    ("boat rope A2 0-50m wet 400kg", 14),
    ("boat Tern A2 0-50 M", 14),
    ("boat Tern 1.2t", 11),
    ("boat Tern 1.200kg", 11),
    ("boat Tern (400 kg)", 11),
    ("boat Tern wet 400", 15),
    ("boat Tern Drained: 340lb", 20),
    ("boat Tern,A2,0-50m,wet,400kg", 6),
    ("boat 400kg", 6),
    ("boat Tern ４００㎏", 11),
    ("boat Tern 2T™", 11),
  )

  expect boat(text) fails Mistake {
    column,
    reason: `a boat's name can't hold a span or a weight; start a line with "rope"`,
  }
}

test "a boat's name may have numbers, and words of the notation" {
  name = each("Tern 2", "Tern #2", "N-45-T", "Wet Paint", "Total Loss 2", "4th Mate", "3 Tødler")
  expect boat("boat {name}") == name
}

fn rewritten(text: Str, digits: Str, has_wide_letters: Bool) -> Text {
  var lettered = ""
  for byte in text.bytes {
    offset: u32 = if byte.is_letter() and has_wide_letters { 0xfee0 } else { 0 }
    lettered.push_char(Char.of(u32(byte) + offset) else panic("not a letter"))
  }

  with_digits(lettered, digits)
}

// Unicode gives each script's digits in order, from 0.
fn every_scripts_digits() -> List<Text> {
  var all: List<Text> = ["⁰¹²³⁴⁵⁶⁷⁸⁹", "⓪①②③④⑤⑥⑦⑧⑨"]
  for code in 0..0x2_0000 {
    c = Char.of(u32(code)) else continue
    value = unicode.digit_value(c) else continue
    if value == 0 { all.push("") }
    all[all.size - 1].push_char(c)
  }

  all
}

test "no script's digits hide a span or a weight in a boat's name" {
  for digits in every_scripts_digits() {
    for name in [
      "Tern A2 0-50m wet 400kg",
      "Tern 1.2 t",
      "Tern drained 36789",
      "Tern 2",
      "N-45-T",
    ] {
      for has_wide_letters in [false, true] {
        written = rewritten(name, digits, has_wide_letters)
        expect (written, verdict_on("boat {written}")) == (written, verdict_on("boat {name}"))
      }
    }
  }
}

table NameWord | text: Str {
  tern         | "Tern"
  rope         | "Rope"
  wet          | "wet"
  drained      | "Drained:"
  number       | "400"
  span         | "0-50m"
  weight       | "(1.2T)"
  unit         | "kg"
  ordinal      | "4th"
}

data Written { word: NameWord, digits: Digits, has_wide_letters: Bool }
type WrittenName = List<Written> where 1 <= it.size <= 4

test "a boat's name gets the verdict that it would in ASCII, however its words are mixed" (
  name: WrittenName,
) {
  mixed = name.map(part => rewritten(part.word.text, part.digits.text, part.has_wide_letters))
  ascii = name.map(part => part.word.text)
  expect verdict_on("boat {mixed.join(" ")}") == verdict_on("boat {ascii.join(" ")}")
}

test "a date isn't taken for a part of a boat's name, even if it's no real day" {
  (text, column) = each(
    ("boat Skua 2027-04-12", 11),
    ("boat 2027-04-12 Skua", 6),
    ("boat Skua date 2027-04-12", 16),
    ("boat Skua (2027-04-12)", 11),
    ("boat Skua 2027-04-12T06:00", 11),
    ("boat Tødler,2027-04-12", 6),
    ("boat Skua 1999-13-45", 11),
    ("boat Skua 12027-04-123", 11),
  )

  expect boat(text) fails Mistake { column, reason: "a date needs a line of its own" }
}

test "in a boat's name, a word that starts with a digit can't follow the word date" {
  keyword = each("date", "Date", "DATE")
  day = each("13/04/2027", "13 April", "2", "13th", "１３/04", "١٣", "400kg", "15%")
  (before, column) = each(("boat", 11), ("boat Skua", 16), ("boat Date Palm", 21))
  expect boat("{before} {keyword} {day}") fails Mistake {
    column,
    reason: "a date needs a line of its own",
  }
}

test "a boat's name may have the word date if no digit comes next" {
  name = each("Blind Date", "Date", "2 Date", "Date Palm 2", "Update 2", "Blind Date #2", "Date A2")
  expect boat("boat {name} # 13 April") == name
}

test "a name that only comes close to a date is a name" {
  name = each("Skua 2027", "Skua 2027-04", "Skua 2027-4-12", "Skua 027-04-12", "Skua 2027-04-1x")
  expect boat("boat {name} # on 2027-04-12") == name
}

// Entries

test "an entry is read whatever its order, case and spacing" {
  read = entry(
    each(
      "rope A1 2.5-50m wet 1200kg drained 900.5kg loss 25% of wet spoiled 4.25% of drained",
      "Rope A1 2.5m-50M spoiled 4.25% OF Drained loss 25% of wet drained 900.5KG wet 1.2t",
      "rope A1 2.5-50 m wet 1.2 t drained 900.5 kg loss 25 % of wet spoiled 4.25 % of drained",
    )
  )

  expect read.rope == "A1"
  expect read.span == Span { start: 2.5, end: 50 }
  expect read.figures == Figures {
    wet: 1200,
    drained: 900.5,
    loss: Share { percent: 25, of: :wet },
    spoiled: Share { percent: 4.25, of: :drained },
  }
}

test "an entry's own figures have to be ASCII" {
  (text, column) = each(
    ("rope A1 ０-５０m wet 400kg", 9),
    ("rope A1 0-50m wet ٤٠٠kg", 19),
    ("rope A1 0-50m wet 400ｋｇ", 19),
    ("rope A1 0-50m wet 400kg loss １５% of wet", 30),
  )

  expect entry(text) fails Mistake { column, .. }
}

test "a percentage has to say which weight it's a share of" {
  field = each("loss   ", "spoiled")
  rest = each("", "of", "wet", "wet 400kg", "drained", "# of wet", "of # wet")
  expect verdict_on("rope A1 0-50m {field} 15% {rest}")
    == `23: 15% doesn't say which weight it's a share of; add "of wet" or "of drained"`
}

test "a wrong word after of is pointed at, and quoted as it was written" {
  start = each("rope A1 0-50m loss 15% of ", "rope Å1 0-50m wet 4kg SPOILED 4 %  Of\t")
  rest = each("", " wet 400kg", " # of wet")
  var wrong: List<Text> = ["total", "wetter", "Drain", "of", "spoiled", "ｗｅｔ"]
  for code in 0x21..0x7f {
    wrong.extend(["wet{Char(u8(code))}", "{Char(u8(code))}Drained"])
  }

  for word in wrong {
    expect verdict_on("{start}{word}{rest}")
      == "{start.char_count() + 1}: expected \"wet\" or \"drained\", but found \"{word}\""
  }
}

test "each mistake has its column and its reason" {
  (text, expected) = each(
    ("rope", "5: expected the rope's name, but the line ends"),
    (`rope " 0-5m`, `6: expected the rope's name, but found """`),
    ("rope A1+ 0-5m", "6: a rope's name can only have letters, digits and punctuation"),
    ("rope A1 wet 4kg", `9: expected a span such as 0-50m, but found "wet"`),
    ("rope A1 0-50", `9: expected a span such as 0-50m, but found "0-50"`),
    ("rope A1 50m", `9: expected a span such as 0-50m, but found "50m"`),
    ("rope A1 50-0m", "9: a span has to end after it starts"),
    ("rope A1 5-5m", "9: a span has to end after it starts"),
    ("rope A1 0-5m wet 4", `18: expected a weight such as 412.5kg or 1.2t, but found "4"`),
    ("rope A1 0-5m wet 4lb", `18: expected a weight such as 412.5kg or 1.2t, but found "4lb"`),
    ("rope A1 0-5m wet 0kg", "18: a weight can't be 0; leave out one that wasn't taken"),
    ("rope A1 0-5m wet 9000000000000000t", `18: can't read "9000000000000000t": it's too large`),
    ("rope A1 0-5m wet 4kg wet 4kg", `22: "wet" is given twice`),
    ("rope A1 0-5m los 4% of wet", `14: expected wet, drained, loss or spoiled, but found "los"`),
    ("rope A1 0-5m wet 4kg 15%", `22: 15% needs a name and a weight, as in "loss 15% of wet"`),
    ("rope A1 0-5m loss 15", `19: expected a percentage such as 15% of wet, but found "15"`),
    (
      "rope A1 0-5m wet 1,200kg",
      `18: can't read "1,200kg": write digits, with a point for any decimals and no commas`,
    ),
  )

  expect verdict_on(text) == expected
}

// Each of these has an N where a number of kilograms or metres goes.
const places_for_a_number: List<Text> = [
  "rope A1 0-5m wet Nkg",
  "rope A1 0-5m wet 9999t drained N KG",
  "rope A1 0-Nm wet 4kg",
  "rope A1 0-N m wet 4kg",
  "rope A1 N-9999999m wet 4kg",
  "rope A1 NM-9999999m wet 4kg",
]

type Thousands = Int where 1 <= it <= 99
type BelowThousand = Int where 0 <= it <= 999

test "a point that marks thousands is refused just where a comma is" (
  thousands: Thousands,
  rest: BelowThousand,
) {
  with_comma = (1000 * thousands + rest).with_commas()
  with_point = with_comma.replace(",", ".")
  for line in places_for_a_number {
    quoted = verdict_on(line.replace("N", with_comma)).cut_last(':').0.replace(",", ".")
    expect verdict_on(line.replace("N", with_point))
      == "{quoted}: the point may mark thousands; leave it out, or use at most two decimals"
  }
}

test "a number whose point can't mark thousands is read" {
  whole = each("0", "00", "01", "012", "1", "99", "100", "1200")
  decimals = each(".2", ".25", ".250", ".2500")
  if decimals == ".250" and whole is "1" | "99" { return }
  for line in places_for_a_number {
    expect verdict_on(line.replace("N", "{whole}{decimals}")) == "accepted"
  }
}

test "tonnes and percentages may always have three decimals" {
  read =
    entry("rope A1 0-5m wet 12.500t drained 1.200 t loss 90.400% of wet spoiled 1.125 % of wet")
  expect read.figures == Figures {
    wet: 12_500,
    drained: 1200,
    loss: Share { percent: 90.4, of: :wet },
    spoiled: Share { percent: 1.125, of: :wet },
  }
}
