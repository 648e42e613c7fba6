import ./samples { Digits, with_digits }

expect boat("boat  Sea   Otter # Ann's") == "Sea Otter"
expect boat("boat Old Rope") == "Old Rope"
expect boat("boat") fails Mistake { column: 5, .. }
expect boat("boat ?") fails Mistake { column: 6, .. }
expect boat("boat Tern rope A1 0-50m wet 4kg") fails Mistake { column: 11, .. }
expect boat("boat Tern loss 15%") fails Mistake { column: 16, .. }

test "a span or a weight isn't taken for a part of a boat's name" {
  (text, column) = each(
    ("boat Tern A2 0-50m wet 400kg", 14),
    ("boat rope A2 0-50m wet 400kg", 14),
    ("boat Tern A2 0-50 M", 14),
    ("boat Tern 1.2t", 11),
    ("boat Tern 1.200kg", 11),
    ("boat Tern (400 kg)", 11),
    ("boat Tern wet 400", 15),
    ("boat Tern Drained: 340lb", 20),
    ("boat Tern,A2,0-50m,wet,400kg", 6),
    ("boat 400kg", 6),
    ("boat Tern ４００㎏", 11),
    ("boat Tern 2T™", 11),
  )

  expect boat(text) fails Mistake {
    column,
    reason: `a boat's name can't hold a span or a weight; start a line with "rope"`,
  }
}

test "a boat's name may have numbers, and words of the notation" {
  name = each("Tern 2", "Tern #2", "N-45-T", "Wet Paint", "Total Loss 2", "4th Mate", "3 Tødler")
  expect boat("boat {name}") == name
}

fn rewritten(text: Str, digits: Str, has_wide_letters: Bool) -> Text {
  var lettered = ""
  for byte in text.bytes {
    offset: u32 = if byte.is_letter() and has_wide_letters { 0xfee0 } else { 0 }
    lettered.push_char(Char.of(u32(byte) + offset) else panic("not a letter"))
  }

  with_digits(lettered, digits)
}

// Unicode gives each script's digits in order, from 0.
fn every_scripts_digits() -> List<Text> {
  var all: List<Text> = ["⁰¹²³⁴⁵⁶⁷⁸⁹", "⓪①②③④⑤⑥⑦⑧⑨"]
  for code in 0..0x2_0000 {
    c = Char.of(u32(code)) else continue
    value = unicode.digit_value(c) else continue
    if value == 0 { all.push("") }
    all[all.size - 1].push_char(c)
  }

  all
}

test "no script's digits hide a span or a weight in a boat's name" {
  for digits in every_scripts_digits() {
    for name in [
      "Tern A2 0-50m wet 400kg",
      "Tern 1.2 t",
      "Tern drained 36789",
      "Tern 2",
      "N-45-T",
    ] {
      for has_wide_letters in [false, true] {
        written = rewritten(name, digits, has_wide_letters)
        expect (written, verdict_on("boat {written}")) == (written, verdict_on("boat {name}"))
      }
    }
  }
}

table NameWord | text: Str {
  tern         | "Tern"
  rope         | "Rope"
  wet          | "wet"
  drained      | "Drained:"
  number       | "400"
  span         | "0-50m"
  weight       | "(1.2T)"
  unit         | "kg"
  ordinal      | "4th"
}

data Written { word: NameWord, digits: Digits, has_wide_letters: Bool }
type WrittenName = List<Written> where 1 <= it.size <= 4

test "a boat's name gets the verdict that it would in ASCII, however its words are mixed" (
  name: WrittenName,
) {
  mixed = name.map(part => rewritten(part.word.text, part.digits.text, part.has_wide_letters))
  ascii = name.map(part => part.word.text)
  expect verdict_on("boat {mixed.join(" ")}") == verdict_on("boat {ascii.join(" ")}")
}

test "a date isn't taken for a part of a boat's name, even if it's no real day" {
  (text, column) = each(
    ("boat Skua 2027-04-12", 11),
    ("boat 2027-04-12 Skua", 6),
    ("boat Skua date 2027-04-12", 16),
    ("boat Skua (2027-04-12)", 11),
    ("boat Skua 2027-04-12T06:00", 11),
    ("boat Tødler,2027-04-12", 6),
    ("boat Skua 1999-13-45", 11),
    ("boat Skua 12027-04-123", 11),
  )

  expect boat(text) fails Mistake { column, reason: "a date needs a line of its own" }
}

test "in a boat's name, a word that starts with a digit can't follow the word date" {
  keyword = each("date", "Date", "DATE")
  day = each("13/04/2027", "13 April", "2", "13th", "１３/04", "١٣", "400kg", "15%")
  (before, column) = each(("boat", 11), ("boat Skua", 16), ("boat Date Palm", 21))
  expect boat("{before} {keyword} {day}") fails Mistake {
    column,
    reason: "a date needs a line of its own",
  }
}

test "a boat's name may have the word date if no digit comes next" {
  name = each("Blind Date", "Date", "2 Date", "Date Palm 2", "Update 2", "Blind Date #2", "Date A2")
  expect boat("boat {name} # 13 April") == name
}

test "a name that only comes close to a date is a name" {
  name = each("Skua 2027", "Skua 2027-04", "Skua 2027-4-12", "Skua 027-04-12", "Skua 2027-04-1x")
  expect boat("boat {name} # on 2027-04-12") == name
}
