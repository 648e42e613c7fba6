import ./samples { Digits, punctuation, with_digits }
import ./tally { any_cut, read_files }

test "case, punctuation, padding and the form of a character don't make another name" {
  (first, second) = each(
    ("A1", "a1"),
    ("A1", "A-1"),
    ("A1", "A01"),
    ("A1", "A1‾"),
    ("A1", "Ａ１"),
    ("Å1", "A\u{30a}1"),
    ("1-12", "1–12"),
    ("Tern 2", "Tern #2"),
  )

  kind = each(Kind.all)
  expect Name(kind, first).key == Name(kind, second).key
}

expect Name(:boat, "Sea Otter").key == Name(:boat, "sea-otter").key

test "other letters or digits, or other gaps between them, make another name" {
  (first, second) = each(
    ("A1", "A10"),
    ("A11", "A101"),
    ("A", "A0"),
    ("A1", "Å1"),
    ("A11", "A1.1"),
    ("1-12", "11-2"),
    ("Ann A", "Anna"),
    ("Tern", "Tern #2"),
    ("Tern", "Tern+"),
  )

  kind = each(Kind.all)
  expect Name(kind, first).key != Name(kind, second).key
}

type Number = Int where 0 <= it <= 120
type Width = Int where 1 <= it <= 4

data Style { width: Width, digits: Digits, has_dash: Bool }

fn Style.write(self, number: Number) -> Text { with_digits(number.zero_pad(@width), @digits.text) }

// A rope of site A has a row, and may have a place in it.
fn Style.key(self, kind: Kind, row: Number, place: Number?) -> Text {
  dash = if @has_dash { "-" } else { "" }
  Name(kind, "A{dash}{@write(row)}{place.map(number => ".{@write(number)}") else ""}").key
}

test "a name's numbers count by their value, however they're written" (
  kind: Kind,
  first: Style,
  second: Style,
  row: Number,
  place: Number?,
) {
  key = first.key(kind, row, place)
  for other in 0..=120 {
    expect (second.key(kind, other, place) == key) == (other == row)
    expect (second.key(kind, row, other) == key) == (place == other)
  }
}

test "no mark beside a rope's name makes another rope" {
  for code in 0..0x2_0000 {
    c = Char.of(u32(code)) else continue
    if not unicode.is_punctuation_or_symbol(c) { continue }
    for name in ["A1{c}", "{c}A1", "A{c}1"] {
      expect has_symbol(name) or Name(:rope, name).key == "a1"
    }
  }
}

// What a character stands for comes from Unicode's tables.
test "any character that stands for letters or digits matches them, whatever is beside it" {
  kind = each(Kind.all)
  for code in 0x80..0x2_0000 {
    c = Char.of(u32(code)) else continue
    plain = unicode.nfkc("{c}")
    if plain == "{c}" or not has_letter_or_digit(plain) { continue }
    is_fraction = c is '¼'..='¾' | '⅐'..='⅟' | '↉'
    typed = if is_fraction { " " + plain.replace("\u{2044}", "/") } else { plain }
    for name in ["A_", "a_b", "a'_'b", "A-_-1", "1._2", "__"] {
      written = name.replace("_", "{c}")
      expect (written, Name(kind, written).key)
        == (written, Name(kind, name.replace("_", typed)).key)
    }
  }
}

test "a fraction matches its digits and a slash, and isn't a part of the number before it" {
  kind = each(Kind.all)
  expect Name(kind, "A½").key == Name(kind, "A1/2").key
  expect Name(kind, "A1¾").key == Name(kind, "A1-3/4").key
  expect Name(kind, "A1¾").key != Name(kind, "A13/4").key
}

test "punctuation that comes out of a character still parts digits, and a boat's letters" {
  kind = each(Kind.all)
  expect Name(kind, "A⒈2").key != Name(kind, "A12").key
  expect Name(kind, "A1⑵").key != Name(kind, "A12").key
  expect Name(:boat, "Ann⒜").key != Name(:boat, "Anna").key
}

test "a plain name has the key that the full rule gives it" (kind: Kind, text: Text) {
  expect Name(kind, text).key == key_of(kind, text)
}

// The rest of these tests give their names in a tally, which has to accept them too.

fn is_one_rope(first: Str, second: Str) -> Bool {
  tally = read_files(["boat Tern\nrope {first} 0-5m wet 4kg\nrope {second} 0-5m wet 4kg"])
  expect tally.refusals == []
  tally.entries[0].rope.key == tally.entries[1].rope.key
}

fn is_one_boat(first: Str, second: Str) -> Bool {
  tally = read_files(["boat {first}\nrope A 0-5m wet 4kg\nboat {second}\nrope B 0-5m wet 4kg"])
  expect tally.refusals == []
  tally.entries[0].boat.key == tally.entries[1].boat.key
}

test "in a rope's name, every mark counts between digits, and none between letters" {
  for mark in punctuation() {
    expect (mark, is_one_rope("NW1", "N{mark}W1")) == (mark, true)
    expect (mark, is_one_rope("1-12", "1{mark}12")) == (mark, true)
    expect (mark, is_one_rope("112", "1{mark}12")) == (mark, false)
  }
}

// Each letter can be written in two ways. Some of those take two characters, or aren't letters
// until they're made plain.
table Letter | usual: Str | other: Str {
  n          | "N"        | "n"
  w          | "W"        | "ｗ"
  a_ring     | "Å"        | "a\u{30a}"
  v          | "V"        | "Ⅴ"
  zhe        | "Ж"        | "ж"
  ki         | "कि"       | "कि"
  north      | "北"       | "北"
}

table Marks | text: Str {
  nothing   | ""
  dash      | "-"
  quote     | "’"
  several   | "._/"
}

data Punctuated { letter: Letter, after: Marks }
type RopeLetters = List<Punctuated> where 1 <= it.size <= 4

fn rope_name(letters: RopeLetters) -> Text {
  letters.map(written => "{written.letter.other}{written.after.text}").join("") + "1"
}

test "ropes are one exactly when their letters are, however those are punctuated" (
  first: RopeLetters,
  second: RopeLetters,
) {
  unpunctuated = first.map(written => "{written.letter.usual}").join("") + "1"
  expect is_one_rope(rope_name(first), unpunctuated)
  expect is_one_rope(rope_name(first), rope_name(second))
    == (first.map(written => written.letter) == second.map(written => written.letter))
}

test "a dash beside any letter at all leaves a rope the same" {
  for code in 0..0x1_0000 {
    c = Char.of(u32(code)) else continue
    if not unicode.is_letter(c) or unicode.is_default_ignorable(c) { continue }
    expect (c, is_one_rope("{c}{c}", "{c}-{c}")) == (c, true)
  }
}

// Ropes have another rule, which mustn't reach boats.
test "between a boat's letters, an apostrophe is nothing, and any other mark is a space" {
  for mark in punctuation() {
    is_apostrophe = mark is '\'' | '’' | '‘' | '＇'
    expect (mark, is_one_boat("Ann A", "Ann{mark}A")) == (mark, not is_apostrophe)
    expect (mark, is_one_boat("Anna", "Ann{mark}A")) == (mark, is_apostrophe)
  }
}

table Gap        | text: Str | parts_letters: Bool {
  nothing        | ""        | false
  straight       | "'"       | false
  curly          | "’"       | false
  opening        | "‘"       | false
  full_width     | "＇"      | false
  space          | " "       | true
  dash           | "-"       | true
  before_a_space | "' "      | true
  after_a_space  | " ’"      | true
  after_a_point  | ".'"      | true
  doubled        | "''"      | true
}

data Spaced { letter: Letter, after: Gap }
type BoatLetters = List<Spaced> where it.size <= 4

test "a boat is the same with apostrophes or without, but not without its gaps" (
  letters: BoatLetters,
) {
  var written = "", with_gaps = "", without_gaps = ""
  for Spaced { letter, after } in letters {
    written.add("{letter.other}{after.text}")
    with_gaps.add(if after.parts_letters { "{letter.usual} " } else { "{letter.usual}" })
    without_gaps.add(letter.usual)
  }

  expect is_one_boat("{written}s", "{with_gaps}s")
  expect is_one_boat("{written}s", "{without_gaps}s") == (with_gaps == without_gaps)
}

test "an apostrophe between a boat's digits still parts them" {
  mark = each("'", "’", "‘", "＇")
  expect is_one_boat("Tern 1{mark}2", "Tern 1 2")
  expect not is_one_boat("Tern 1{mark}2", "Tern 12")
}

test "names have the limits that README.md gives" {
  expect not is_one_rope("A1", "A1/A2") and not is_one_rope("A2", "A1/A2")
  expect is_one_rope("A1", "A1'") and not is_one_rope("A1", "A1b")
  expect not is_one_rope("A1", "\u{410}1")
  expect is_one_boat("Tern", "Tern # B") and not is_one_boat("Tern", "Tern B")
  expect is_one_boat("Tern # 2a", "Tern # 2b") and not is_one_boat("Tern 2a", "Tern 2b")
  expect not is_one_boat("Sea + Sky", "Sea+Sky")
  expect read_files(["boat Tern 2 T\u{30c}uk", "boat Tern 2 \u{164}uk"]).refusals
      .map(refusal => refusal.place.file)
    == ["f1"]
  remark = read_files(["Boat was late\n{any_cut}"])
  expect remark.entries.map(entry => "{entry.place} {entry.boat.text} {entry.rope.text}")
    == ["f1:2:1 was late A1"]
}
