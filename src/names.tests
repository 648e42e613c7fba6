import ./samples { Digits, with_digits }

test "case, punctuation, padding and the form of a character don't make another name" {
  (first, second) = each(
    ("A1", "a1"),
    ("A1", "A-1"),
    ("A1", "A01"),
    ("A1", "A1‾"),
    ("A1", "Ａ１"),
    ("Å1", "A\u{30a}1"),
    ("1-12", "1–12"),
    ("Tern 2", "Tern #2"),
  )

  kind = each(Kind.all)
  expect Name(kind, first).key == Name(kind, second).key
}

expect Name(:boat, "Sea Otter").key == Name(:boat, "sea-otter").key

test "other letters or digits, or other gaps between them, make another name" {
  (first, second) = each(
    ("A1", "A10"),
    ("A11", "A101"),
    ("A", "A0"),
    ("A1", "Å1"),
    ("A11", "A1.1"),
    ("1-12", "11-2"),
    ("Ann A", "Anna"),
    ("Tern", "Tern #2"),
    ("Tern", "Tern+"),
  )

  kind = each(Kind.all)
  expect Name(kind, first).key != Name(kind, second).key
}

type Number = Int where 0 <= it <= 120
type Width = Int where 1 <= it <= 4

data Style { width: Width, digits: Digits, has_dash: Bool }

fn Style.write(self, number: Number) -> Text { with_digits(number.zero_pad(@width), @digits.text) }

// A rope of site A has a row, and may have a place in it.
fn Style.key(self, kind: Kind, row: Number, place: Number?) -> Text {
  dash = if @has_dash { "-" } else { "" }
  Name(kind, "A{dash}{@write(row)}{place.map(number => ".{@write(number)}") else ""}").key
}

test "a name's numbers count by their value, however they're written" (
  kind: Kind,
  first: Style,
  second: Style,
  row: Number,
  place: Number?,
) {
  key = first.key(kind, row, place)
  for other in 0..=120 {
    expect (second.key(kind, other, place) == key) == (other == row)
    expect (second.key(kind, row, other) == key) == (place == other)
  }
}

test "no mark beside a rope's name makes another rope" {
  for code in 0..0x2_0000 {
    c = Char.of(u32(code)) else continue
    if not unicode.is_punctuation_or_symbol(c) { continue }
    for name in ["A1{c}", "{c}A1", "A{c}1"] {
      expect has_symbol(name) or Name(:rope, name).key == "a1"
    }
  }
}

// What a character stands for comes from Unicode's tables.
test "any character that stands for letters or digits matches them, whatever is beside it" {
  kind = each(Kind.all)
  for code in 0x80..0x2_0000 {
    c = Char.of(u32(code)) else continue
    plain = unicode.nfkc("{c}")
    if plain == "{c}" or not has_letter_or_digit(plain) { continue }
    is_fraction = c is '¼'..='¾' | '⅐'..='⅟' | '↉'
    typed = if is_fraction { " " + plain.replace("\u{2044}", "/") } else { plain }
    for name in ["A_", "a_b", "a'_'b", "A-_-1", "1._2", "__"] {
      written = name.replace("_", "{c}")
      expect (written, Name(kind, written).key)
        == (written, Name(kind, name.replace("_", typed)).key)
    }
  }
}

test "a fraction matches its digits and a slash, and isn't a part of the number before it" {
  kind = each(Kind.all)
  expect Name(kind, "A½").key == Name(kind, "A1/2").key
  expect Name(kind, "A1¾").key == Name(kind, "A1-3/4").key
  expect Name(kind, "A1¾").key != Name(kind, "A13/4").key
}

test "punctuation that comes out of a character still parts digits, and a boat's letters" {
  kind = each(Kind.all)
  expect Name(kind, "A⒈2").key != Name(kind, "A12").key
  expect Name(kind, "A1⑵").key != Name(kind, "A12").key
  expect Name(:boat, "Ann⒜").key != Name(:boat, "Anna").key
}

test "a plain name has the key that the full rule gives it" (kind: Kind, text: Text) {
  expect Name(kind, text).key == key_of(kind, text)
}
