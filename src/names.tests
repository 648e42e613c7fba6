test "case, punctuation and the form of a character don't make another name" {
  (first, second) = each(
    ("A1", "a1"),
    ("A1", "A-1"),
    ("A1", "A1‾"),
    ("A1", "Ａ１"),
    ("Å1", "A\u{30a}1"),
    ("1-12", "1–12"),
    ("Sea Otter", "sea-otter"),
    ("Tern 2", "Tern #2"),
  )

  expect Name(first).key == Name(second).key
}

test "other letters or digits, or other gaps between them, do" {
  (first, second) = each(
    ("A1", "A01"),
    ("A1", "Å1"),
    ("A11", "A1.1"),
    ("1-12", "11-2"),
    ("Ann A", "Anna"),
    ("Tern", "Tern #2"),
    ("Tern", "Tern+"),
  )

  expect Name(first).key != Name(second).key
}

test "no mark beside a rope's name makes another rope" {
  for code in 0..0x2_0000 {
    c = Char.of(u32(code)) else continue
    if not unicode.is_punctuation_or_symbol(c) { continue }
    for name in ["A1{c}", "{c}A1", "A{c}1"] { expect has_symbol(name) or Name(name).key == "a1" }
  }
}

test "a plain name has the key that the full rule gives it" (text: Text) {
  expect Name(text).key == key_of(text)
}
