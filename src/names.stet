// Decides which spellings name the same rope or boat. If one rope had two keys, a span of it could
// count twice, and if two boats had one key, a harvest would go to the wrong boat.
import unicode

// Names with the same key are the same boat or rope.
pub data Name { text: Text, key: Text }

pub type Kind = rope | boat

pub fn Name.new(kind: Kind, text: Str) -> Name {
  // Most names are plain, and this is much quicker.
  is_plain = text.bytes.all(byte => byte.is_letter() or byte.is_digit())
  key = if is_plain { with_plain_numbers(text.lower_ascii()) } else { key_of(kind, text) }
  Name { text, key }
}

// A space only counts between two letters or two digits. So "A1", "a-1" and "A1:" are one name, but
// "1-12" isn't "11-2", and "Ann A" isn't "Anna".
fn key_of(kind: Kind, text: Str) -> Text {
  spaced = without_punctuation(kind, typed_out(text))
  var key = "", previous: Char? = none
  for word in unicode.words(unicode.name_key(spaced)) {
    chars = word.char_list()
    if previous is some(c) and unicode.is_digit(c) == unicode.is_digit(chars[0]) { key.push(' ') }
    key.add(word)
    previous = chars.last()
  }

  with_plain_numbers(key)
}

// Writes out what each character stands for, so that "Ⅳ" is "IV", "⑴" is "(1)" and "1½" is "1 1/2".
// Punctuation is left as it is, since NFKC turns some, such as an overline, into an accent.
fn typed_out(text: Str) -> Text {
  // Most names have nothing to write out, and this is quicker.
  if text.is_ascii() or (unicode.nfkc(text) == text and not text.contains(fraction_slash)) {
    return text
  }

  var typed = ""
  for c in text.chars {
    plain = if is_punctuation(c) { "{c}" } else { unicode.nfkc("{c}") }
    if plain.cut_text(fraction_slash) is (above, some(below)) {
      typed.add(" {above}/{below}")
    } else {
      typed.add(plain)
    }
  }

  typed
}

const fraction_slash = "\u{2044}"

// Turns each run of punctuation into a space, or drops it where it counts for nothing.
fn without_punctuation(kind: Kind, text: Str) -> Text {
  var spaced = "", rest = text
  loop {
    (before, from_marks) = unicode.split_prefix_where(rest, c => not is_punctuation(c))
    (marks, after) = unicode.split_prefix_where(from_marks, c => is_punctuation(c))
    spaced.add(before)
    if after.is_empty() { return spaced }
    if not (joins_letters(kind, marks) and is_between_letters(before, after)) { spaced.push(' ') }
    rest = after
  }
}

// "N-W1" is "NW1", and "Mary's" is "Marys". But the boat "Ann-A" is "Ann A", and not "Anna".
fn joins_letters(kind: Kind, marks: Str) -> Bool {
  kind is :rope or marks is "'" | "’" | "‘" | "＇"
}

fn is_between_letters(before: Str, after: Str) -> Bool {
  after.chars.first() is some(next)
    and is_lettering(next)
    and before.chars.last() is some(previous)
    and is_lettering(previous)
}

// An accent that's typed by itself is a part of its letter.
fn is_lettering(c: Char) -> Bool {
  unicode.is_letter(c) or unicode.category(c).label.starts_with("M")
}

// Writes each number in ASCII digits with no padding, so that "A01" is "A1".
fn with_plain_numbers(text: Str) -> Text {
  var plain = "", in_number = false, is_zero_so_far = false
  for c in text.chars {
    digit = unicode.digit_value(c)
    if digit is some(value) {
      if is_zero_so_far { _ = plain.pop() }
      plain.add_int(value)
    } else {
      plain.push_char(c)
    }

    is_zero_so_far = digit == 0 and (is_zero_so_far or not in_number)
    in_number = digit is not none
  }

  plain
}

// A ditto mark or a "?" names nothing.
pub fn has_letter_or_digit(text: Str) -> Bool {
  text.chars.any(c => unicode.is_letter(c) or unicode.is_digit(c))
}

// There's no telling whether "A1+" or "A1|" is A1, so a rope's name may not have a symbol.
pub fn has_symbol(text: Str) -> Bool {
  text.chars.any(c => unicode.is_punctuation_or_symbol(c) and not is_punctuation(c))
}

fn is_punctuation(c: Char) -> Bool { unicode.category(c).label.starts_with("P") }
