// Reads a boat line, with a function for each rule that can get it refused.
part of notation

// Reads what follows the word "boat". A name may have any number of words, so care is needed that
// an entry or a date on the same line doesn't vanish into it.
pub fn read_boat(edit line: Words) -> Text {
  // Nothing that an entry could have as its span, a weight or a percentage is taken for a name.
  claim if succeeds {
    every i in old line.at..line.all.size { not is_well_written_figure(line.all, i) }
  }

  // Nor is anything that's written like a date.
  claim if succeeds {
    every i in old line.at..line.all.size { not dates.has_form(line.all[i].text) }
  }

  // Nor is a word that starts with a digit, if it follows the word "date".
  claim if succeeds {
    every i in old line.at + 1..line.all.size { not is_number_after_date(line.all, i) }
  }

  // The name is all of the rest of the line.
  claim if succeeds {
    result == line.all[old line.at..].map(word => word.text).join(" ")
  }

  first = line.at
  plain = line.all.map(word => word.plain())
  var parts = List<Text>()
  loop {
    invariant parts == line.all[first..line.at].map(word => word.text)
    invariant every i in first..line.at { not is_well_written_figure(line.all, i) }
    invariant every i in first..line.at { not dates.has_form(line.all[i].text) }
    invariant every i in first + 1..line.at + 1 { not is_number_after_date(line.all, i) }

    at = line.at
    word = read_name(edit line, "the boat's name")
    parts.push(word.text)
    check_no_entry_begins(plain[at], is_inside: first < at < line.all.size - 1)
    check_no_date(line.all, at)
    check_no_span_or_weight(line.all, plain, at)
    if line.at == line.all.size { break }
  }

  name = parts.join(" ")
  if not names.has_letter_or_digit(name) { fail line.all[first].unexpected("the boat's name") }
  if line.comment is some(comment) { check_not_boat_number(comment) }
  name
}

// The next three checks each say which form of a word they go by. `written` is the line as it was
// typed, and `plain` has ASCII digits and plain letters, so that "４００㎏" is "400kg" there.

// This goes by the plain form. `is_inside` is false for the name's first and last words, so that
// "Old Rope" is a name.
fn check_no_entry_begins(plain: Word, is_inside: Bool) {
  if is_inside and plain.lower == "rope" { fail plain.mistake("an entry needs a line of its own") }
}

// This goes by the written form alone, so a date in full-width digits is a part of the name.
fn check_no_date(written: [Word], at: Size) {
  reason = "a date needs a line of its own"
  word = written[at]
  if dates.has_form(word.text) { fail word.mistake(reason) }
  if word.lower == "date" and written.get(at + 1) is some(next) and starts_with_digit(next) {
    fail next.mistake(reason)
  }
}

// This goes by both forms, since making a word plain can also hide a unit: "2T™" becomes "2TTM".
fn check_no_span_or_weight(written: [Word], plain: [Word], at: Size) {
  if looks_like_span_or_weight(written, at) or looks_like_span_or_weight(plain, at) {
    fail written[at].mistake(
      "a boat's name can't hold a span or a weight; start a line with \"rope\""
    )
  }
}

fn starts_with_digit(word: Word) -> Bool {
  word.text.chars.first() is some(first) and unicode.is_digit(first)
}

// This is true even of one that's badly written, but not of a number alone, since "Tern 2" and
// "N-45-T" are names.
fn looks_like_span_or_weight(all: [Word], at: Size) -> Bool {
  claim if grams_at(all, at) is not none or span_at(all, at) is not none { result }

  word = all[at].lower
  follows_weight = at > 0 and Basis.from_name(leading_letters(all[at - 1].lower)) is not none
  is_before_unit = all.get(at + 1) is some(next) and starts_with_unit(next.lower)
  (follows_weight and word.bytes.first() is some('0'..='9'))
    or (is_before_unit and word.bytes.last() is some('0'..='9'))
    or any i in 0..word.size { word[i].is_digit() and starts_with_unit(word[i + 1..]) }
}

fn starts_with_unit(text: Str) -> Bool {
  claim if text == "m" or text == "kg" or text == "t" { result }

  leading_letters(text) is "m" | "kg" | "t"
}

fn leading_letters(text: Str) -> Str {
  unicode.split_prefix_where(text, c => unicode.is_letter(c)).0
}

// If a comment that may be the boat's number were dropped, "Tern # 1" and "Tern # 2" would be one
// boat. The number may be all of the comment, or have a real comment after it, as in "# 2 # late".
fn check_not_boat_number(comment: Comment) {
  if is_one_number(comment.text.cut('#').0) or is_digits_and_marks(comment.text) {
    fail Mistake { column: comment.column, reason: number_or_comment }
  }
}

const number_or_comment =
  "this could be the boat's number or a comment; take out the space after #, or add a word"

// Whether `text` would be just a number as a part of a boat's name. The name's key is what says so,
// since it drops the punctuation around "(2)", and has ASCII digits for "２" or "②".
fn is_one_number(text: Str) -> Bool {
  key = Name(:boat, text).key
  not key.is_empty() and key.chars.all(c => unicode.is_digit(c))
}

// This is true of "1,000" and "12-34", but not of "3 crew", or of a time such as "06:30". Letters
// are looked for as written, so that "№" isn't one, and digits in plain form, so that "²" is.
fn is_digits_and_marks(text: Str) -> Bool {
  if text.chars.any(c => unicode.is_letter(c)) { return false }
  plain = unicode.nfkc(text).char_list()
  plain.any(c => unicode.is_digit(c)) and not has_time(plain)
}

fn has_time(chars: [Char]) -> Bool {
  any i in 1..chars.size - 1 {
    unicode.is_digit(chars[i - 1]) and chars[i] == ':' and unicode.is_digit(chars[i + 1])
  }
}
