// The characters that tests of several modules write names and numbers with.

// Each script's digits, from 0 to 9.
pub table Digits | text: Str {
  ascii          | "0123456789"
  full_width     | "０１２３４５６７８９"
  arabic         | "٠١٢٣٤٥٦٧٨٩"
  bengali        | "০১২৩৪৫৬৭৮৯"
}

// Rewrites each ASCII digit as one of `digits`, which are those for 0 to 9.
pub fn with_digits(text: Str, digits: Str) -> Text {
  var other = ""
  for c in text.chars {
    other.push_char(if c.to_digit(10) is some(value) { digits.char_list()[value] } else { c })
  }

  other
}
