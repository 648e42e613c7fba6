// The characters that tests of several modules write names and numbers with.
import unicode

// Each script's digits, from 0 to 9.
pub table Digits | text: Str {
  ascii          | "0123456789"
  full_width     | "０１２３４５６７８９"
  arabic         | "٠١٢٣٤٥٦٧٨٩"
  bengali        | "০১২৩৪৫৬৭৮৯"
}

// Rewrites each ASCII digit as one of `digits`, which are those for 0 to 9.
pub fn with_digits(text: Str, digits: Str) -> Text {
  var other = ""
  for c in text.chars {
    other.push_char(if c.to_digit(10) is some(value) { digits.char_list()[value] } else { c })
  }

  other
}

// All of Unicode's punctuation but %, which no name may have.
pub fn punctuation() -> List<Char> {
  var marks = List<Char>()
  for code in 0..0x2_0000 {
    c = Char.of(u32(code)) else continue
    if c != '%' and unicode.category(c).label.starts_with("P") { marks.push(c) }
  }

  marks
}
