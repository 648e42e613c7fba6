// The quantities in a tally. They're exact decimals, so nothing is rounded as it's read or added.

pub type Kg = Decimal(3)
pub type Metres = Decimal(3)
pub type Percent = Decimal(3)

// Which weight a figure is, or is a share of.
pub type Basis = wet | drained

pub table NumberError | advice: Str {
  malformed           | "write digits, with a point for any decimals and no commas"
  too_precise         | "it has more than three decimal places"
  too_large           | "it's too large"
  ambiguous           | "the point may mark thousands; leave it out, or use at most two decimals"
}

// Reads a number such as 12 or 12.5, which is never negative. A comma is refused, since 1,250 means
// different things in different countries.
pub fn read_number<D: Decimal>(text: Str) -> D {
  proved require D.places == 3
  claim succeeds == (thousandths(text) is not none)
  claim if succeeds { thousandths(text) == result.units }

  (whole, after_point) = text.cut('.')
  fraction = after_point else "0"
  if not is_digits(whole) or not is_digits(fraction) { fail NumberError.malformed }
  if D.read(text) is some(number) { return number }
  is_precise =
    fraction.bytes.size > D.places and fraction.bytes[D.places..].any(digit => digit != '0')
  fail if is_precise { NumberError.too_precise } else { NumberError.too_large }
}

// The value of plain digits, with or without a point, is whatever std reads them as.
pub spec fn thousandths(text: [u8]) -> Int? {
  opaque

  claim if result is some(number) { 0 <= number < 1 << 63 }
  claim if result is not none { text.last() is some('0'..='9') }
  claim if result is not none {
    text.size > 0 and every byte in text { byte is '0'..='9' | '.' }
  }

  (whole, fraction) = text.cut('.')
  if not are_digits(whole) or not are_digits(fraction else "0") or text.size > 1 << 48 {
    return none
  }

  Kg.read(try text.utf8())?.units
}

spec fn are_digits(text: [u8]) -> Bool {
  text.size > 0 and every byte in text { byte is '0'..='9' }
}

fn is_digits(text: Str) -> Bool {
  not text.is_empty() and text.bytes.all(byte => byte.is_digit())
}

// Writes a number as a tally would, with no more decimals than it needs.
pub fn short<D: Decimal>(number: D) -> Text { number.text().without_trailing_zeros() }
