// The quantities in a tally. They're exact decimals, so nothing is rounded as it's read or added.

pub type Kg = Decimal(3)
pub type Metres = Decimal(3)
pub type Percent = Decimal(3)

// Which weight a figure is, or is a share of.
pub type Basis = wet | drained

pub table NumberError | advice: Str {
  malformed           | "write digits, with a point for any decimals and no commas"
  too_precise         | "it has more than three decimal places"
  too_large           | "it's too large"
}

// Reads a number such as 12 or 12.5, which is never negative. A comma is refused, since 1,250 means
// different things in different countries.
pub fn read_number<D: Decimal>(text: Str) -> D {
  (whole, after_point) = text.cut('.')
  fraction = after_point else "0"
  if not is_digits(whole) or not is_digits(fraction) { fail NumberError.malformed }
  if fraction.bytes.size > D.places and fraction.bytes[D.places..].any(digit => digit != '0') {
    fail NumberError.too_precise
  }

  D.read(text) else fail NumberError.too_large
}

fn is_digits(text: Str) -> Bool {
  not text.is_empty() and text.bytes.all(byte => byte.is_digit())
}

// Writes a number as a tally would, with no more decimals than it needs.
pub fn short<D: Decimal>(number: D) -> Text { number.text().without_trailing_zeros() }
