// The days that a tally can be dated, which are those from 2000 to 2099.
import time

pub const day_count = 36_525

// `day` counts from 2000-01-01.
pub data Date { day: Day }
pub type Day = Int where 0 <= it < day_count

// A length of time.
pub type Days = Int where it >= 1

const first_day = 10_957  // This is 2000-01-01, in the days since 1970 that std counts.

pub Date is Ordered

pub Date is Shown {
  fn text(self) -> Text { time.Date.from_day_number(first_day + @day).text() }
}

pub Date is FromText {
  misfit = "has to be a date such as 2027-04-12, in the years 2000 to 2099"

  fn read(text: Str) -> Date? { parse(text) }
}

// Reads a real day that's written like 2027-04-12, and no other form.
pub fn parse(text: Str) -> Date? {
  written = try time.Date.parse(text)
  Date { day: try Day.of(written.day_number() - first_day) }
}

// Whether any part of `text` is written like a date, even one that isn't a real day.
pub fn has_form(text: [u8]) -> Bool {
  form = "0000-00-00"
  any start in 0..text.size - form.size + 1 {
    every i in 0..form.size {
      if form[i] == '-' { text[start + i] == '-' } else { text[start + i].is_digit() }
    }
  }
}

// Whether there's a gap to keep, and both dates are known and at least that far apart.
pub spec fn are_apart(a: Date?, b: Date?, gap: Days?) -> Bool {
  a is some(first)
    and b is some(second)
    and gap is some(days)
    and (first.day + days <= second.day or second.day + days <= first.day)
}
