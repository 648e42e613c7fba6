// The days that a tally can be dated, which are those from 2000 to 2099.
import time

pub const day_count = 36_525

// `day` counts from 2000-01-01.
pub data Date { day: Day }
pub type Day = Int where 0 <= it < day_count

const first_day = 10_957  // This is 2000-01-01, in the days since 1970 that std counts.

pub Date is Shown {
  fn text(self) -> Text { time.Date.from_day_number(first_day + @day).text() }
}

// Reads a real day that's written like 2027-04-12, and no other form.
pub fn parse(text: Str) -> Date? {
  written = try time.Date.parse(text)
  Date { day: try Day.of(written.day_number() - first_day) }
}
