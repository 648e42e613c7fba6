fn is_real(year: Int, month: Int, day: Int) -> Bool {
  february = if year % 4 == 0 { 29 } else { 28 }
  lengths = [31, february, 31, 30, 31, 30, 31, 31, 30, 31, 30, 31]
  2000 <= year <= 2099 and lengths.get(month - 1) is some(length) and 1 <= day <= length
}

test "just the real days of 2000 to 2099 are read, each a day after the last, and print back" {
  var days_so_far = 0
  for year in 1999..=2100 {
    for month in 0..=13 {
      for day in 0..=32 {
        text = "{year}-{month.zero_pad(2)}-{day.zero_pad(2)}"
        if is_real(year, month, day) {
          expect parse(text) is some(date) and date.day == days_so_far and date.text() == text
          days_so_far += 1
        } else {
          expect parse(text) is none
        }
      }
    }
  }

  expect days_so_far == day_count
}

test "a date is only read if it's written like 2027-04-12" {
  text = each(
    "",
    "12/04/2027",
    "12-04-2027",
    "2027/04/12",
    "2027-4-12",
    "2027-+4-12",
    "27-04-12",
    "20270412",
    "02027-04-12",
    "2027-04-12.",
    "2027-04-12T06:00",
    "2027–04–12",
    "２０２７-04-12",
  )

  expect parse(text) is none
}
