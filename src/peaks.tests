import ./dates { Day }

fn on(day: Int) -> Date { Date { day: Day.of(day) else panic("not a day") } }

test "a day is near another until it's a whole gap away" {
  day = each(0, 191, 192, 9_000, day_count - 1)
  gap = each(1, 30, 192, 1_000, Int.max_value())
  var peaks = empty<Int>()
  peaks.add(on(day), 7)
  for other in 0..day_count {
    expect (peaks.greatest_near(on(other), gap) == 7) == ((other - day).abs() < gap)
  }
}

// These cover a few blocks.
type EarlyDay = Int where 0 <= it <= 800
type Gap = Int where 1 <= it <= 500

test "finding a peak agrees with a search of every value" (
  items: List<(EarlyDay?, Int)>,
  gap: Gap?,
) {
  var peaks = empty<Int>()
  for at, (day, value) in items {
    near = items[..at].filter(((other, _)) => match (day, other, gap) {
      (some(a), some(b), some(days)) => (a - b).abs() < days
      else => true
    })

    date = day.map(number => on(number))
    expect peaks.greatest_near(date, gap.map(days => Days(days))) == near.map(item => item.1).max()
    peaks.add(date, value)
  }
}
