fn read_after<T>(keyword: Str, text: Str, reader: fn(edit Words) -> T fails Mistake) -> T {
  var line = Words(text)
  expect line.accept(keyword)
  reader(edit line)
}

fn entry(text: Str) -> WrittenEntry { read_after("rope", text, read_entry) }
fn boat(text: Str) -> Text { read_after("boat", text, read_boat) }

// The mistake in a boat line or an entry, as "column: reason", or else "accepted".
fn verdict_on(text: Str) -> Text {
  {
    if text.starts_with("boat") { _ = boat(text) } else { _ = entry(text) }
  } catch e {
    return "{e.column}: {e.reason}"
  }

  "accepted"
}

test "an entry is read whatever its order, case and spacing" {
  read = entry(
    each(
      "rope A1 2.5-50m wet 1200kg drained 900.5kg loss 25% of wet spoiled 4.25% of drained",
      "Rope A1 2.5m-50M spoiled 4.25% OF Drained loss 25% of wet drained 900.5KG wet 1.2t",
      "rope A1 2.5-50 m wet 1.2 t drained 900.5 kg loss 25 % of wet spoiled 4.25 % of drained",
    )
  )

  expect read.rope == "A1"
  expect read.span == Span { start: 2.5, end: 50 }
  expect read.figures == Figures {
    wet: 1200,
    drained: 900.5,
    loss: Share { percent: 25, of: :wet },
    spoiled: Share { percent: 4.25, of: :drained },
  }
}

test "an entry's own figures have to be ASCII" {
  (text, column) = each(
    ("rope A1 ０-５０m wet 400kg", 9),
    ("rope A1 0-50m wet ٤٠٠kg", 19),
    ("rope A1 0-50m wet 400ｋｇ", 19),
    ("rope A1 0-50m wet 400kg loss １５% of wet", 30),
  )

  expect entry(text) fails Mistake { column, .. }
}

test "a percentage has to say which weight it's a share of" {
  field = each("loss   ", "spoiled")
  rest = each("", "of", "wet", "wet 400kg", "drained", "# of wet", "of # wet")
  expect verdict_on("rope A1 0-50m {field} 15% {rest}")
    == `23: 15% doesn't say which weight it's a share of; add "of wet" or "of drained"`
}

test "a wrong word after of is pointed at, and quoted as it was written" {
  start = each("rope A1 0-50m loss 15% of ", "rope Å1 0-50m wet 4kg SPOILED 4 %  Of\t")
  rest = each("", " wet 400kg", " # of wet")
  var wrong: List<Text> = ["total", "wetter", "Drain", "of", "spoiled", "ｗｅｔ"]
  for code in 0x21..0x7f {
    wrong.extend(["wet{Char(u8(code))}", "{Char(u8(code))}Drained"])
  }

  for word in wrong {
    expect verdict_on("{start}{word}{rest}")
      == "{start.char_count() + 1}: expected \"wet\" or \"drained\", but found \"{word}\""
  }
}

test "each mistake has its column and its reason" {
  (text, expected) = each(
    ("rope", "5: expected the rope's name, but the line ends"),
    (`rope " 0-5m`, `6: expected the rope's name, but found """`),
    ("rope A1+ 0-5m", "6: a rope's name can only have letters, digits and punctuation"),
    ("rope A1 wet 4kg", `9: expected a span such as 0-50m, but found "wet"`),
    ("rope A1 0-50", `9: expected a span such as 0-50m, but found "0-50"`),
    ("rope A1 50m", `9: expected a span such as 0-50m, but found "50m"`),
    ("rope A1 50-0m", "9: a span has to end after it starts"),
    ("rope A1 5-5m", "9: a span has to end after it starts"),
    ("rope A1 0-5m wet 4", `18: expected a weight such as 412.5kg or 1.2t, but found "4"`),
    ("rope A1 0-5m wet 4lb", `18: expected a weight such as 412.5kg or 1.2t, but found "4lb"`),
    ("rope A1 0-5m wet 0kg", "18: a weight can't be 0; leave out one that wasn't taken"),
    ("rope A1 0-5m wet 9000000000000000t", `18: can't read "9000000000000000t": it's too large`),
    ("rope A1 0-5m wet 4kg wet 4kg", `22: "wet" is given twice`),
    ("rope A1 0-5m los 4% of wet", `14: expected wet, drained, loss or spoiled, but found "los"`),
    ("rope A1 0-5m wet 4kg 15%", `22: 15% needs a name and a weight, as in "loss 15% of wet"`),
    ("rope A1 0-5m loss 15", `19: expected a percentage such as 15% of wet, but found "15"`),
    (
      "rope A1 0-5m wet 1,200kg",
      `18: can't read "1,200kg": write digits, with a point for any decimals and no commas`,
    ),
  )

  expect verdict_on(text) == expected
}

// Each of these has an N where a number of kilograms or metres goes.
const places_for_a_number: List<Text> = [
  "rope A1 0-5m wet Nkg",
  "rope A1 0-5m wet 9999t drained N KG",
  "rope A1 0-Nm wet 4kg",
  "rope A1 0-N m wet 4kg",
  "rope A1 N-9999999m wet 4kg",
  "rope A1 NM-9999999m wet 4kg",
]

type Thousands = Int where 1 <= it <= 99
type BelowThousand = Int where 0 <= it <= 999

test "a point that marks thousands is refused just where a comma is" (
  thousands: Thousands,
  rest: BelowThousand,
) {
  with_comma = (1000 * thousands + rest).with_commas()
  with_point = with_comma.replace(",", ".")
  for line in places_for_a_number {
    quoted = verdict_on(line.replace("N", with_comma)).cut_last(':').0.replace(",", ".")
    expect verdict_on(line.replace("N", with_point))
      == "{quoted}: the point may mark thousands; leave it out, or use at most two decimals"
  }
}

test "a number whose point can't mark thousands is read" {
  whole = each("0", "00", "01", "012", "1", "99", "100", "1200")
  decimals = each(".2", ".25", ".250", ".2500")
  if decimals == ".250" and whole is "1" | "99" { return }
  for line in places_for_a_number {
    expect verdict_on(line.replace("N", "{whole}{decimals}")) == "accepted"
  }
}

test "tonnes and percentages may always have three decimals" {
  read =
    entry("rope A1 0-5m wet 12.500t drained 1.200 t loss 90.400% of wet spoiled 1.125 % of wet")
  expect read.figures == Figures {
    wet: 12_500,
    drained: 1200,
    loss: Share { percent: 90.4, of: :wet },
    spoiled: Share { percent: 1.125, of: :wet },
  }
}
