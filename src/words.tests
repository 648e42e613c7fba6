fn split(line: Str) -> Text {
  Words(line).all.map(word => "{word.text}@{word.column}").join(" ")
}

expect split("") == ""
expect split("  boat\tSjøfugl\u{a0}II ") == "boat@3 Sjøfugl@8 II@16"
expect split(" #boat Tern") == ""
expect split("boat Tern #2 # the new one") == "boat@1 Tern@6 #2@11"

test "words are read in order, and keywords in any case" {
  var words = Words("ROPE A1  # no span")
  expect not words.accept("boat")
  expect words.accept("rope")
  expect words.demand("a name").text == "A1"
  expect words.demand("a span") fails Mistake {
    column: 8,
    reason: "expected a span, but the line ends",
  }
}

test "an unreadable character is a mistake, except in a comment" {
  odd = each("\u{200b}", "\u{fffd}", "\u{1b}", "\u{202e}")
  expect Words("rope A{odd}1").check_readable() fails Mistake { column: 6, .. }
  Words("rope A1 # {odd}").check_readable()
}
