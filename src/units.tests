expect read_number<Kg>("412") == 412
expect read_number<Kg>("0.125") == 0.125
expect read_number<Kg>("007.500000") == 7.5
expect read_number<Kg>("9223372036854775.807") == Kg.units(Int.max_value())
expect read_number<Kg>("9223372036854775.808") fails :too_large
expect read_number<Kg>("1.0001") fails :too_precise
expect short(Kg(100)) == "100"

test "only plain digits are a number" {
  text = each("", ".", ".5", "5.", "-5", "+5", "1e3", "1,250", "1.2.3", "five", "٥")
  expect read_number<Kg>(text) fails :malformed
}

test "a number reads back as it was written" (grams: Size) {
  expect read_number<Kg>(short(Kg.units(grams))) == Kg.units(grams)
}
