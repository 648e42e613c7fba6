// The notation, in the terms that the reader's claims use. None of this is built into the program.
// In each function, `all` is the words of a line, and `at` is a position among them.
part of notation

spec fn is_word(all: [Word], at: Int, lower: [u8]) -> Bool {
  0 <= at < all.size and all[at].lower == lower
}

// A unit ends its number's word, or is the next word.
spec fn has_unit(all: [Word], at: Int, unit: [u8]) -> Bool {
  0 <= at < all.size and (all[at].lower.bytes.ends_with(unit) or is_word(all, at + 1, unit))
}

spec fn without(text: [u8], unit: [u8]) -> [u8] { text.strip_suffix(unit) else text }

spec fn after_unit(all: [Word], at: Int, unit: [u8]) -> Int {
  if 0 <= at < all.size and all[at].lower.bytes.ends_with(unit) { at + 1 } else { at + 2 }
}

// The number that comes before `unit`, in thousandths.
spec fn number_at(all: [Word], at: Int, unit: [u8]) -> Int? {
  if has_unit(all, at, unit) { units.thousandths(without(all[at].lower, unit)) } else { none }
}

spec fn weight_unit(all: [Word], at: Int) -> [u8] {
  if has_unit(all, at, "kg") { "kg" } else { "t" }
}

spec fn grams_at(all: [Word], at: Int) -> Int? {
  number = try number_at(all, at, weight_unit(all, at))
  grams = if has_unit(all, at, "kg") { number } else { 1000 * number }
  if 0 < grams < 1 << 63 { grams } else { none }
}

// The weight that the percentage at `at` says it's a share of.
spec fn basis_at(all: [Word], at: Int) -> Basis? {
  of = after_unit(all, at, "%")
  if not is_word(all, of, "of") { return none }
  if is_word(all, of + 1, "wet") { return :wet }
  if is_word(all, of + 1, "drained") { :drained } else { none }
}

spec fn is_share_at(all: [Word], at: Int, share: Share?) -> Bool {
  share is some(given)
    and number_at(all, at, "%") == given.percent.units
    and basis_at(all, at) == given.of
}

spec fn is_weight_at(all: [Word], at: Int, weight: Weight?) -> Bool {
  weight is some(given) and grams_at(all, at) == given.units
}

// The start and the end of the span at `at`, in millimetres.
spec fn span_at(all: [Word], at: Int) -> (Int, Int)? {
  if not has_unit(all, at, "m") { return none }
  (first, second) = without(all[at].lower, "m").cut('-')
  start = try units.thousandths(without(first, "m"))
  end = try units.thousandths(try second)
  if start < end { (start, end) } else { none }
}
