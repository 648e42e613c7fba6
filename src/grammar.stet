// The notation, in the terms that the reader's claims use. None of this is built into the program.
// In each function, `all` is the words of a line, and `at` is a position among them.
part of notation

spec fn is_word(all: [Word], at: Int, lower: [u8]) -> Bool {
  0 <= at < all.size and all[at].lower == lower
}

// A unit ends its number's word, or is the next word.
spec fn has_unit(all: [Word], at: Int, unit: [u8]) -> Bool {
  0 <= at < all.size and (all[at].lower.bytes.ends_with(unit) or is_word(all, at + 1, unit))
}

spec fn without(text: [u8], unit: [u8]) -> [u8] { text.strip_suffix(unit) else text }

spec fn after_unit(all: [Word], at: Int, unit: [u8]) -> Int {
  if 0 <= at < all.size and all[at].lower.bytes.ends_with(unit) { at + 1 } else { at + 2 }
}

// The number that comes before `unit`, in thousandths.
spec fn number_at(all: [Word], at: Int, unit: [u8]) -> Int? {
  if has_unit(all, at, unit) { units.thousandths(without(all[at].lower, unit)) } else { none }
}

spec fn weight_unit(all: [Word], at: Int) -> [u8] {
  if has_unit(all, at, "kg") { "kg" } else { "t" }
}

spec fn grams_at(all: [Word], at: Int) -> Int? {
  number = try number_at(all, at, weight_unit(all, at))
  grams = if has_unit(all, at, "kg") { number } else { 1000 * number }
  if 0 < grams < 1 << 63 { grams } else { none }
}

// The weight that the percentage at `at` says it's a share of.
spec fn basis_at(all: [Word], at: Int) -> Basis? {
  of = after_unit(all, at, "%")
  if not is_word(all, of, "of") { return none }
  if is_word(all, of + 1, "wet") { return :wet }
  if is_word(all, of + 1, "drained") { :drained } else { none }
}

spec fn is_share_at(all: [Word], at: Int, share: Share?) -> Bool {
  share is some(given)
    and number_at(all, at, "%") == given.percent.units
    and basis_at(all, at) == given.of
}

spec fn is_weight_at(all: [Word], at: Int, weight: Weight?) -> Bool {
  weight is some(given) and grams_at(all, at) == given.units
}

// The start and the end of the span at `at`, in millimetres.
spec fn span_at(all: [Word], at: Int) -> (Int, Int)? {
  if not has_unit(all, at, "m") { return none }
  (first, second) = without(all[at].lower, "m").cut('-')
  start = try units.thousandths(without(first, "m"))
  end = try units.thousandths(try second)
  if start < end { (start, end) } else { none }
}

// Whether a number looks like 1.200 or 12.500, which some crews write for 1,200 and 12,500.
spec fn is_ambiguous(number: [u8]) -> Bool {
  number is ['1'..='9', '.', '0'..='9', '0'..='9', '0'..='9']
    | ['1'..='9', '0'..='9', '.', '0'..='9', '0'..='9', '0'..='9']
}

spec fn is_ambiguous_weight(all: [Word], at: Int) -> Bool {
  has_unit(all, at, "kg") and is_ambiguous(without(all[at].lower, "kg"))
}

spec fn is_ambiguous_span(all: [Word], at: Int) -> Bool {
  if not has_unit(all, at, "m") { return false }
  (first, second) = without(all[at].lower, "m").cut('-')
  is_ambiguous(without(first, "m")) or (second is some(end) and is_ambiguous(end))
}

// Whether an entry may have what's at `at` as a weight.
spec fn is_weight(all: [Word], at: Int) -> Bool {
  grams_at(all, at) is not none and not is_ambiguous_weight(all, at)
}

spec fn is_span(all: [Word], at: Int) -> Bool {
  span_at(all, at) is not none and not is_ambiguous_span(all, at)
}

// The "wet" in "of wet" doesn't name a field.
spec fn names_field(all: [Word], at: Int, field: Field) -> Bool {
  match field {
    :wet => is_word(all, at, "wet") and not is_word(all, at - 1, "of")
    :drained => is_word(all, at, "drained") and not is_word(all, at - 1, "of")
    :loss => is_word(all, at, "loss")
    :spoiled => is_word(all, at, "spoiled")
  }
}

// Whether `figures` has, in `field`, just what's written at `at`.
spec fn is_kept_in_field(all: [Word], at: Int, field: Field, figures: Figures) -> Bool {
  match field {
    :wet => is_weight_at(all, at, figures.wet)
    :drained => is_weight_at(all, at, figures.drained)
    :loss => is_share_at(all, at, figures.loss)
    :spoiled => is_share_at(all, at, figures.spoiled)
  }
}

spec fn is_given(figures: Figures, field: Field) -> Bool {
  match field {
    :wet => figures.wet is not none
    :drained => figures.drained is not none
    :loss => figures.loss is not none
    :spoiled => figures.spoiled is not none
  }
}

// Whether word `at` is the % of a loss or a spoilage that says its weight, and is in `figures`.
spec fn is_kept_percent(all: [Word], at: Int, figures: Figures) -> Bool {
  number = if is_word(all, at, "%") { at - 1 } else { at }
  (is_word(all, number - 1, "loss") and is_share_at(all, number, figures.loss))
    or (is_word(all, number - 1, "spoiled") and is_share_at(all, number, figures.spoiled))
}

// Where the figure at `at` ends, if it's well written for `field`.
spec fn after_figure(all: [Word], at: Int, field: Field) -> Int? {
  claim if result is some(end) { at < end <= all.size }

  if field is :wet | :drained {
    if not is_weight(all, at) { return none }
    return after_unit(all, at, weight_unit(all, at))
  }

  if number_at(all, at, "%") is none or basis_at(all, at) is none { return none }
  after_unit(all, at, "%") + 2
}

spec fn field_named(word: Word) -> Field? {
  if word.lower == "wet" {
    :wet
  } else if word.lower == "drained" {
    :drained
  } else if word.lower == "loss" {
    :loss
  } else if word.lower == "spoiled" {
    :spoiled
  } else {
    none
  }
}

// Whether the rest of the line is well-written fields, with none given twice or already in `seen`.
spec fn are_fields(all: [Word], at: Int, seen: [Field]) -> Bool {
  decreases all.size - at

  word = all.get(at) else return true
  field = field_named(word) else return false
  end = after_figure(all, at + 1, field) else return false
  not seen.has(field) and are_fields(all, end, seen + [field])
}

spec fn is_rope_name(word: Word) -> Bool {
  not word.lower.has('%')
    and names.has_letter_or_digit(word.text)
    and not names.has_symbol(word.text)
}

// Whether the line from `at` on is a rope's name, a span and then fields.
pub spec fn is_entry(all: [Word], at: Int) -> Bool {
  all.get(at) is some(name)
    and is_rope_name(name)
    and is_span(all, at + 1)
    and are_fields(all, after_unit(all, at + 1, "m"), [])
}

// Whether a span, a weight or a percentage is written at `at`, even an ambiguous one.
pub spec fn is_well_written_figure(all: [Word], at: Int) -> Bool {
  span_at(all, at) is not none
    or grams_at(all, at) is not none
    or (all.get(at) is some(word) and word.lower.has('%'))
}

spec fn is_number_after_date(all: [Word], at: Int) -> Bool {
  is_word(all, at - 1, "date") and all.get(at) is some(word) and starts_with_digit(word)
}

// The date at `at`, if it's the last word of the line.
pub spec fn date_at(all: [Word], at: Int) -> Date? {
  if 0 <= at and at == all.size - 1 { dates.parse(all[at].text) } else { none }
}
