// Reads one line of a tally, which is one of these:
//
//   boat Sea Otter
//   date 2027-04-12
//   rope A1 0-50m wet 400kg drained 340kg loss 15% of wet spoiled 4% of drained
//
// Whether an entry's figures make sense together is left to the reconcile module.
part boat_line, grammar

import unicode
import ./dates { Date }
import ./names { Name }
import ./units { Basis, Kg, Metres, Percent }
import ./words { Comment, Mistake, Word, Words }

// Distances along a rope.
pub data Span { start: Metres, end: Metres } where 0 <= start < end

pub type Weight = Kg where it > 0

// A percentage can't be held without the weight that it's a share of.
pub data Share { percent: Percent, of: Basis } where percent >= 0

pub type Field = wet | drained | loss | spoiled

pub data Figures {
  wet: Weight? = none,
  drained: Weight? = none,
  loss: Share? = none,
  spoiled: Share? = none,
}

// `columns` says where each field that was given begins.
pub data WrittenEntry { rope: Text, span: Span, figures: Figures, columns: Map<Field, Int> }

// Reads what follows the word "date".
pub fn read_date(edit line: Words) -> Date {
  // The rest of the line is read if it's just a date, and only then.
  claim succeeds == (date_at(line.all, old line.at) is not none)
  claim if succeeds { date_at(line.all, old line.at) == result }

  wanted = "a date such as 2027-04-12"
  word = line.demand(wanted)
  date = dates.parse(word.text) else fail word.unexpected(wanted)
  if line.next() is some(extra) { fail extra.unexpected("the end of the line") }
  date
}

// Reads what follows the word "rope".
pub fn read_entry(edit line: Words) -> WrittenEntry {
  // Every line that follows the notation is read, and no other.
  claim succeeds == is_entry(line.all, old line.at)
  claim if succeeds {
    result.rope == line.all[old line.at].text
      and span_at(line.all, old line.at + 1) == (result.span.start.units, result.span.end.units)
  }

  // Neither the span nor any number of kilograms on the line has a point that may mark thousands.
  claim if succeeds { not is_ambiguous_span(line.all, old line.at + 1) }
  claim if succeeds {
    every i in old line.at + 1..line.all.size { not is_ambiguous_weight(line.all, i) }
  }

  // Every percentage on the line says which weight it's a share of, and is in its own field.
  claim if succeeds {
    every i in old line.at..line.all.size {
      if line.all[i].lower.has('%') { is_kept_percent(line.all, i, result.figures) }
    }
  }

  // Each field that the line names has the figure that follows the name, and the others are empty.
  claim if succeeds {
    every field: Field {
      every i in old line.at + 1..line.all.size {
        if names_field(line.all, i, field) {
          is_kept_in_field(line.all, i + 1, field, result.figures)
        }
      }
    }
  }

  claim if succeeds {
    every field: Field {
      if is_given(result.figures, field) {
        any i in old line.at + 1..line.all.size { names_field(line.all, i, field) }
      }
    }
  }

  rope = read_rope(edit line)
  span = read_span(edit line)
  var figures = Figures {}, columns = Map<Field, Int>()
  spec all = line.all
  spec start = old line.at
  spec var seen: [Field] = []
  while line.next() is some(word) {
    invariant line.all == all and start + 1 < line.at
    invariant not is_word(all, line.at - 1, "of")
    invariant is_entry(all, start) == are_fields(all, line.at, seen)
    invariant every field: Field {
      columns.has(field) == seen.has(field) and columns.has(field) == is_given(figures, field)
    }

    invariant every i in start + 1..line.at { not is_ambiguous_weight(all, i) }
    invariant every i in start..line.at {
      if all[i].lower.has('%') { is_kept_percent(all, i, figures) }
    }

    invariant every field: Field {
      every i in start + 1..line.at {
        if names_field(all, i, field) { is_kept_in_field(all, i + 1, field, figures) }
      }
    }

    invariant every field: Field {
      if is_given(figures, field) {
        any i in start + 1..line.at { names_field(all, i, field) }
      }
    }

    field = Field.from_name(word.lower) else fail unknown_field(word)
    if columns.has(field) { fail word.mistake("\"{field.name}\" is given twice") }
    columns[field] = word.column
    spec seen = seen + [field]
    match field {
      :wet => figures.wet = read_weight(edit line)
      :drained => figures.drained = read_weight(edit line)
      :loss => figures.loss = read_share(edit line)
      :spoiled => figures.spoiled = read_share(edit line)
    }
  }

  WrittenEntry { rope, span, figures, columns }
}

fn unknown_field(word: Word) -> Mistake {
  if not word.text.has('%') { return word.unexpected("wet, drained, loss or spoiled") }
  word.mistake("{word.text} needs a name and a weight, as in \"loss 15% of wet\"")
}

fn read_name(edit line: Words, wanted: Str) -> Word {
  word = line.demand(wanted)
  if word.lower.has('%') { fail word.unexpected(wanted) }
  word
}

fn read_rope(edit line: Words) -> Text {
  word = read_name(edit line, "the rope's name")
  if not names.has_letter_or_digit(word.text) { fail word.unexpected("the rope's name") }
  if names.has_symbol(word.text) {
    fail word.mistake("a rope's name can only have letters, digits and punctuation")
  }

  word.text
}

fn read_span(edit line: Words) -> Span {
  claim line.all == old line.all
  claim succeeds == is_span(line.all, old line.at)
  claim if succeeds {
    span_at(line.all, old line.at) == (result.start.units, result.end.units)
      and line.at == after_unit(line.all, old line.at, "m")
  }

  wanted = "a span such as 0-50m"
  word = line.demand(wanted)
  range = with_unit(edit line, word, "m") else fail word.unexpected(wanted)
  (first, some(second)) = range.cut('-') else fail word.unexpected(wanted)
  start = measure_in<Metres>(word, first.trim_suffix("m"))
  end = measure_in<Metres>(word, second)
  if end <= start { fail word.mistake("a span has to end after it starts") }
  Span { start, end }
}

fn read_weight(edit line: Words) -> Weight {
  claim succeeds == is_weight(line.all, old line.at)
  claim if succeeds {
    is_weight_at(line.all, old line.at, result)
      and line.at == after_unit(line.all, old line.at, weight_unit(line.all, old line.at))
  }

  wanted = "a weight such as 412.5kg or 1.2t"
  word = line.demand(wanted)
  weight = if with_unit(edit line, word, "kg") is some(kilograms) {
    measure_in<Kg>(word, kilograms)
  } else if with_unit(edit line, word, "t") is some(tonnes) {
    number_in<Kg>(word, tonnes).mul_div(1000, 1, :down) else fail bad_number(word, :too_large)
  } else {
    fail word.unexpected(wanted)
  }

  Weight.of(weight) else fail word.mistake("a weight can't be 0; leave out one that wasn't taken")
}

fn read_share(edit line: Words) -> Share {
  // A percentage is accepted just if it ends with "of" and the weight that it's then a share of.
  claim succeeds
    == (number_at(line.all, old line.at, "%") is not none
      and basis_at(line.all, old line.at) is not none)
  claim if succeeds {
    is_share_at(line.all, old line.at, result)
      and line.at == after_unit(line.all, old line.at, "%") + 2
  }

  // If all is well as far as "of", and there's a word after that, then any fault is at that word.
  claim if number_at(line.all, old line.at, "%") is not none
      and is_word(line.all, after_unit(line.all, old line.at, "%"), "of")
      and line.all.get(after_unit(line.all, old line.at, "%") + 1) is some(basis) {
    succeeds or fails Mistake { column: basis.column, .. }
  }

  wanted = "a percentage such as 15% of wet"
  word = line.demand(wanted)
  digits = with_unit(edit line, word, "%") else fail word.unexpected(wanted)
  percent = number_in<Percent>(word, digits)

  // "of" can't be optional, since the "wet" in "loss 15% wet 400kg" begins the next field.
  if line.accept("of") {
    if line.accept("wet") { return Share { percent, of: :wet } }
    if line.accept("drained") { return Share { percent, of: :drained } }
    if line.next() is some(other) { fail other.unexpected("\"wet\" or \"drained\"") }
  }

  fail word.mistake(
    "{digits}% doesn't say which weight it's a share of; add \"of wet\" or \"of drained\""
  )
}

// Returns `word` without its unit, which may also be the next word, or none if the unit is missing.
fn with_unit(edit line: Words, word: Word, unit: Str) -> Text? {
  if word.lower.strip_suffix(unit) is some(number) { return number }
  if line.accept(unit) { word.lower } else { none }
}

fn number_in<D: Decimal>(word: Word, digits: Str) -> D {
  units.read_number<D>(digits) catch e { fail bad_number(word, e) }
}

// Reads kilograms or metres. These run into the thousands, so 1.200 could as well be 1,200 as 1.2.
fn measure_in<D: Decimal>(word: Word, digits: Str) -> D {
  number = number_in<D>(word, digits)
  (whole, fraction) = digits.cut('.')
  if whole.size <= 2 and not whole.starts_with("0") and fraction?.size == 3 {
    fail bad_number(word, :ambiguous)
  }

  number
}

fn bad_number(word: Word, error: units.NumberError) -> Mistake {
  word.mistake("can't read \"{word.text}\": {error.advice}")
}
