// Decides what one line of a tally is, without regard to the lines around it.
import ./dates { Date }
import ./names { Name }
import ./notation { Field, Span, WrittenEntry }
import ./reconcile { Crop, Tolerance }
import ./words { Mistake, Word, Words }

// What a refused line puts in doubt.
pub data Doubts {
  date: Bool = false,         // It may have been meant to change the date for the entries below.
  boat: Bool = false,         // It may have been meant to change their boat.
  entry_above: Bool = false,  // It may be the rest of the entry above it.
}

pub data Refused { mistake: Mistake, doubts: Doubts }

// An entry that makes sense by itself, and has no boat or date yet.
pub data Cut { column: Int, rope: Name, span: Span, crop: Crop }

pub type Line = blank | boat(Name) | date(Date) | cut(Cut) | refused(Refused)

pub fn read(line: Words, tolerance: Tolerance) -> Line {
  proved require line.at == 0

  // Only a line with no words is skipped.
  claim (result is :blank) == line.all.is_empty()

  // A line only names a boat if it says so, and has no figures or date that would go missing.
  claim if result is :boat(name) {
    line.all[0].lower == "boat"
      and name == Name(:boat, boat_on(line))
      and name.text == line.all[1..].map(word => word.text).join(" ")
      and every i in 1..line.all.size { not notation.is_well_written_figure(line.all, i) }
      and every i in 1..line.all.size { not dates.has_form(line.all[i].text) }
  }

  // A line gives a date exactly when it's "date" and that date, and can be read.
  claim (result is :date(_))
    == (line.all.first()?.lower == "date"
      and line.check_readable() succeeds
      and notation.date_at(line.all, 1) is not none)
  claim if result is :date(date) { notation.date_at(line.all, 1) == date }

  // Any other line leaves the boat as it was exactly when it starts with "rope", and either is a
  // sound entry or doesn't mention a boat.
  claim if result is :cut(_) { line.all[0].lower == "rope" }
  claim if result is :refused(refused) {
    refused.doubts.boat
      == (line.all[0].lower != "rope" or line.all.any(word => word.lower.contains("boat")))
  }

  // A refused line puts the date in doubt exactly when it mentions one, or puts the boat in doubt.
  claim if result is :refused(refused) {
    refused.doubts.date
      == (refused.doubts.boat or line.all.any(word => word.lower.contains("date")))
  }

  // A line is refused as the rest of an entry exactly when it starts with the name of a field,
  // whatever follows.
  claim (result is :refused(refused) and refused.doubts.entry_above)
    == (line.all.first() is some(word) and word.lower[..] is "wet" | "drained" | "loss" | "spoiled")

  // An entry's line is accepted if it can be read and its figures are sound, and only then. It
  // keeps the rope, the span and the weights that were found.
  claim if line.all.first()?.lower == "rope"
      and line.check_readable() succeeds
      and entry_on(line) returns written
      and reconcile.reconcile(written.figures, tolerance) succeeds {
    result is :cut(_)
  }

  claim if result is :cut(cut) {
    entry_on(line) returns written
      and cut.rope == Name(:rope, written.rope)
      and cut.span == written.span
      and cut.crop == reconcile.reconcile(written.figures, tolerance)
  }

  // The entry is all of the line after "rope", and has no character that can't be read.
  claim if result is :cut(cut) {
    line.check_readable() succeeds
      and notation.is_entry(line.all, 1)
      and cut.rope.text == line.all[1].text
  }

  first = line.all.first() else return :blank
  understand(line, first, tolerance) catch mistake {
    :refused(Refused { mistake, doubts: doubts_about(line, first) })
  }
}

fn doubts_about(line: Words, first: Word) -> Doubts {
  // The entries below a line such as "baot Tern" mustn't go to the boat that was named above it.
  boat = first.lower != "rope" or line.mentions("boat")
  Doubts {
    date: boat or line.mentions("date"),
    boat,
    entry_above: Field.from_name(first.lower) is not none,
  }
}

// What a cut puts in doubt if the lines around it get it refused. Its line is a sound entry, so it
// wasn't meant to name a boat, and only its rope's name can mention a date.
pub fn Cut.doubts(self) -> Doubts { Doubts { date: @rope.text.lower_ascii().contains("date") } }

fn understand(line: Words, first: Word, tolerance: Tolerance) -> Line {
  line.check_readable()
  match first.lower {
    "boat" => :boat(Name(:boat, boat_on(line)))
    "date" => :date(date_on(line))
    "rope" => :cut(reconciled(entry_on(line), first.column, tolerance))
    else => fail first.unexpected("a line that starts with \"boat\", \"date\" or \"rope\"")
  }
}

fn boat_on(take line: Words) -> Text {
  _ = line.next()
  notation.read_boat(edit line)
}

fn date_on(take line: Words) -> Date {
  _ = line.next()
  notation.read_date(edit line)
}

fn entry_on(take line: Words) -> WrittenEntry {
  _ = line.next()
  notation.read_entry(edit line)
}

fn reconciled(written: WrittenEntry, column: Int, tolerance: Tolerance) -> Cut {
  crop = reconcile.reconcile(written.figures, tolerance) catch mismatch {
    at_fault = match mismatch.field() {
      some(field) => written.columns.get(field) else panic("only a given field can be wrong")
      none => column
    }

    fail Mistake { column: at_fault, reason: mismatch.reason(tolerance) }
  }

  Cut { column, rope: Name(:rope, written.rope), span: written.span, crop }
}
