// Decides what one line of a tally is, without regard to the lines around it.
import ./names { Name }
import ./notation { Span, WrittenEntry }
import ./reconcile { Crop, Tolerance }
import ./words { Mistake, Word, Words }

// An entry that makes sense by itself, and has no boat yet.
pub data Cut { column: Int, rope: Name, span: Span, crop: Crop }

pub type Line =
  | blank
  | boat(Name)
  | cut(Cut)
  | bad_cut(Mistake)
  | maybe_boat(Mistake)  // This was refused too, and may have been meant to name a boat.

pub fn read(line: Words, tolerance: Tolerance) -> Line {
  proved require line.at == 0

  // Only a line with no words is skipped.
  claim (result is :blank) == line.all.is_empty()

  // A line only names a boat if it says so, and has no figures that would go missing.
  claim if result is :boat(name) {
    line.all[0].lower == "boat"
      and name == Name(:boat, boat_on(line))
      and name.text == line.all[1..].map(word => word.text).join(" ")
      and every i in 1..line.all.size { not notation.has_figure(line.all, i) }
  }

  // Any other line leaves the boat as it was only if it starts with "rope", and either is a sound
  // entry or doesn't mention a boat.
  claim if result is :cut(_) | :bad_cut(_) { line.all[0].lower == "rope" }
  claim if result is :bad_cut(_) {
    every word in line.all { not word.lower.contains("boat") }
  }

  // No other refused line holds out the entries below it.
  claim if result is :maybe_boat(_) {
    line.all[0].lower != "rope" or line.all.any(word => word.lower.contains("boat"))
  }

  // An entry's line is accepted if it can be read and its figures are sound, and only then. It
  // keeps the rope, the span and the weights that were found.
  claim if line.all.first()?.lower == "rope"
      and line.check_readable() succeeds
      and entry_on(line) returns written
      and reconcile.reconcile(written.figures, tolerance) succeeds {
    result is :cut(_)
  }

  claim if result is :cut(cut) {
    entry_on(line) returns written
      and cut.rope == Name(:rope, written.rope)
      and cut.span == written.span
      and cut.crop == reconcile.reconcile(written.figures, tolerance)
  }

  // The entry is all of the line after "rope", and has no character that can't be read.
  claim if result is :cut(cut) {
    line.check_readable() succeeds
      and notation.is_entry(line.all, 1)
      and cut.rope.text == line.all[1].text
  }

  first = line.all.first() else return :blank
  understand(line, first, tolerance) catch mistake {
    if may_have_named_boat(line) { :maybe_boat(mistake) } else { :bad_cut(mistake) }
  }
}

// The entries below a line such as "baot Tern" mustn't go to the boat that was named above it.
// "boat" may be a part of a word, as when files are joined and the first has no final line end.
fn may_have_named_boat(line: Words) -> Bool {
  line.all.first()?.lower != "rope" or line.all.any(word => word.lower.contains("boat"))
}

fn understand(line: Words, first: Word, tolerance: Tolerance) -> Line {
  line.check_readable()
  match first.lower {
    "boat" => :boat(Name(:boat, boat_on(line)))
    "rope" => :cut(reconciled(entry_on(line), first.column, tolerance))
    else => fail first.unexpected("a line that starts with \"boat\" or \"rope\"")
  }
}

fn boat_on(take line: Words) -> Text {
  _ = line.next()
  notation.read_boat(edit line)
}

fn entry_on(take line: Words) -> WrittenEntry {
  _ = line.next()
  notation.read_entry(edit line)
}

fn reconciled(written: WrittenEntry, column: Int, tolerance: Tolerance) -> Cut {
  crop = reconcile.reconcile(written.figures, tolerance) catch mismatch {
    at_fault = match mismatch.field() {
      some(field) => written.columns.get(field) else panic("only a given field can be wrong")
      none => column
    }

    fail Mistake { column: at_fault, reason: mismatch.reason(tolerance) }
  }

  Cut { column, rope: Name(:rope, written.rope), span: written.span, crop }
}
