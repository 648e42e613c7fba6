// Reads whole tally files into entries that make sense by themselves, and refusals for the rest.
import ./names { Name }
import ./notation { Span }
import ./reconcile { Crop, Tolerance }
import ./words { Mistake, Words }

pub data Place { file: Text, line: Int, column: Int }

pub Place is Shown {
  fn text(self) -> Text { "{@file}:{@line}:{@column}" }
}

pub data Entry { place: Place, boat: Name, rope: Name, span: Span, crop: Crop }
pub data Refusal { place: Place, reason: Text }

// Both lists are in the order of the files and their lines.
pub data Tally { entries: List<Entry> = [], refusals: List<Refusal> = [] }

// Whose entries are being read.
type Boat = not_named | named(Name) | in_doubt(since_line: Int)

pub fn Tally.add_file(edit self, file: Str, contents: [u8], tolerance: Tolerance) {
  var boat = Boat.not_named

  text = with_plain_line_ends(contents)
  for index, written in text.lines() {
    // Files that were joined together can have a byte-order mark on any line.
    line = Words(written.trim_prefix("\u{feff}"))
    first = line.all.first() else continue
    place = Place { file, line: index + 1, column: first.column }
    @add_line(line, place, edit boat, tolerance) catch mistake {
      at_fault = Place { ..place, column: mistake.column }
      @refusals.push(Refusal { place: at_fault, reason: mistake.reason })
      if may_have_named_boat(line) { boat = :in_doubt(place.line) }
    }
  }
}

// If these didn't end a line, a comment would swallow the lines that an editor shows below it. Word
// processors and phones write the last four. CR LF has to come before CR.
const other_line_ends: List<Text> = ["\r\n", "\r", "\u{b}", "\u{85}", "\u{2028}", "\u{2029}"]

fn with_plain_line_ends(contents: [u8]) -> Text {
  var text = contents.utf8_lossy()
  for line_end in other_line_ends {
    if text.contains(line_end) { text = text.replace(line_end, "\n") }
  }

  text
}

// The entries below a line such as "baot Tern" mustn't go to the boat that was named above it.
// "boat" may be a part of a word, as when files are joined and the first has no final line end.
fn may_have_named_boat(line: Words) -> Bool {
  line.all.first()?.lower != "rope" or line.all.any(word => word.lower.contains("boat"))
}

fn Tally.add_line(
  edit self,
  take line: Words,
  place: Place,
  edit boat: Boat,
  tolerance: Tolerance,
) {
  line.check_readable()
  keyword = line.demand("a line")
  match keyword.lower {
    "boat" => boat = :named(Name(notation.read_boat(edit line)))
    "rope" => @entries.push(read_entry(edit line, place, boat, tolerance))
    else => fail keyword.unexpected("a line that starts with \"boat\" or \"rope\"")
  }
}

fn read_entry(edit line: Words, place: Place, boat: Boat, tolerance: Tolerance) -> Entry {
  written = notation.read_entry(edit line)
  crop = reconcile.reconcile(written.figures, tolerance) catch mismatch {
    column = match mismatch.field() {
      some(field) => written.columns.get(field) else panic("only a given field can be wrong")
      none => place.column
    }

    fail Mistake { column, reason: mismatch.reason(tolerance) }
  }

  Entry { place, boat: boat.to_credit(place), rope: Name(written.rope), span: written.span, crop }
}

fn Boat.to_credit(self, place: Place) -> Name {
  reason: Text = match self {
    :named(name) => return name
    :not_named => "no boat is named yet; put a line such as \"boat Tern\" above this one"
    :in_doubt(line) => "the boat is unknown, since line {line} may have been meant to change it"
  }

  fail Mistake { column: place.column, reason }
}
