// Reads whole tally files into entries that make sense by themselves, and refusals for the rest.
import ./dates { Date }
import ./lines { Cut, Doubts, Line, Refused }
import ./names { Name }
import ./notation { Span }
import ./reconcile { Crop, Tolerance }
import ./words { Mistake, Words }

// `file_index` is how many files were read before this one, which may have had the same name.
pub data Place { file: Text, file_index: Int, line: Int, column: Int }

pub Place is Shown {
  fn text(self) -> Text { "{@file}:{@line}:{@column}" }
}

pub data Entry { place: Place, boat: Name, date: Date?, rope: Name, span: Span, crop: Crop }
pub data Refusal { place: Place, reason: Text }

// Both lists are in the order of the files and their lines.
pub data Tally { entries: List<Entry> = [], refusals: List<Refusal> = [], file_count: Int = 0 }

pub fn Tally.add_file(edit self, file: Str, contents: [u8], tolerance: Tolerance) {
  // Earlier files lose nothing, and have no say in this one's boats or dates.
  claim @entries
    == old @entries + credit(file, old @file_count, lines_in(contents, tolerance)).entries
  claim @refusals
    == old @refusals + credit(file, old @file_count, lines_in(contents, tolerance)).refusals

  Tally { entries, refusals, .. } = credit(file, @file_count, lines_in(contents, tolerance))
  @entries.append(entries)
  @refusals.append(refusals)
  @file_count += 1
}

// Files that were joined together can have a byte-order mark on any line.
fn lines_in(contents: [u8], tolerance: Tolerance) -> List<Line> {
  text = with_plain_line_ends(contents)
  text.lines().map(line => lines.read(Words(line.trim_prefix("\u{feff}")), tolerance))
}

// If these didn't end a line, a comment would swallow the lines that an editor shows below it. Word
// processors and phones write those after CR. A pair has to come before its parts.
const other_line_ends: List<Text> = [
  "\r\n",
  "\r",
  "\u{b}",
  "\u{85}",
  "\u{2028}",
  "\u{2029}",
  "\n\u{c}",  // A page break beside a line end adds no line, so that numbers match an editor's.
  "\u{c}\n",
  "\u{c}",
]

fn with_plain_line_ends(contents: [u8]) -> Text {
  var text = contents.utf8_lossy()
  for line_end in other_line_ends {
    if text.contains(line_end) { text = text.replace(line_end, "\n") }
  }

  text
}

// Gives each cut in one file to its boat and its date.
fn credit(file: Str, file_index: Int, take all: List<Line>) -> Tally {
  // Nothing goes missing. Each line but a blank one, a boat's or a date's is one entry or one
  // refusal.
  claim every i in 0..(old all).size { mentions(result, i + 1) == due((old all)[i]) }

  // An entry is the cut on its line, and has the boat and the date that are in force there.
  claim every entry in result.entries { is_from(entry, file, old all) }

  // No entry is kept if some of its figures may be on a later line.
  claim every entry in result.entries { not may_go_on(old all, entry.place.line - 1) }

  // A refusal is at its line's mistake, or else is of a cut that has no boat in force or may go on.
  claim every refusal in result.refusals { is_explained(refusal, file, old all) }

  spec given = all
  wraps = List.filled_by(all.size, at => wrapped_onto(all, at))
  var tally = Tally {}, in_force = InForce {}
  for index, line in take all {
    invariant every i in 0..given.size {
      mentions(tally, i + 1) == if i < index { due(given[i]) } else { 0 }
    }

    invariant match in_force.boat {
      :named(name) => boat_in_force(given, index) == name
      else => boat_in_force(given, index) is none
    }

    invariant in_force.date == date_in_force(given, index)

    number = index + 1
    {
      match take line {
        :blank => {}
        :boat(name) => in_force.boat = :named(name)
        :date(date) => in_force.date = date
        :cut(cut) => {
          place = Place { file, file_index, line: number, column: cut.column }
          tally.entries.push(in_force.entry_for(cut, place, wraps[index]))
        }
        :refused(refused) => fail refused
      }
    } catch Refused { mistake, doubts } {
      place = Place { file, file_index, line: number, column: mistake.column }
      tally.refusals.push(Refusal { place, reason: mistake.reason })
      in_force.put_in_doubt(doubts, number)
    }
  }

  tally
}

// The boat and the date that the lines so far give to the next entry.
data InForce { boat: Boat = :not_named, date: Date? = none }
type Boat = not_named | named(Name) | in_doubt(since_line: Int)

fn InForce.put_in_doubt(edit self, doubts: Doubts, line: Int) {
  if doubts.boat { @boat = :in_doubt(line) }
  if doubts.date { @date = none }
}

// Refuses a cut that has no boat, or that may go on at the line whose index is `wrap`.
fn InForce.entry_for(self, take cut: Cut, take place: Place, wrap: Int?) -> Entry {
  reason: Text = match (@boat, wrap) {
    (:named(boat), none) => {
      Cut { rope, span, crop, .. } = take cut
      return Entry { place, boat, date: @date, rope, span, crop }
    }
    (:named(_), some(later)) => "this entry may go on at line {later + 1}; put it all on one line"
    (:not_named, _) => `no boat is named yet; put a line such as "boat Tern" above this one`
    (:in_doubt(since), _) =>
      "the boat is unknown, since line {since} may have been meant to change it"
  }

  fail Refused { mistake: Mistake { column: cut.column, reason }, doubts: cut.doubts() }
}

// Where the cut at `at` may go on, as it does if an email has wrapped its line.
fn wrapped_onto(all: [Line], at: Size) -> Int? {
  if all[at] is not :cut(_) { return none }
  later = at + 1 + try all[at + 1..].find_where(line => line is not :blank)
  if all[later] is :refused(refused) and refused.doubts.entry_above { later } else { none }
}

// The rest of this file defines the terms of the claims.

spec fn mentions(tally: Tally, line: Int) -> Int {
  tally.entries.count(entry => entry.place.line == line)
    + tally.refusals.count(refusal => refusal.place.line == line)
}

spec fn due(line: Line) -> Int {
  if line is :blank | :boat(_) | :date(_) { 0 } else { 1 }
}

// The nearest line above `at` that named a boat, or may have been meant to, decides.
spec fn boat_in_force(all: [Line], at: Int) -> Name? {
  decreases at

  match try all.get(at - 1) {
    :boat(name) => name
    :refused(refused) if refused.doubts.boat => none
    :blank | :date(_) | :cut(_) | :refused(_) => boat_in_force(all, at - 1)
  }
}

// Likewise for the date.
spec fn date_in_force(all: [Line], at: Int) -> Date? {
  decreases at

  match try all.get(at - 1) {
    :date(date) => date
    :refused(refused) if refused.doubts.date => none
    :cut(cut) if cut.doubts().date and is_cut_refused(all, at - 1) => none
    :blank | :boat(_) | :cut(_) | :refused(_) => date_in_force(all, at - 1)
  }
}

spec fn is_cut_refused(all: [Line], at: Int) -> Bool {
  boat_in_force(all, at) is none or may_go_on(all, at)
}

// Whether `later` is the next line after `at` that has any words, and starts with a field.
spec fn may_go_on_at(all: [Line], at: Int, later: Int) -> Bool {
  0 <= at < later < all.size
    and all[later] is :refused(refused)
    and refused.doubts.entry_above
    and every between in at + 1..later { all[between] is :blank }
}

spec fn may_go_on(all: [Line], at: Int) -> Bool {
  any later in 0..all.size { may_go_on_at(all, at, later) }
}

spec fn is_from(entry: Entry, file: Str, all: [Line]) -> Bool {
  at = entry.place.line - 1
  entry.place.file == file
    and boat_in_force(all, at) == entry.boat
    and date_in_force(all, at) == entry.date
    and all.get(at) == :cut(Cut {
      column: entry.place.column,
      rope: entry.rope,
      span: entry.span,
      crop: entry.crop,
    })
}

spec fn is_explained(refusal: Refusal, file: Str, all: [Line]) -> Bool {
  at = refusal.place.line - 1
  line = all.get(at) else return false
  refusal.place.file == file and match line {
    :refused(Refused { mistake, .. }) =>
      refusal.place.column == mistake.column and refusal.reason == mistake.reason
    :cut(cut) => refusal.place.column == cut.column and is_cut_refused(all, at)
    :blank | :boat(_) | :date(_) => false
  }
}
