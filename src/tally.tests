import unicode
import ./samples { punctuation }
import ./units { Kg }

pub const any_cut = "rope A1 0-5m wet 4kg"

pub fn read_files(files: [Str]) -> Tally {
  var tally = Tally {}
  for index, text in files { tally.add_file("f{index + 1}", text, 0.5) }
  tally
}

fn Tally.credits(self) -> List<Text> {
  @entries.map(entry => "{entry.place} {entry.boat.text} {entry.rope.text}")
}

fn Tally.reasons(self) -> List<Text> {
  @refusals.map(refusal => "{refusal.place} {refusal.reason}")
}

fn Tally.datings(self) -> List<Text> {
  @entries.map(entry => "{entry.boat.text} {entry.date?.text() else "undated"}")
}

// Whose entry it is

test "an entry belongs to the boat above it, whatever ends the lines" {
  lines: List<Text> = [
    "# Tuesday",
    "boat Tern",
    "rope A1 0-5m wet 4kg",
    "",
    "\u{feff}boat Sea Otter",
    "  rope B2 0-5m drained 3kg  # torn",
  ]

  line_end = each("\n", "\r\n", "\r", "\u{b}", "\u{85}", "\u{2028}", "\u{2029}")
  tally = read_files([lines.join(line_end)])
  expect tally.credits() == ["f1:3:1 Tern A1", "f1:6:3 Sea Otter B2"]
  expect tally.refusals.is_empty()
}

test "a refused entry points at its fault, and reading goes on" {
  tally = read_files([
    """
      boat Tern
      rope A1 0-5m wet 4kg drained 5kg
      rope A2 0-5m
      rope A3 0-5m wet 4kg
      """,
  ])

  expect tally.credits() == ["f1:4:1 Tern A3"]
  expect tally.reasons() == [
    "f1:2:22 the drained weight is more than the wet weight",
    "f1:3:1 the entry needs a wet weight, a drained weight or both",
  ]
}

test "a boat doesn't carry over to the next file" {
  tally = read_files(["boat Tern", "rope A1 0-5m wet 4kg"])
  expect tally.entries.is_empty()
  expect tally.reasons()
    == [`f2:1:1 no boat is named yet; put a line such as "boat Tern" above this one`]
}

test "entries below a bad boat line don't go to the boat before it" {
  bad_line = each(
    "baot Skua",
    "boat",
    "boat: Skua",
    "boat Sk\u{200b}ua",
    "boat Skua A2 0-50m wet 400kg",
    "rope A0 0-5m boat Skua",
    "rope A0 0-5m wet 4kg Boat: Skua",
    "rope A0 0-5m wet 4kgboat Skua",
  )

  tally =
    read_files(["boat Tern\n{bad_line}\nrope A1 0-5m wet 4kg\nboat Puffin\nrope A2 0-5m wet 4kg"])

  expect tally.credits() == ["f1:5:1 Puffin A2"]
  expect tally.reasons()[1..]
    == ["f1:3:1 the boat is unknown, since line 2 may have been meant to change it"]
}

// This takes two slips, and can't be told from a note with no # before it. See NOTES.md.
test "a stray word after an entry is refused, but isn't taken for a change of boat" {
  tally = read_files(["boat Tern\nrope A1 0-5m wet 111kg Skua\nrope B1 0-5m wet 222kg"])
  expect tally.reasons() == [`f1:2:24 expected wet, drained, loss or spoiled, but found "Skua"`]
  expect tally.credits() == ["f1:3:1 Tern B1"]
}

// Each weight says whose it is, so that it can be found after the damage.
const two_boats = """
  boat Tern
  rope A1 0-5m wet 111kg
  boat Skua
  rope B1 0-5m wet 222kg
  rope B2 0-5m wet 333kg
  """

// Checks that each weight that's still written is listed as refused, or else is in an entry that
// isn't the other boat's.
fn expect_no_harm(text: Str) {
  tally = read_files([text])
  for index, line in text.lines() {
    for (weight, other_boat) in [(111, "Skua"), (222, "Tern"), (333, "Tern")] {
      if not line.contains(" {weight}kg") { continue }
      if tally.refusals.any(refusal => refusal.place.line == index + 1) { continue }
      entry = tally.entries.first_where(entry => entry.crop.wet?.weight == Kg(weight))
      expect (text, entry is some(found) and found.boat.text != other_boat) == (text, true)
    }
  }
}

test "no slip of one character loses a weight or gives it to the other boat" {
  for at in 0..two_boats.size {
    for slip in ["", " ", "\n", "x", "1", ":", ",", "%", "\u{200b}"] {
      expect_no_harm(two_boats[..at] + slip + two_boats[at..])
      expect_no_harm(two_boats[..at] + slip + two_boats[at + 1..])
    }
  }
}

test "leaving out one word never loses a weight or gives it to the other boat" {
  words = two_boats.replace("\n", " \n ").split(' ').list()
  for left_out in 0..words.size {
    expect_no_harm(words[..left_out].join(" ") + " " + words[left_out + 1..].join(" "))
  }
}

// A comment on a boat line

test "a boat's number isn't dropped as a comment" {
  tally = read_files(["boat Tern # 1\nrope A1 0-5m wet 4kg\nboat Tern # 2\nrope B1 0-5m wet 4kg"])
  expect tally.credits() == []
  expect tally.reasons()[2]
    == "f1:3:11 this could be the boat's number or a comment; "
      + "take out the space after #, or add a word"
}

test "however a boat's number is set off, its harvest never goes to the boat without one" {
  number = each("2", "12", "２")
  after = each("", ":", "  # late")
  for code in 0x21..0x7f {
    mark = Char(u8(code))
    for between in ["{mark}", " {mark}", "{mark} ", " {mark} ", "\t{mark}\t"] {
      line = "boat Tern{between}{number}{after}"
      tally = read_files(["boat Tern\nrope A1 0-5m wet 4kg\n{line}\nrope B1 0-5m wet 4kg"])
      is_kept_apart = match tally.entries[..] {
        [first, second] => first.boat.key != second.boat.key
        else => not tally.refusals.is_empty()
      }

      expect (line, is_kept_apart) == (line, true)
    }
  }
}

table Piece   | text: Str | is_digit: Bool | is_letter: Bool | is_colon: Bool {
  one         | "1"       | true           | false           | false
  full_width  | "２"      | true           | false           | false
  arabic      | "٣"       | true           | false           | false
  raised      | "²"       | true           | false           | false
  colon       | ":"       | false          | false           | true
  wide_colon  | "："      | false          | false           | true
  comma       | ","       | false          | false           | false
  point       | "."       | false          | false           | false
  plus        | "+"       | false          | false           | false
  number_sign | "№"       | false          | false           | false
  space       | " "       | false          | false           | false
  latin       | "a"       | false          | true            | false
  cyrillic    | "ж"       | false          | true            | false
}

fn is_refused_as_number(comment: Str) -> Bool {
  reasons = read_files(["boat Tern # {comment}"]).reasons()
  expect reasons.all(reason => reason.starts_with("f1:1:11 this could be the boat's number"))
  not reasons.is_empty()
}

test "a boat's comment is refused just if it has a digit, and no letter or time of day" {
  for a in Piece.all {
    for b in Piece.all {
      for c in Piece.all {
        for d in Piece.all {
          pieces = [a, b, c, d]
          comment = "{a.text}{b.text}{c.text}{d.text}"
          has_time =
            (a.is_digit and b.is_colon and c.is_digit) or (b.is_digit and c.is_colon and d.is_digit)
          has_letter = pieces.any(piece => piece.is_letter)
          may_be_number = pieces.any(piece => piece.is_digit) and not has_letter and not has_time
          expect (comment, is_refused_as_number(comment)) == (comment, may_be_number)
        }
      }
    }
  }
}

test "no mark inside a boat's number lets it be dropped as a comment, but a colon" {
  for mark in punctuation() {
    is_colon = mark is ':' | '：' | '﹕' | '︓'
    expect (mark, is_refused_as_number("1{mark}000")) == (mark, not is_colon)
  }
}

expect is_refused_as_number("2027-04-13")

test "a second # doesn't hide a boat's number" {
  expect is_refused_as_number(each("2 # late", "2 # 06:30", "(2)#late", "# 2", "1,000 # 2"))
}

test "a comment that can't be a number leaves a boat's name alone" {
  comment =
    each("#", "# late", "# 3 crew", "# trip 2", "# 06:30", "# on 2027-01-06", "# 2nd", "# ?")
  tally = read_files(["boat Tern {comment}\nrope A1 0-5m wet 4kg # 2"])
  expect (tally.credits(), tally.reasons()) == (["f1:2:1 Tern A1"], [])
}

// Where a comment ends, and what it may hide

test "bytes that aren't UTF-8 only matter outside a comment" {
  var tally = Tally {}
  latin_o: [u8; 1] = [0xf8]
  tally.add_file("f", concat(["boat Tern # ", latin_o, "\nrope S", latin_o, " 0-5m wet 4kg"]), 0.5)
  expect tally.reasons() == ["f:2:6 this word has a character that's invisible or isn't UTF-8"]
}

test "a page break ends a comment, and only adds a line where it parts two" {
  (text, line) = each(
    ("boat Tern\n# page 1\u{c}boat Skua\nrope B1 0-5m wet 4kg", 4),
    ("boat Tern\r\n# page 1\r\n\u{c}boat Skua\r\nrope B1 0-5m wet 4kg", 4),
    ("boat Tern\n# page 1\u{c}\nboat Skua\nrope B1 0-5m wet 4kg", 4),
    ("boat Tern\n# page 1\n\u{c}\nboat Skua\nrope B1 0-5m wet 4kg", 5),
  )

  expect read_files([text]).credits() == ["f1:{line}:1 Skua B1"]
}

test "a comment doesn't hide the mark where another file was joined on" {
  tally = read_files(["boat Tern\n# torn\u{feff}boat Skua\nrope B1 0-5m wet 4kg"])
  expect tally.reasons() == [
    "f1:2:7 this word has a character that's invisible or isn't UTF-8",
    "f1:3:1 the boat is unknown, since line 2 may have been meant to change it",
  ]
}

// Each of these is two_boats with a comment, and only `mark` between that and the next line.
fn with_comment_before_each_line(mark: Char) -> List<Text> {
  lines = two_boats.lines()
  var texts = List<Text>()
  for at in 1..lines.size {
    for comment in [" # torn", " #", "\n# torn", "\n#torn"] {
      texts.push("{lines[..at].join("\n")}{comment}{mark}{lines[at..].join("\n")}")
    }
  }

  texts
}

fn Tally.owners(self) -> List<Text> { @entries.map(entry => "{entry.boat.text} {entry.rope.text}") }

const true_owners: List<Text> = ["Tern A1", "Skua B1", "Skua B2"]

// These come from Unicode's tables, and not from the program's list.
fn is_line_break(c: Char) -> Bool {
  c.is_space() and c != '\t' and unicode.category(c) is not :space_separator
}

test "a comment ends at any white space that isn't a gap within a line" {
  for code in 0..0x1_0000 {
    mark = Char.of(u32(code)) else continue
    if not is_line_break(mark) { continue }
    for text in with_comment_before_each_line(mark) {
      tally = read_files([text])
      expect (text, tally.owners(), tally.reasons()) == (text, true_owners, [])
    }
  }
}

test "a comment never hides that a file was joined or damaged" {
  mark = each('\u{feff}', '\u{0}', '\u{1a}', '\u{1c}', '\u{1d}', '\u{1e}')
  for text in with_comment_before_each_line(mark) {
    tally = read_files([text])
    expect (text, tally.refusals.is_empty()) == (text, false)
    expect tally.owners().all(owner => true_owners.has(owner))
  }
}

// Wrapped entries

test "wherever an entry is wrapped, no part of it is accepted" {
  words = each(
    "rope A1 0-50m wet 400kg drained 340kg loss 15% of wet spoiled 4% of drained",
    "rope A1 0-50 m DRAINED 340 kg Spoiled 40 % of wet Loss 15 % of wet Wet 0.4 t",
  )
    .words()
    .list()

  gap = each("\n", "\r\n\t", " # note\n\n# more\n  ", "\u{2028}\u{feff}")
  for at in 1..words.size {
    text = "boat Tern\n{words[..at].join(" ")}{gap}{words[at..].join(" ")}"
    expect (text, read_files([text]).credits()) == (text, [])
  }
}

test "a wrapped entry with no boat keeps that reason" {
  expect read_files(["{any_cut}\nloss 5% of wet"]).reasons()[0]
    == `f1:1:1 no boat is named yet; put a line such as "boat Tern" above this one`
}

test "a line that doesn't start with a field leaves the entry above it alone" {
  next = each(
    "spoiled: 40% of wet",
    "and spoiled 40% of wet",
    "40% of wet",
    "# wet",
    "date 2027-04-12\nwet",
  )
  expect read_files(["boat Tern\n{any_cut}\n{next}"]).credits() == ["f1:2:1 Tern A1"]
}

// Dates

test "a date holds until the next one in its file, whatever the boat" {
  tally = read_files([
    """
      boat Tern
      {any_cut}
      date 2027-04-12  # neap tide
      {any_cut}
      boat Skua
      {any_cut}
      DATE 2027-04-11
      {any_cut}
      """,
    "boat Puffin\n{any_cut}",
  ])

  expect tally.reasons() == []
  expect tally.datings()
    == ["Tern undated", "Tern 2027-04-12", "Skua 2027-04-12", "Skua 2027-04-11", "Puffin undated"]
}

test "a line that puts the boat in doubt is refused at its fault, and ends the date" {
  (line, reason) = each(
    ("date 12/04/2027", `6 expected a date such as 2027-04-12, but found "12/04/2027"`),
    ("date 2027-02-29 Skua", `6 expected a date such as 2027-04-12, but found "2027-02-29"`),
    ("date 2100-01-01", `6 expected a date such as 2027-04-12, but found "2100-01-01"`),
    ("date # 2027-04-13", "5 expected a date such as 2027-04-12, but the line ends"),
    ("date 2027-04-13 Skua", `17 expected the end of the line, but found "Skua"`),
    ("daet", `1 expected a line that starts with "boat", "date" or "rope", but found "daet"`),
    ("boat", "5 expected the boat's name, but the line ends"),
    ("rope A1 0-5m boat", `14 expected wet, drained, loss or spoiled, but found "boat"`),
  )

  tally = read_files(["boat Tern\ndate 2027-04-12\n{line}\n{any_cut}\nboat Skua\n{any_cut}"])
  expect tally.datings() == ["Skua undated"]
  expect tally.reasons() == [
    "f1:3:{reason}",
    "f1:4:1 the boat is unknown, since line 3 may have been meant to change it",
  ]
}

test "a good date line doesn't end a doubt about the boat" {
  tally = read_files(["boat Tern\ndate\ndate 2027-04-12\n{any_cut}\nboat Skua\n{any_cut}"])
  expect tally.datings() == ["Skua 2027-04-12"]
}

test "a refused entry ends the date only if it mentions one, and keeps the boat" {
  (line, date) = each(
    ("rope A2 0-5m wet 4kg date 2027-04-13", "undated"),
    ("rope A2 0-5m wet 4kgDate 2027-04-13", "undated"),
    ("rope Update 0-5m", "undated"),
    ("rope A2 0-5m", "2027-04-12"),
    ("rope A2 0-5m # update later", "2027-04-12"),
  )

  tally = read_files(["boat Tern\ndate 2027-04-12\n{line}\n{any_cut}\ndate 2027-04-14\n{any_cut}"])
  expect tally.datings() == ["Tern {date}", "Tern 2027-04-14"]
}

test "a sound entry that mentions a date only ends it if it's refused for want of a boat" {
  cut = "rope Update 0-5m wet 4kg"
  expect read_files(["date 2027-04-12\nboat Tern\n{cut}\n{any_cut}"]).datings()
    == ["Tern 2027-04-12", "Tern 2027-04-12"]
  expect read_files(["date 2027-04-12\n{cut}\nboat Tern\n{any_cut}"]).datings() == ["Tern undated"]
}

// The days differ by more than one slip, and each weight says whose it is.
const two_days = """
  date 2027-04-12
  boat Tern
  rope A1 0-5m wet 111kg
  date 2028-05-23
  rope B1 0-5m wet 222kg
  boat Skua
  date 2027-04-12
  rope B2 0-5m wet 333kg
  """

test "no slip of one character leaves an entry with the date of the entries before it" {
  for at in 0..two_days.size {
    for slip in ["", " ", "\n", "x", "1", ":", "-", "%", "\u{200b}"] {
      for rest in [two_days[at..], two_days[at + 1..]] {
        text = two_days[..at] + slip + rest
        for entry in read_files([text]).entries {
          for (weight, other_day) in [(222, "2027-04-12"), (333, "2028-05-23")] {
            is_misdated = entry.crop.wet?.weight == Kg(weight) and entry.date?.text() == other_day
            expect (text, is_misdated) == (text, false)
          }
        }
      }
    }
  }
}

test "dates have the limits that README.md gives" {
  (line, dating) = each(
    ("boat Skua 13/04/2027", "Skua 13/04/2027 2027-04-12"),
    ("boat Skua date: 13/04/2027", "Skua date: 13/04/2027 2027-04-12"),
    ("boat Skua ２０２７-０４-１３", "Skua ２０２７-０４-１３ 2027-04-12"),
    ("boat Skua date April 13", "Skua date April 13 2027-04-12"),
    ("boat Skua # date 2027-04-13", "Skua 2027-04-12"),
    ("date 2027-12-04", "Tern 2027-12-04"),
  )

  expect read_files(["boat Tern\ndate 2027-04-12\n{line}\n{any_cut}"]).datings() == [dating]
}
