// Splits a line of a tally into words that remember where they were.
import unicode

// Why a line can't be used. Columns count characters, from 1.
pub data Mistake { column: Int, reason: Text }

// `lower` is for matching keywords and units, which may be written in any case.
pub data Word { text: Text, lower: Text, column: Int }

// `text` is what follows the #, and `column` is where the # is.
pub data Comment { text: Text, column: Int }

// The words of one line, and how many of them have been read.
pub type Words {
  pub readonly all: List<Word>,
  pub readonly at: Size = 0,
  pub readonly comment: Comment?,
  end_column: Int,
} where at <= all.size

// A comment is a line that starts with #, or the rest of a line after a # that stands alone. Any
// other # is kept, so that "boat Tern #2" isn't taken for "boat Tern".
pub fn Words.new(line: Str) -> Words {
  var all = List<Word>(), comment: Comment? = none, rest = line, column = 1, end_column = 1
  loop {
    (gap, from_word) = unicode.split_prefix_where(rest, c => c.is_space())
    (text, after) = unicode.split_prefix_where(from_word, c => not c.is_space())
    if text.is_empty() { break }
    column += gap.char_count()
    if text == "#" or (all.is_empty() and text.starts_with("#")) {
      (skipped, from_seam) = unicode.split_prefix_where(from_word, c => not is_seam(c))
      comment = Comment { text: skipped.trim_prefix("#"), column }
      column += skipped.char_count()
      rest = from_seam
    } else {
      all.push(Word { text, lower: text.lower_ascii(), column })
      column += text.char_count()
      end_column = column
      rest = after
    }
  }

  Words { all, comment, end_column }
}

// A byte-order mark, an end-of-file mark, a separator or a NUL shows where a file was joined to
// another or damaged. A comment stops there, so that the line is refused for that character, and
// what follows isn't dropped in silence.
fn is_seam(c: Char) -> Bool { c is '\u{feff}' | '\u{1a}' | '\u{1c}'..='\u{1e}' | '\u{0}' }

pub fn Words.next(edit self) -> Word? {
  word = try @all.get(@at)
  @at += 1
  word
}

// Moves past the next word only if it's `keyword`.
pub fn Words.accept(edit self, keyword: Str) -> Bool {
  if @at == @all.size or @all[@at].lower != keyword { return false }
  @at += 1
  true
}

// `wanted` describes the word, for the message if the line has ended.
pub fn Words.demand(edit self, wanted: Str) -> Word {
  @next() else fail Mistake { column: @end_column, reason: "expected {wanted}, but the line ends" }
}

// `keyword` may be a part of a word, as when files are joined and the first has no final line end.
pub fn Words.mentions(self, keyword: Str) -> Bool { @all.any(word => word.lower.contains(keyword)) }

// The word as it would be with ASCII digits, and with plain letters for the likes of full-width
// ones.
pub fn Word.plain(self) -> Word {
  if @text.is_ascii() { return self }
  var text = ""
  for c in unicode.nfkc(@text).chars {
    if unicode.digit_value(c) is some(value) { text.add_int(value) } else { text.push_char(c) }
  }

  Word { text, lower: text.lower_ascii(), column: @column }
}

pub fn Word.mistake(self, reason: Str) -> Mistake { Mistake { column: @column, reason } }

pub fn Word.unexpected(self, wanted: Str) -> Mistake {
  @mistake("expected {wanted}, but found \"{@text}\"")
}

// An invisible character would make two names that look alike differ, and hide an overlap. So would
// U+FFFD, which stands in for bytes that weren't UTF-8.
pub fn Words.check_readable(self) {
  for word in @all {
    if word.text.char_list().any(c => is_unreadable(c)) {
      fail word.mistake("this word has a character that's invisible or isn't UTF-8")
    }
  }
}

fn is_unreadable(c: Char) -> Bool {
  c == '\u{fffd}' or c.is_unsafe_to_print() or unicode.is_default_ignorable(c)
}
