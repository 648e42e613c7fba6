# Notes

## Rules that must always hold
1. A percentage that doesn't say whether it's of the wet or the drained weight is never accepted.
2. An entry never counts if its weights and its stated loss disagree by more than the tolerance, and
   is never refused for a disagreement that's within it.
3. A wet figure is never added to a drained one.
4. No stretch of rope counts twice within the regrowth time, whichever periods its cuts fall in and
   however its name is punctuated. With no regrowth time, or if either cut is undated, it never
   counts twice. Every entry that overlaps another is flagged.
5. Nothing goes missing: each entry is in the totals, is listed with its place and the reason, or is
   among those that the first line gives as outside the period. No weight or span vanishes into a
   boat's name because of the script of its digits.
6. A harvest is never credited to the wrong boat. Each counted entry is paid for exactly once, to
   its own boat, and no other entry is paid for.
7. No weight or span counts if its point might mark thousands. That's a weight in `kg`, or either
   end of a span, written as one or two digits, the first not 0, a point and exactly three digits.
8. With the same tallies, tolerance and regrowth, back-to-back periods add up exactly to the period
   that spans them. No entry is paid twice, or dropped between them.
9. An entry is never totalled under any date but the one in force at its line.
10. The spoilage that an entry gives on its own line is never paid for. Spoilage in a comment or on
    another line isn't taken off, but no entry is paid if the next line that has any words starts
    with one of an entry's fields.

## Other rules
These are the ones that neither SPEC.md nor README.md gives.

### Entries
- An entry may give each field once. Any other word is refused, so that a mistyped `loss` can't skip
  its check. Its figures have to be ASCII, and a unit may have a space before it.
- A span has to end after it starts. Spans that only touch don't overlap.
- A weight of 0 is refused, since it more likely means "not weighed". A drained weight above the wet
  one is refused, whatever the tolerance.
- A loss of 100% of wet or more is refused, and so is spoilage above 100%. A loss may be above 100%
  of drained.
- Spoilage of a weight that's neither given nor can be worked out is refused. Spoilage of one weight
  isn't carried over to the other.
- Worked-out weights and spoilage are rounded for each entry, and half a gram rounds up.

### Refusals
- Refusals are listed in the order that the files were named, and then by line, each with only its
  first fault. A bad line counts among the refused even if it isn't an entry.
- If the word after a percentage's `of` is neither `wet` nor `drained`, the refusal points at that
  word. With no `of`, or nothing after it, it points at the percentage.
- A refusal gives the true loss to three decimals, with "just over" or "just under" if that figure
  would seem to be within the tolerance.
- A wrapped entry is refused at its first word, with the later line's number, unless it has a fault
  of its own or an unknown boat. The later line is refused too, and the two are never joined. Its
  first word has to be just the field's name, so `spoiled:` doesn't count.
- In a refused line, `boat` and `date` are looked for in any part of a word, but not in a comment.
  A boat's name alone, as in `rope A1 0-5m wet 4kg Skua`, isn't taken for a change of boat. Nor is a
  rope's name, such as `Boat1`, in an entry that's refused just because its boat is unknown.

### Boat and date lines
- Nothing but a comment may follow the date on a `date` line.
- So that an entry on the same line isn't swallowed, a boat's name can't have a number with the unit
  `m`, `kg` or `t`, or one that follows `wet` or `drained`, and `rope` can only be its first or last
  word. `Tern 2` and `N-45-T` are names, but `Tern 2T` isn't. That goes for digits of any script,
  and for other forms of letters, as in `４００ｋｇ` or `400㎏`.
- The form of a date gets a boat's name refused in any part of a word, and even if it's no real day.
  The digit that can't follow the word `date` may be of any script.
- In a boat's comment, a time is any colon right between two digits, so `# 2027-04-12` is refused.
  A comment is also refused if just one number comes before a second `#`, as in `# 2 # late`.

### Names
- A name needs a letter or a digit and can't contain `%`, and a rope's can't have a symbol, such as
  `+` or `=`. That goes by the characters as written, so `⑴` alone isn't a name, and `⒜` is a
  symbol.
- Several marks in a row are ignored between a rope's letters, but are a space between a boat's,
  even if they're apostrophes. A space only counts between two letters or two digits.
- Full-width letters and Roman numerals such as `Ⅳ` are plain letters, and an accent is a part of
  its letter. A fraction isn't a part of the number before it, so `A1½` is `A1-1/2`.
- A number in a name counts by its value, in any script's digits. So `A1.05` is `A1.5`, and `A1²`
  is `A12`.
- Case is matched by Unicode's default rules, so the Turkish `IŞIK` and `Işık` are two names.

### Files
- A comment is a line that starts with `#`, or what follows a `#` that stands alone. So `Tern #2` is
  a name.
- Tallies are UTF-8. Outside a comment, a line with other bytes or an invisible character is
  refused. Even in a comment, so is a sign that a file was joined or damaged: a NUL, Ctrl-Z, U+001C
  to U+001E, or a byte-order mark that doesn't start the line.
- Lines end in LF, CR LF or CR, or in a word processor's line break (VT, U+0085, U+2028 or U+2029).
  A page break (FF) ends one too, unless it's beside another line end.

### The report
- Rows and pay lines are in order of name, with A2 before A10. A mark that counts for nothing is
  skipped, so `Oak` comes before `O'Brien`.
- A rope, a boat or a day with no counted entry has no row, and with none at all there are no
  tables.
- A pay line gives a wet or a drained sum just if one of its entries is paid on that weight, even if
  it comes to `0.000`. If it gives both, wet comes first.
