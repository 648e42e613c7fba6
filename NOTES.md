# Notes

## Open questions
- **Should `boat Tern # 1,000 # late` be refused?** `# 1000 # late` is. But the rule for `1,000` is
  about a comment with no letter, and this one has some. So it names Tern, as `# 1,000 late` does.

## Rules that must always hold
1. A percentage that doesn't say whether it's of the wet or the drained weight is never accepted.
2. An entry never counts if its weights and its stated loss disagree by more than my tolerance, and
   is never refused for a disagreement that's within it.
3. A wet figure is never added to a drained one.
4. No stretch of rope counts twice within the regrowth time, whichever periods its cuts fall in and
   however its name is punctuated. With no regrowth time, or if either cut is undated, it never
   counts twice. Every entry that overlaps another is flagged.
5. Nothing goes missing: each entry is in the totals, is listed with its place and the reason, or is
   among those that the first line gives as outside the period.
6. A harvest is never credited to the wrong boat.
7. No weight or span counts if its point might mark thousands. That's a weight in `kg`, or either
   end of a span, written as one or two digits, the first not 0, a point and exactly three digits.
8. With the same tallies, tolerance and regrowth, back-to-back periods add up exactly to the period
   that spans them. No entry is paid twice, or dropped between them.
9. An entry is never totalled under any date but the one in force at its line.
10. Each counted entry is paid for exactly once, to its own boat, and no other entry is paid for.
11. No spoiled weight is paid for.
12. No weight or span vanishes into a boat's name because of the script of its digits.
13. No entry is paid if the next line starts with one of an entry's fields.

## Other rules
- `loss` and `spoiled` are the only percentages. Any other word is refused, so that a mistyped
  `loss` can't skip its check.
- If the word after a percentage's `of` is neither `wet` nor `drained`, the refusal points at that
  word. With no `of`, or nothing after it, it points at the percentage.
- A weight of 0 is refused, since it more likely means "not weighed".
- A drained weight above the wet one is refused, whatever the tolerance.
- A loss of 100% of wet or more is refused, and so is spoilage above 100%. A loss may be above 100%
  of drained.
- Spoilage of a weight that's neither given nor can be worked out is refused. Spoilage of one weight
  isn't carried over to the other.
- Worked-out weights and spoilage are rounded to the nearest gram for each entry, with halves up.
- A refusal gives the true loss to three decimals, with "just over" or "just under" if that figure
  would seem to be within the tolerance.
- A field may be given once in an entry, and a unit may have a space before it.
- A span has to end after it starts. Spans that only touch don't overlap.
- All overlapping entries stay out, even exact copies.
- A refused entry holds out no other, and is listed with only its first fault. But overlaps are
  found before a period is applied, so an undated entry that overlaps is listed as overlapping, and
  holds out the other.
- An entry that may go on at a later line is refused at its first word, with that line's number,
  unless it has a fault of its own or an unknown boat. The later line is refused too, and the two
  are never joined. Its first word has to be just the field's name, so `spoiled:` doesn't count.
- An overlapping entry is listed with one of the entries that it overlaps.
- After a refused line that may have been meant to name a boat (it doesn't start with `rope`, or has
  `boat` anywhere in it), entries are refused until the next good `boat` line. Such a line counts
  among the refused. Any other refused line leaves the boat as it was, even
  `rope A1 0-5m wet 4kg Skua`.
- A refused line that puts the boat in doubt, as a bad `date` line does, also leaves the entries
  below undated until the next good `date` line. So does a `rope` line with `date` anywhere in it,
  whatever it's refused for. Neither `boat` nor `date` is looked for in a comment.
- Good `boat` and `date` lines don't disturb each other, so a good `date` line doesn't end a doubt
  about the boat.
- A date, in a tally or an option, is a real day from 2000 to 2099, written like `2027-04-12` in
  ASCII. Nothing but a comment may follow it on a `date` line.
- A boat's name is refused if any part of a word has that form, real day or not. It's also
  refused at a word that starts with a digit, of any script, if the word before is just `date`, in
  any case.
- Refusals are listed in the order that the files were named, and then by line.
- There's no list of ropes or boats, and no stricter form for a boat's name or a comment than these
  rules give. So `boat Skua A2 0-50 400kgs`, which has no well-written figure, names a boat.
- A name can't contain `%`. So that an entry on the same line isn't swallowed, a boat's name can't
  have a number with the unit `m`, `kg` or `t`, or one that follows `wet` or `drained`, and `rope`
  can only be its first or last word. `Tern 2` and `N-45-T` are names, but `Tern 2T` isn't. That
  goes for digits of any script, and for other forms of letters, as in `４００ｋｇ` or `400㎏`. An
  entry's own figures have to be ASCII.
- A comment is a line that starts with `#`, or what follows a `#` that stands alone. So `Tern #2` is
  a name.
- A `boat` line is refused if its comment has a digit and no letter, unless a colon stands right
  between two digits. So `# 1,000` and `# 2027-04-12` are refused, and `# 06:30` and `# 3 crew`
  aren't. It's also refused if just one number comes before a second `#`, as in `# 2 # late`.
- Tallies are UTF-8. Outside a comment, a line with other bytes or an invisible character is
  refused. Even in a comment, so is a sign that a file was joined or damaged: a NUL, Ctrl-Z, U+001C
  to U+001E, or a byte-order mark that doesn't start the line.
- Lines end in LF, CR LF or CR, or in a word processor's line break (VT, U+0085, U+2028 or U+2029).
  A page break (FF) ends one too, unless it's beside another line end.
- In a rope's name, punctuation between two letters counts for nothing, even several marks in a row.
- In a boat's name, only a lone `'`, `’`, `‘` or `＇` between two letters does. So `O'Brien` is
  `OBrien`, and isn't `O Brien`.
- Any other punctuation in a name counts as a space, and a space only counts between two letters or
  two digits. So the boat `Sea-Otter` is `Sea Otter`, but `1-12` isn't `11-2`.
- Full-width letters and Roman numerals such as `Ⅳ` are plain letters, and an accent is a part of
  its letter.
- In a name, a character that stands for letters or digits with their punctuation matches as they do
  when typed out. So `A⑴` is `A(1)`, `coŀla1` is `col·la1`, and `A1½` is `A1-1/2`.
- A number in a name counts by its value, in any script's digits. So `A1.05` is `A1.5`, and `A1²`
  is `A12`.
- Case is matched by Unicode's default rules, so the Turkish `IŞIK` and `Işık` are two names.
- A name needs a letter or a digit, and a rope's can't have a symbol, such as `+` or `=`. That
  goes by the characters as written, so `⑴` alone isn't a name, and `⒜` is a symbol.
- Rows are in order of name, with A2 before A10. A mark that counts for nothing is skipped, so `Oak`
  comes before `O'Brien`.
- A rope, a boat or a day with no counted entry has no row, and with none at all there are no
  tables.
- An entry that gives spoilage, even 0%, is paid on the weight that it's a share of, less the
  spoilage as the tables round it. Any other is paid on its drained weight, given or worked out, or
  else on its wet weight.
- `--pay` lists the boats as the tables by boat do, and then `All boats`. A line gives a wet or a
  drained sum just if one of its entries is paid on that weight, even if it comes to `0.000`. If
  it gives both, wet comes first.
