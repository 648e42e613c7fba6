# Reviews

## 2027-01-06, at 65b4be4

One small bug, and some gaps for the owner. No wrong sum, lost entry, panic or slow run was found.

### What I tried
- 4,000 random runs against a model written from README.md, NOTES.md and the ticket, with several
  files, mixed spellings, losses at the edge of the tolerance, regrowth, periods and `--pay`. The
  counts, the lines listed, the pay lines and the exit codes all agreed.
- Each assigned Unicode character in names, figures and comments, and odd dates and options.
- A file named twice, reached by a link or a pipe, cut short at each byte, or in UTF-16. A report
  fed back in, a full disk, and figures at the limit.
- 300,000 entries in 20,000 files, lines of 10 MB, and 30 MB of random bytes. Each took under 2 s.

### Bugs
**1. A space beside a symbol gives one boat two rows and two pay lines.** With `--pay`:

    boat Sea + Sky
    rope A1 0-50m drained 100kg
    boat Sea+Sky
    rope A2 0-50m drained 200kg

This should be one boat, paid for 300.000 kg drained, since NOTES.md says that in a name "a space
only counts between two letters or two digits". `Sea & Sky` and `Sea&Sky` are one boat. The program
exits with 0, has two rows in each table by boat, and ends:

    Sea + Sky: 100.000 kg drained
    Sea+Sky: 200.000 kg drained
    All boats: 300.000 kg drained

`Tern ⛵` and `Tern⛵` are split too. The harm is small, since both lines show and their sum is right.

### Gaps for the owner to decide
I ran each of these. None breaks a written rule, but each could make a payment wrong. The exit code
is 0 unless it's given.

**Not in README.md's "What it can't catch":**
1. **Spoilage can raise the weight that's paid for.** `wet 400kg drained 340kg` pays 340 kg drained,
   and adding `spoiled 10% of wet` makes it 360 kg wet. A wet weight that's worked out has no
   bound: `drained 340kg loss 99% of wet spoiled 0% of wet` pays 34,000 kg wet. The ticket asks for
   this. It matters if wet and drained fetch one price, as it does for a line with two sums, which
   is NOTES.md's open question.
2. **Spoilage that isn't on its entry's line is paid for.** If an email wraps
   `rope A1 0-50m drained 340kg spoiled 40% of drained` before `spoiled`, the second line is refused
   (exit code 1), but the entry is paid 340 kg, not 204 kg. Spoilage in a comment gets no warning.
3. **Nor does a file that's cut short after a whole field.** Cut after `340kg`, that entry is paid
   340 kg. A missing last line end is the only sign, and isn't reported.
4. **A remark that starts with "Boat" names a boat.** The entries below `Boat returned for fuel` are
   paid to `returned for fuel`.
5. **Periods that share a day both pay for it.** An entry of 2027-04-18 is paid by a run with
   `--to 2027-04-18`, and again by one with `--from 2027-04-18`.
6. **A refused entry affects nothing else** (exit code 1, and settled in earlier tickets). A span
   that two boats claim is paid to one if the other's line has a slip. After the refused
   `rope A1 0-5m wet 4kg Skua 2027-04-19`, entries keep the boat and the date from above.

**Already given there,** and still so:

7. **The wrong week.** The entries below `boat Skua # date 2027-04-19` or
   `boat Skua date: 19/04/2027` are paid under the date above. One that's dated `2027-12-04` for
   `2027-04-12` only adds to the number outside the period, and with `--regrowth 30` a copy of an
   entry under that date counts as a second cut.
8. **The wrong boat.** `boat Tern # A` and `boat Tern # B` share a pay line, and so do
   `Tern # no. 1` and `Tern # no. 2`. A `boat` line that `cat` joins to a comment is lost. In both
   cases no odd row gives it away. `boat Skua A2 0-50 400kgs` swallows its entry.
9. **A span paid twice,** as `A1` and `A1/A2`, or with a Cyrillic `А`. So is one written as `A-1`
   and `Aー1`, with the long-vowel mark that a Japanese keyboard gives for the hyphen key.
10. **A weight a thousand times too light.** `120.000kg` is paid as 120 kg.

## 2027-01-06, a second look, at 3a390b8

Five small bugs, and more gaps for the owner. Three of the bugs make a payment wrong with exit code
0, but only on unusual text. Crews are likeliest to meet the fourth. No wrong sum, panic or slow run
was found. The code hasn't changed since the review above, so its findings stand.

### What I tried
- 2,000 random runs against a model of what's printed: every cell of the six tables, their order and
  alignment, and the line, column and wording of 6,264 refusals for a loss, with mixed spaces and
  line ends. All agreed, as did the output and exit codes of the 20 given cases.
- 51,627 pairs of rope names that Unicode treats as alike, and some 80 names, comments and entries
  that I wrote by hand.
- Closed, slow and non-blocking streams, a terminal, signals while reading and writing, a limit on
  file size, odd file names, a loop of links, and repeated or empty options.
- 300,000 entries with accented names, 300,000 refusals, 400,000 accents on one letter, and five
  million blank lines. Each took under 2 s, and the last took the most memory, 636 MB.

### Bugs, worst first
Each was run with `--pay`.

**1. Two boats are paid as one if the number after `#` has a comma or a point.**

    boat Tern # 1,000
    rope A1 0-50m drained 100kg
    boat Tern # 2,000
    rope A2 0-50m drained 200kg

Both `boat` lines should be refused, as `boat Tern # 1000` is, since NOTES.md refuses one "whose
comment is just a number". The program exits with 0 and pays `Tern: 300.000 kg drained`, with no odd
row to give it away. `# 1.5` and `# 2.5` do the same.

**2. An entry on a `boat` line goes missing if its digits aren't ASCII.**

    boat Tern A2 ０-５０m wet ４００kg
    rope A1 0-50m drained 100kg

The first line should be refused, as it is with ASCII digits. NOTES.md says that a boat's name can't
have a number with the unit `m` or `kg`, or one that follows `wet`, and that a number in a name may
be in any script's digits. The program exits with 0 and says `1 counted, 0 refused`. The 400 kg is
neither paid nor listed, and the 100 kg goes to the boat `Tern A2 ０-５０m wet ４００kg`.
Arabic-Indic digits do the same.

**3. A span is paid twice if one character holds both a rope's number and its punctuation.**

    boat Tern
    rope A(1) 0-50m wet 400kg
    rope A⑴ 0-50m wet 400kg

These should overlap, since a number in a name counts by its value, and `A(1)` and `A①` are both A1.
The program exits with 0 and pays `Tern: 800.000 kg wet`. It also pays for both `A1.` and `A⒈`, and
for both `col·la1` and `coŀla1` (U+0140), against rule 4 in NOTES.md.

**4. A percentage that names its weight is refused for not naming it.**

    boat Tern
    rope A1 0-50m wet 400kg loss 15% of wet, spoiled 4% of drained

The fault is the comma, so the refusal should point at `wet,`: SPEC.md asks for the place and the
reason. The program exits with 1, points at `15%`, and asks for words that are already there:

    stdin:2:30: 15% doesn't say which weight it's a share of; add "of wet" or "of drained"

It says the same of `of wet.` at the end of a line, and of `of wet# note`.

**5. A good boat's name is refused if its accent is typed by itself.** In `boat Tern 2 Ťuk`, write
`Ť` as `T` and then U+030C. It should be accepted, as it is with the one character U+0164, since
NOTES.md says that "an accent is a part of its letter". The program exits with 1, says
`a boat's name can't hold a span or a weight`, and refuses the entries below.

### Gaps for the owner to decide
I ran each of these, and each gives exit code 0. None is in the review above.

1. **Nothing checks a weight unless the entry has both weights and a loss.** `drained 340t`, a slip
   for `340kg`, pays 340,000 kg for 50 m of rope. `wet 400kg drained 34kg` pays 34 kg.
   `wet 400kg loss 0.15% of wet`, with a fraction for 15%, pays 399.4 kg and not 340 kg.
2. **An empty file isn't reported,** so a tally that failed to copy leaves its boat unpaid. Nor is a
   piped tally that's ignored because a file is named too. The report doesn't say what it read.
3. **The last of a repeated option wins.** `--from 2027-04-12 --from 2027-04-18`, a slip for `--to`,
   pays for everything from the 18th on. The `Period` line does show it.
4. **More boats that share a pay line:** `SF # 12-34` and `SF # 12-35`, `Tern # 2a` and `Tern # 2b`,
   and `Tern # 1, morning` and `Tern # 2, morning`.
5. **More boats that get two pay lines:** `Mary's` and `Mary´s` or `Maryʼs`, `M.V. Tern` and
   `MV Tern`, `Tern` and `Tern #morning`, and `Ελένη` and `ΕΛΕΝΗ`, as Greek capitals drop accents.
6. **A boat may be named `All boats`,** as on a shared tally. Two pay lines then have that label.
7. **Zero-padded figures get past the rule for thousands,** as its wording allows. `01.200kg` is
   paid as 1.2 kg.
8. **"In order of name" isn't a dictionary's order.** `Éider` comes after `Zoe`, so its row may be
   far from a stray `Eider`, and easy to miss.
