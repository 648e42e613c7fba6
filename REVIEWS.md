# Reviews

## 2027-01-06, at 65b4be4

One small bug, and some gaps for the owner. No wrong sum, lost entry, panic or slow run was found.

### What I tried
- 4,000 random runs against a model written from README.md, NOTES.md and the ticket, with several
  files, mixed spellings, losses at the edge of the tolerance, regrowth, periods and `--pay`. The
  counts, the lines listed, the pay lines and the exit codes all agreed.
- Each assigned Unicode character in names, figures and comments, and odd dates and options.
- A file named twice, reached by a link or a pipe, cut short at each byte, or in UTF-16. A report
  fed back in, a full disk, and figures at the limit.
- 300,000 entries in 20,000 files, lines of 10 MB, and 30 MB of random bytes. Each took under 2 s.

### Bugs
**1. A space beside a symbol gives one boat two rows and two pay lines.** With `--pay`:

    boat Sea + Sky
    rope A1 0-50m drained 100kg
    boat Sea+Sky
    rope A2 0-50m drained 200kg

This should be one boat, paid for 300.000 kg drained, since NOTES.md says that in a name "a space
only counts between two letters or two digits". `Sea & Sky` and `Sea&Sky` are one boat. The program
exits with 0, has two rows in each table by boat, and ends:

    Sea + Sky: 100.000 kg drained
    Sea+Sky: 200.000 kg drained
    All boats: 300.000 kg drained

`Tern ⛵` and `Tern⛵` are split too. The harm is small, since both lines show and their sum is right.

### Gaps for the owner to decide
I ran each of these. None breaks a written rule, but each could make a payment wrong. The exit code
is 0 unless it's given.

**Not in README.md's "What it can't catch":**
1. **Spoilage can raise the weight that's paid for.** `wet 400kg drained 340kg` pays 340 kg drained,
   and adding `spoiled 10% of wet` makes it 360 kg wet. A wet weight that's worked out has no
   bound: `drained 340kg loss 99% of wet spoiled 0% of wet` pays 34,000 kg wet. The ticket asks for
   this. It matters if wet and drained fetch one price, as it does for a line with two sums, which
   is NOTES.md's open question.
2. **Spoilage that isn't on its entry's line is paid for.** If an email wraps
   `rope A1 0-50m drained 340kg spoiled 40% of drained` before `spoiled`, the second line is refused
   (exit code 1), but the entry is paid 340 kg, not 204 kg. Spoilage in a comment gets no warning.
3. **Nor does a file that's cut short after a whole field.** Cut after `340kg`, that entry is paid
   340 kg. A missing last line end is the only sign, and isn't reported.
4. **A remark that starts with "Boat" names a boat.** The entries below `Boat returned for fuel` are
   paid to `returned for fuel`.
5. **Periods that share a day both pay for it.** An entry of 2027-04-18 is paid by a run with
   `--to 2027-04-18`, and again by one with `--from 2027-04-18`.
6. **A refused entry affects nothing else** (exit code 1, and settled in earlier tickets). A span
   that two boats claim is paid to one if the other's line has a slip. After the refused
   `rope A1 0-5m wet 4kg Skua 2027-04-19`, entries keep the boat and the date from above.

**Already given there,** and still so:

7. **The wrong week.** The entries below `boat Skua # date 2027-04-19` or
   `boat Skua date: 19/04/2027` are paid under the date above. One that's dated `2027-12-04` for
   `2027-04-12` only adds to the number outside the period, and with `--regrowth 30` a copy of an
   entry under that date counts as a second cut.
8. **The wrong boat.** `boat Tern # A` and `boat Tern # B` share a pay line, and so do
   `Tern # no. 1` and `Tern # no. 2`. A `boat` line that `cat` joins to a comment is lost. In both
   cases no odd row gives it away. `boat Skua A2 0-50 400kgs` swallows its entry.
9. **A span paid twice,** as `A1` and `A1/A2`, or with a Cyrillic `А`. So is one written as `A-1`
   and `Aー1`, with the long-vowel mark that a Japanese keyboard gives for the hyphen key.
10. **A weight a thousand times too light.** `120.000kg` is paid as 120 kg.
