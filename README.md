# longline

longline is a terminal command for a seaweed farm's bookkeeper. It reads the tallies in which boat
crews write down what they cut, totals the harvest by rope, by boat and by date, and gives the
weight to pay each boat for.

It keeps wet and drained weights apart. It leaves out an entry that fails its checks, and tells you
where it is and why. Those catch a percentage that doesn't say which weight it's a share of, weights
that disagree with their stated loss, and a stretch of rope that two entries both claim.

## A week's pay

Build the program once, from this folder. That writes it to `tmp/main`.

    stet build

Then name all of the season's files, and give the week and the days that a rope takes to regrow:

    tmp/main --pay --regrowth 30 --from 2027-04-12 --to 2027-04-18 examples/season/*.tally

The report begins like this, and its tables cover just that week:

    Entries: 2 counted, 0 refused, 0 overlapping, 3 outside the period
    Tolerance for losses, in percentage points: 0.5
    Regrowth, in days: 30
    Period: from 2027-04-12 to 2027-04-18

It ends with the weight to pay each boat for:

    Weight to pay for
    Skua: 630.000 kg drained
    Tern: 360.000 kg drained
    All boats: 990.000 kg drained

Before you pay, check that the first line says `0 refused, 0 overlapping`. If it doesn't, the
entries that are listed below it aren't paid for, so have their tallies corrected and run it again.
Start each week on the day after the last one ended, and read [Limits](#limits) once, for the
mistakes that the program can't catch.

- **`--pay`** adds the pay lines, if any entry counts. An entry that gives spoilage, even 0%, is
  paid on the weight that the spoilage is a share of, less the spoilage to the nearest gram. Any
  other is paid on its drained weight, given or worked out, or else on its wet weight. Wet and
  drained are never added, so a line may have two sums, as in
  `Tern: 400.000 kg wet and 340.000 kg drained`. They're for different entries, so pay for both.
- **`--regrowth DAYS`** lets two entries that share rope both count, if both are dated and they're
  at least that many days apart. Otherwise, or without the option, they overlap.
- **`--from DATE` and `--to DATE`** include their own days, and either may be given alone. Overlaps
  are found first, among all the entries. Of those that would count, one that's dated outside the
  period is neither totalled nor listed, and an undated one is refused.
- **`--tolerance POINTS`** is how many percentage points a stated loss may be off by. It's 0.5 by
  default, which lets a crew round to a whole percent.

Refusals and overlaps are listed whatever their dates. With the same files, tolerance and regrowth,
the weeks add up exactly to the period that spans them. If you name no file, the program reads one
tally from standard input.

The exit code is 0 if nothing was refused or overlaps, and 1 if something was or does. It's 2 if
there's no report, as with a bad option or a file that can't be read, and 3 if the report couldn't
be written.

## Reading the report

These two tallies have mistakes on purpose, and [examples/report.txt](examples/report.txt) is what
this command prints for them:

    tmp/main examples/tern.tally examples/sea-otter.tally

After the heading come the entries that aren't in the totals, each with its `file:line:column` and
the reason. When entries overlap, all of them stay out until the tallies are corrected, even exact
copies, and each is listed with one that it overlaps. A refused entry holds out no other.

Then wet and drained weights each get a table by rope and a table by boat. If any counted entry is
dated, they get a table by date too, with a row for any that are `Undated`.

"3 of 4" means that three of the four counted entries have that weight, and the row covers only
those. So the wet and drained tables may cover different entries, and their difference isn't the
drainage loss. "Worked out" and "Spoiled" are parts of the weight beside them, and haven't been
subtracted from it. Only `--pay` takes spoilage off.

## Writing a tally

A tally is a text file like this one:

    # North site, morning tide
    boat Sea Otter
    date 2027-04-12
    rope A1  0-50m    wet 400kg  drained 340kg  loss 15% of wet  spoiled 4% of drained
    rope A1  50-100m  wet 1.2t   loss 25% of drained
    rope B7  12.5-80m drained 560kg  # the wet weight wasn't taken

A `boat` line names the boat for the entries below it in that file, and a `date` line dates them,
each until the next of its kind. Entries with no date above them are undated. A date, here or in an
option, is a real day from 2000 to 2099, written just like `2027-04-12`.

An entry is `rope`, a one-word name, the span that was cut in metres, and then these in any order.
It needs at least one weight.

| Field | Meaning |
|-|-|
| `wet 400kg` | The weight straight from the water, in `kg` or `t` (1,000 kg) |
| `drained 340kg` | The weight after dripping |
| `loss 15% of wet` | Wet minus drained, as a share `of wet` or `of drained` |
| `spoiled 4% of drained` | The share spoiled by other growth, `of wet` or `of drained` |

With both weights, a stated loss has to be within the tolerance of the true one. With one weight and
a loss, the other weight is worked out.

Keep an entry on one line. It's refused if the next line in its file starts with `wet`, `drained`,
`loss` or `spoiled`, as it may when an email wraps it. Blank lines and comments between are skipped.

Numbers have up to three decimals after a point, and no commas. Some crews mark thousands with a
point, so kilograms or metres that look like `1.200` or `12.500` are refused: write `1200kg` or
`1.2kg`. `0.750kg`, `340.125kg` and `1.200t` are read as decimals.

Case doesn't matter, even in names, and nor do the punctuation around a name or leading zeros: `A1`,
`a1:` and `A-01` are one rope. Nor does punctuation between a rope's letters, so `NW1`, `N-W1` and
`n.w.01` are one too. Between digits it counts: `1-12` isn't `11-2`. Between a boat's letters, an
apostrophe (`'`, `’`, `‘` or `＇`) is ignored and any other punctuation is a space, so `St. Mary's`
is `St Marys`, but `Ann A` isn't `Anna`. A character such as `⑴` or `½` matches what it stands for.

A boat's name can't hold a date, and the word after `date` can't start with a digit there, so write
`boat Blind Date #2`. A `boat` line is refused if its comment has digits and no letters, as in
`boat Tern # 1,000`, since that may be the boat's number. A time such as `# 06:30` is allowed.

A bad line may have been meant to change the boat, so it puts the boat in doubt, unless it starts
with `rope` and has no `boat` in it. The entries below are then refused until the next good `boat`
line, and undated until the next good `date` line. A refused entry that has `date` in it also leaves
those below it undated.

## Limits

Most of these are mistakes that the program can't catch, and some can make a payment wrong.

### Periods and dates
- **Periods that share a day both pay for that day's entries.**
- Nothing records what was paid. A tally that comes in late or is corrected can change a week that
  you've paid, so run that week again and compare.
- **A date that's mistyped as another real day isn't caught,** such as `2027-12-04` for
  `2027-04-12`. Its entries are paid in the wrong period, or in none that you run, and a span that
  was written twice can pass for a second cut. Now and then, run the season with no period, and look
  down its dates.
- A date in a boat's name is only refused if it's written like `2027-04-12` in ASCII, or starts
  with a digit and follows the word `date`. So `boat Skua 13/04/2027`, `boat Skua date: 13/04/2027`
  and `boat Skua date April 13` each name a boat of its own, and the entries below keep the date
  above. They also keep it after `boat Skua # date 2027-04-13`, since a comment gives no date.

### Weights
- **Spoilage in a comment or on another line isn't taken off.** It only holds the entry back if the
  next line starts with a field, as "Writing a tally" says.
- Nothing notices a wild weight, such as `340t` for `340kg`.
- With three digits or a leading zero before it, a point always marks decimals. So `120.000kg` is
  120 kg, and `01.200kg` is 1.2 kg. Write 120,000 kg as `120t`.
- A total too large to hold (about 9 × 10¹⁵ kg or metres) stops the run with exit code 2.

### Names
There's no list of ropes or boats, so look down each table for a row that shouldn't be there.
- `A1/A2` is a rope of its own, and is never checked against A1 or A2. Write an entry for each rope.
- `A1'` is A1. Give another rope other letters or digits, such as `A1b`.
- Look-alike letters from another alphabet, such as a Cyrillic `А` for `A`, make another name. If
  two rows look the same, retype the name.
- Boats that differ only in a comment, such as `Tern # 2a` and `Tern # 2b`, share a pay line. Write
  `boat Tern 2a`. `boat Tern # 1,000 # late` names Tern too.
- `Sea + Sky` and `Sea+Sky` are two boats.
- A boat may be named `All boats`. Two pay lines then have that label, and the last is the total.
- An accent that's typed by itself can get a boat's name refused, as in `Tern 2 Ťuk`. Type the
  accented letter as one character.
- A remark that starts with "Boat" names a boat. Start remarks with `#`.
- A badly written entry on a `boat` line, as in `boat Skua A2 0-50 400kgs`, is taken for a part of
  the name.

### Files and options
- Name tallies as separate files. Joining them, as `cat` does, can lose a `boat` line in a comment,
  and its entries then go to the boat before. It also gives an undated tally the date before it.
- Piped input is ignored if a file is named.
- Nothing notices an empty file, or one that was cut short.
- The last of a repeated option wins.

## What's proved, and what's tested

A rule that's proved holds for every input, and one that's only tested holds for the inputs that
were tried. The proofs start once a file has been split into lines and words and its comments are
dropped, and end at the figures for the tables and for pay. They're about runs that finish, so they
don't rule out a crash or running out of memory.

Below, an entry is *accepted* if its line passes the checks. It's *counted* if it then gets into the
totals, which an overlap or a period can prevent.

These rules are proved, apart from what each says is only tested:
- **Percentages.** On an accepted entry, every `%` belongs to a `loss` or a `spoiled` that ends in
  `of wet` or `of drained`, and is read as a share of that weight.
- **Weights and spans.** Each is kept as it was written, and a wet weight is never read as a drained
  one, or the reverse. Turning digits into a number is left to Stet's library.
- **Thousands.** No accepted entry has kilograms, or an end of its span, written like `1.200` or
  `12.500`.
- **Losses.** An entry is refused if its two weights and its loss disagree by more than the
  tolerance, and never for a smaller disagreement. A worked-out weight is the one that makes the
  loss true, to the nearest gram. An accepted entry is never heavier drained than wet.
- **Spoilage.** It's worked out from the weight that it names, to the nearest gram.
- **Good entries.** An entry is accepted exactly when it follows the notation, its figures keep the
  rules here and in NOTES.md and aren't too large to hold, its boat is known, and it isn't wrapped.
  Which characters a line or a rope's name may have is only tested.
- **Wrapped entries.** No entry is accepted if the first word of the next line that has any, in its
  own file, is `wet`, `drained`, `loss` or `spoiled`.
- **Nothing goes missing.** Each line that has words names a boat, gives a date, or becomes exactly
  one accepted entry or one refusal, with its file and line. No well-written span, weight or
  percentage is taken for a part of a boat's name. Catching one in another script's digits or in
  full-width letters is only tested.
- **Boats.** An entry goes to the nearest good `boat` line above it in its own file. Its boat is
  unknown just when there's no such line, or a bad line between them puts the boat in doubt, as
  "Writing a tally" says. That a well-written `boat` line is never refused is only tested, and so is
  refusing one for its comment.
- **Dates.** An entry has the date of the nearest good `date` line above it in its own file. It's
  undated just when there's no such line, or a refused line between them puts the boat in doubt or
  has `date` in it. In a boat's name, the word after `date` never starts with a digit. Recognizing
  dates and digits, and working out which day a date is, are only tested. So is finding `date` in
  an entry that's refused just because its boat is unknown.
- **Overlaps.** No two counted entries cover the same stretch of rope, unless both are dated and at
  least the regrowth time apart. That holds even if they're counted in different periods. An
  accepted entry is held out exactly when it overlaps another accepted one, and it's listed with
  one that it does overlap.
- **Periods.** An accepted entry that isn't held out counts if there's no period, or it's dated
  within it. Otherwise it's refused if it's undated, or else adds one to the number outside. If one
  period starts the day after another ends, the two count just the entries of the period that spans
  them, once each.
- **Totals.** Each counted entry is in exactly one row by rope, one by boat and one by date, and
  each of those is its own. A wet row is the sum of its entries' wet figures alone, and likewise a
  drained row. The rows add up to the table's last line.
- **Pay.** In a run, each counted entry is paid for once, to its own boat, on the one weight that "A
  week's pay" gives it. Wet and drained sums stay apart, and the boats add up to `All boats`. The
  spoilage that an entry gives on its own line, rounded to the gram, is never paid for.

What these rules say of different periods holds for runs on the same tallies, with the same
tolerance and regrowth. That a total isn't too large to hold is checked on every run.

Deciding which spellings name the same rope or boat is only tested, and the rules for overlaps,
periods, totals and pay all rely on it. These jobs are only tested too:
- Splitting a file into lines and words, and dropping comments.
- Reading the options, passing each file and result from one step to the next, and exit codes.
- Printing the report and the pay lines. That includes which sums are shown, that each is rightly
  labelled wet or drained, the order of rows and refusals, and a refusal's column and wording.

Generated tallies are compared with two plain models, one for the figures, and one for whole runs on
several files with dates, periods, damaged lines and mixed spellings. Other tests make a slip at
every character of a small tally, and a script runs a season of 300,000 entries.

## Changing the program

[NOTES.md](NOTES.md) has the rules that must always hold, and the finer ones that this page leaves
out. Each module in `src/` has its claims in its code and its tests beside it. The tests in
`src/runs/` run the whole command, with a file for each subject, and the scripts in `test/` run the
built program. A change has to pass both of these:

    stet prove --thorough
    stet test --thorough --scripts
