# longline

Reads boat crews' seaweed harvest tallies, checks each entry's wet and drained weights against its
stated loss, and totals the harvest by rope and by boat. It refuses a percentage that doesn't say
which weight it's a share of, and holds out spans that overlap.

    stet build                      # writes tmp/main
    tmp/main examples/tern.tally examples/sea-otter.tally
    tmp/main --tolerance 1 < examples/tern.tally

The examples have mistakes on purpose, and [examples/report.txt](examples/report.txt) is their
report. The exit code is 0 if every entry counted, 1 if some were left out, 2 if there's no report
(a bad option, say, or a file that can't be read), and 3 if the report couldn't be written.

## Writing a tally

    # North site, morning tide
    boat Sea Otter
    rope A1  0-50m    wet 400kg  drained 340kg  loss 15% of wet  spoiled 4% of drained
    rope A1  50-100m  wet 1.2t   loss 25% of drained
    rope B7  12.5-80m drained 560kg  # the wet weight wasn't taken

A `boat` line names the boat for the entries below it in that file. An entry is `rope`, a one-word
name, the span that was cut in metres, and then these in any order. It needs at least one weight.

| Field | Meaning |
|-|-|
| `wet 400kg` | The weight straight from the water, in `kg` or `t` (1,000 kg) |
| `drained 340kg` | The weight after dripping |
| `loss 15% of wet` | Wet minus drained, as a share `of wet` or `of drained` |
| `spoiled 4% of drained` | The share spoiled by other growth, `of wet` or `of drained` |

Numbers have up to three decimals after a point, and no commas. Case doesn't matter, even in names,
and nor does the punctuation around a name: `A1`, `a1:` and `A-1` are one rope.

With both weights, a stated loss has to be within `--tolerance` percentage points of the true one.
That's 0.5 by default, which lets a crew round to a whole percent. With one weight and a loss, the
other weight is worked out.

## Reading the report

First come the entries that aren't in the totals, each with its `file:line:column` and the reason.
When entries overlap, all of them stay out until the tallies are corrected.

Then wet and drained weights each get a table by rope and a table by boat. "3 of 4" means that
three of the four counted entries have that weight, and the row covers only those. So the wet and
drained tables may cover different entries, and their difference isn't the drainage loss. "Worked
out" and "Spoiled" are parts of the weight beside them, and haven't been subtracted from it.

## What's proved, and what's tested

Proved, for every input:
- The reader of percentages accepts one only if it ends in `of wet` or `of drained`, and returns it
  as a share of that weight.
- Given an entry's figures as they were read, it's refused if its two weights and its loss disagree
  by more than the tolerance, and only then is a disagreement with the loss given as the reason. An
  accepted entry keeps its weights exactly, is never heavier drained than wet, and has its spoilage
  taken from the weight that it names.
- No two counted entries share any rope. Each accepted entry is either counted or held out, and it's
  held out exactly when it overlaps another accepted entry.
- A wet total's weight and spoilage are the sums of its entries' wet figures alone, and likewise for
  a drained total.

Only tested: the rest of reading a tally (numbers, units, places, matching names, and which boat an
entry belongs to), that sound entries are accepted, the other reasons for refusal, the value of a
worked-out weight, the length and worked-out columns, grouping by rope and boat, and printing the
report. Reports of generated tallies are compared with a plain model, and a script runs 200,000
entries.

Checked at run time: a total too large to hold (about 9 × 10¹⁵) stops the run with exit code 2.
