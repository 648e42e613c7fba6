# Notes

## Open questions
- **Which of two overlapping entries is right?** The program can't tell, so it counts neither and
  flags both, even if they're exact copies. Counting the first would let the order of the files
  decide which boat gets the credit.
- **Can a rope regrow and be cut again?** Tallies have no dates, so one run is one harvest. A second
  cut of the same span has to go in a run of its own.
- **Are there other percentages?** The spec says "such as". Only `loss` and `spoiled` are known, and
  any other word is refused, so that a mistyped `loss` can't skip its check.

## Rules that must always hold
1. A percentage that doesn't say whether it's of the wet or the drained weight is never accepted.
2. An entry never counts if its weights and its stated loss disagree by more than my tolerance, and
   is never refused for a disagreement that's within it.
3. A wet figure is never added to a drained one.
4. No stretch of rope counts twice, and every entry that overlaps another is flagged.
5. Nothing goes missing: each entry is in the totals, or is listed with its place and the reason.
6. A harvest is never credited to the wrong boat.
