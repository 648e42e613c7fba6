Entries: 2 counted, 6 refused, 0 overlapping
Tolerance for losses, in percentage points: 0.5

Refused, and not in the totals
tern.tally:2:30: 15% doesn't say which weight it's a share of; add "of wet" or "of drained"
tern.tally:3:1: expected a line that starts with "boat", "date" or "rope", but found "wet"
tern.tally:4:1: the boat is unknown, since line 3 may have been meant to change it
tern.tally:5:1: expected a line that starts with "boat", "date" or "rope", but found "loss"
tern.tally:8:1: expected a line that starts with "boat", "date" or "rope", but found "tide"
skua.tally:1:1: expected a line that starts with "boat", "date" or "rope", but found "spoiled"

Wet weight by rope
Rope       Entries  Length m  Wet kg  Worked out kg  Spoiled kg
A3          0 of 1         -       -              -           -
A4          0 of 1         -       -              -           -
All ropes   0 of 2         -       -              -           -

Drained weight by rope
Rope       Entries  Length m  Drained kg  Worked out kg  Spoiled kg
A3          1 of 1    50.000     200.000          0.000       0.000
A4          1 of 1    50.000     300.000          0.000       0.000
All ropes   2 of 2   100.000     500.000          0.000       0.000

Wet weight by boat
Boat       Entries  Length m  Wet kg  Worked out kg  Spoiled kg
Tern        0 of 2         -       -              -           -
All boats   0 of 2         -       -              -           -

Drained weight by boat
Boat       Entries  Length m  Drained kg  Worked out kg  Spoiled kg
Tern        2 of 2   100.000     500.000          0.000       0.000
All boats   2 of 2   100.000     500.000          0.000       0.000

Weight to pay for
Tern: 500.000 kg drained
All boats: 500.000 kg drained
