Entries: 2 counted, 4 refused, 0 overlapping
Tolerance for losses, in percentage points: 0.5

Refused, and not in the totals
stdin:1:14: a boat's name can't hold a span or a weight; start a line with "rope"
stdin:2:1: the boat is unknown, since line 1 may have been meant to change it
stdin:3:15: a boat's name can't hold a span or a weight; start a line with "rope"
stdin:4:11: a boat's name can't hold a span or a weight; start a line with "rope"

Wet weight by rope
Rope       Entries  Length m  Wet kg  Worked out kg  Spoiled kg
A3          0 of 1         -       -              -           -
A4          0 of 1         -       -              -           -
All ropes   0 of 2         -       -              -           -

Drained weight by rope
Rope       Entries  Length m  Drained kg  Worked out kg  Spoiled kg
A3          1 of 1    50.000     200.000          0.000       0.000
A4          1 of 1    50.000     300.000          0.000       0.000
All ropes   2 of 2   100.000     500.000          0.000       0.000

Wet weight by boat
Boat       Entries  Length m  Wet kg  Worked out kg  Spoiled kg
Tern 2      0 of 2         -       -              -           -
All boats   0 of 2         -       -              -           -

Drained weight by boat
Boat       Entries  Length m  Drained kg  Worked out kg  Spoiled kg
Tern 2      2 of 2   100.000     500.000          0.000       0.000
All boats   2 of 2   100.000     500.000          0.000       0.000

Weight to pay for
Tern 2: 500.000 kg drained
All boats: 500.000 kg drained
