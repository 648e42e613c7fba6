Entries: 2 counted, 4 refused, 0 overlapping
Tolerance for losses, in percentage points: 0.5

Refused, and not in the totals
stdin:3:1: this entry may go on at line 4; put it all on one line
stdin:4:1: expected a line that starts with "boat", "date" or "rope", but found "spoiled"
stdin:6:3: this entry may go on at line 9; put it all on one line
stdin:9:1: expected a line that starts with "boat", "date" or "rope", but found "Drained"

Wet weight by rope
Rope       Entries  Length m  Wet kg  Worked out kg  Spoiled kg
A1          0 of 1         -       -              -           -
B1          0 of 1         -       -              -           -
All ropes   0 of 2         -       -              -           -

Drained weight by rope
Rope       Entries  Length m  Drained kg  Worked out kg  Spoiled kg
A1          1 of 1    50.000     100.000          0.000       0.000
B1          1 of 1    50.000     200.000          0.000       0.000
All ropes   2 of 2   100.000     300.000          0.000       0.000

Wet weight by boat
Boat       Entries  Length m  Wet kg  Worked out kg  Spoiled kg
Gull        0 of 1         -       -              -           -
Tern        0 of 1         -       -              -           -
All boats   0 of 2         -       -              -           -

Drained weight by boat
Boat       Entries  Length m  Drained kg  Worked out kg  Spoiled kg
Gull        1 of 1    50.000     200.000          0.000       0.000
Tern        1 of 1    50.000     100.000          0.000       0.000
All boats   2 of 2   100.000     300.000          0.000       0.000

Weight to pay for
Gull: 200.000 kg drained
Tern: 100.000 kg drained
All boats: 300.000 kg drained
