Entries: 1 counted, 1 refused, 0 overlapping
Tolerance for losses, in percentage points: 0.5

Refused, and not in the totals
tern.tally:2:20: can't read "1.200kg": the point may mark thousands; leave it out, or use at most two decimals

Wet weight by rope
Rope       Entries  Length m   Wet kg  Worked out kg  Spoiled kg
A2          1 of 1   100.000  950.000          0.000       0.000
All ropes   1 of 1   100.000  950.000          0.000       0.000

Drained weight by rope
Rope       Entries  Length m  Drained kg  Worked out kg  Spoiled kg
A2          0 of 1         -           -              -           -
All ropes   0 of 1         -           -              -           -

Wet weight by boat
Boat       Entries  Length m   Wet kg  Worked out kg  Spoiled kg
Tern        1 of 1   100.000  950.000          0.000       0.000
All boats   1 of 1   100.000  950.000          0.000       0.000

Drained weight by boat
Boat       Entries  Length m  Drained kg  Worked out kg  Spoiled kg
Tern        0 of 1         -           -              -           -
All boats   0 of 1         -           -              -           -
