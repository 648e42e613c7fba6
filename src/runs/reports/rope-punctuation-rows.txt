Entries: 4 counted, 0 refused, 0 overlapping
Tolerance for losses, in percentage points: 0.5

Wet weight by rope
Rope       Entries  Length m     Wet kg  Worked out kg  Spoiled kg
NW1         2 of 2   100.000    850.000          0.000       0.000
1-12        1 of 1    50.000    300.000          0.000       0.000
11-2        1 of 1    50.000    310.000          0.000       0.000
All ropes   4 of 4   200.000  1,460.000          0.000       0.000

Drained weight by rope
Rope       Entries  Length m  Drained kg  Worked out kg  Spoiled kg
NW1         0 of 2         -           -              -           -
1-12        0 of 1         -           -              -           -
11-2        0 of 1         -           -              -           -
All ropes   0 of 4         -           -              -           -

Wet weight by boat
Boat       Entries  Length m     Wet kg  Worked out kg  Spoiled kg
Tern        4 of 4   200.000  1,460.000          0.000       0.000
All boats   4 of 4   200.000  1,460.000          0.000       0.000

Drained weight by boat
Boat       Entries  Length m  Drained kg  Worked out kg  Spoiled kg
Tern        0 of 4         -           -              -           -
All boats   0 of 4         -           -              -           -
