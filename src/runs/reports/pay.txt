Entries: 3 counted, 0 refused, 0 overlapping
Tolerance for losses, in percentage points: 0.5

Wet weight by rope
Rope       Entries  Length m     Wet kg  Worked out kg  Spoiled kg
A1          2 of 2   100.000  1,600.000          0.000       0.000
B1          0 of 1         -          -              -           -
All ropes   2 of 3   100.000  1,600.000          0.000       0.000

Drained weight by rope
Rope       Entries  Length m  Drained kg  Worked out kg  Spoiled kg
A1          2 of 2   100.000   1,360.000      1,020.000      13.600
B1          1 of 1   100.000     700.000          0.000      70.000
All ropes   3 of 3   200.000   2,060.000      1,020.000      83.600

Wet weight by boat
Boat       Entries  Length m     Wet kg  Worked out kg  Spoiled kg
Skua        0 of 1         -          -              -           -
Tern        2 of 2   100.000  1,600.000          0.000       0.000
All boats   2 of 3   100.000  1,600.000          0.000       0.000

Drained weight by boat
Boat       Entries  Length m  Drained kg  Worked out kg  Spoiled kg
Skua        1 of 1   100.000     700.000          0.000      70.000
Tern        2 of 2   100.000   1,360.000      1,020.000      13.600
All boats   3 of 3   200.000   2,060.000      1,020.000      83.600

Weight to pay for
Skua: 630.000 kg drained
Tern: 1,346.400 kg drained
All boats: 1,976.400 kg drained
