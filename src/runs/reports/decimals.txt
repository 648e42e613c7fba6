Entries: 5 counted, 0 refused, 0 overlapping
Tolerance for losses, in percentage points: 0.5

Wet weight by rope
Rope       Entries  Length m     Wet kg  Worked out kg  Spoiled kg
A1          2 of 2   100.125  1,200.750          0.000       0.000
A2          2 of 2    37.750    341.375          0.000       0.000
A3          1 of 1   100.000  1,200.000          0.000       0.000
All ropes   5 of 5   237.875  2,742.125          0.000       0.000

Drained weight by rope
Rope       Entries  Length m  Drained kg  Worked out kg  Spoiled kg
A1          1 of 2   100.000   1,018.500      1,018.500       0.000
A2          0 of 2         -           -              -           -
A3          0 of 1         -           -              -           -
All ropes   1 of 5   100.000   1,018.500      1,018.500       0.000

Wet weight by boat
Boat       Entries  Length m     Wet kg  Worked out kg  Spoiled kg
Tern        5 of 5   237.875  2,742.125          0.000       0.000
All boats   5 of 5   237.875  2,742.125          0.000       0.000

Drained weight by boat
Boat       Entries  Length m  Drained kg  Worked out kg  Spoiled kg
Tern        1 of 5   100.000   1,018.500      1,018.500       0.000
All boats   1 of 5   100.000   1,018.500      1,018.500       0.000
