Entries: 3 counted, 0 refused, 0 overlapping
Tolerance for losses, in percentage points: 0.5

Wet weight by rope
Rope       Entries  Length m     Wet kg  Worked out kg  Spoiled kg
A1          1 of 1    50.000    400.000          0.000       0.000
A2          1 of 1    50.000    500.000          0.000      50.000
A3          1 of 1    50.000    200.000        200.000       0.000
All ropes   3 of 3   150.000  1,100.000        200.000      50.000

Drained weight by rope
Rope       Entries  Length m  Drained kg  Worked out kg  Spoiled kg
A1          0 of 1         -           -              -           -
A2          1 of 1    50.000     420.000          0.000       0.000
A3          1 of 1    50.000     170.000          0.000       0.000
All ropes   2 of 3   100.000     590.000          0.000       0.000

Wet weight by boat
Boat       Entries  Length m     Wet kg  Worked out kg  Spoiled kg
Tern        3 of 3   150.000  1,100.000        200.000      50.000
All boats   3 of 3   150.000  1,100.000        200.000      50.000

Drained weight by boat
Boat       Entries  Length m  Drained kg  Worked out kg  Spoiled kg
Tern        2 of 3   100.000     590.000          0.000       0.000
All boats   2 of 3   100.000     590.000          0.000       0.000

Weight to pay for
Tern: 1,050.000 kg wet
All boats: 1,050.000 kg wet
