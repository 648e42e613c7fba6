Entries: 3 counted, 0 refused, 0 overlapping
Tolerance for losses, in percentage points: 0.5

Wet weight by rope
Rope       Entries  Length m   Wet kg  Worked out kg  Spoiled kg
A1          0 of 1         -        -              -           -
A2          1 of 1    50.000  400.000          0.000       0.000
B1          1 of 1    50.000  500.000          0.000      50.000
All ropes   2 of 3   100.000  900.000          0.000      50.000

Drained weight by rope
Rope       Entries  Length m  Drained kg  Worked out kg  Spoiled kg
A1          1 of 1    50.000     340.000          0.000       0.000
A2          0 of 1         -           -              -           -
B1          0 of 1         -           -              -           -
All ropes   1 of 3    50.000     340.000          0.000       0.000

Wet weight by boat
Boat       Entries  Length m   Wet kg  Worked out kg  Spoiled kg
Skua        1 of 1    50.000  500.000          0.000      50.000
Tern        1 of 2    50.000  400.000          0.000       0.000
All boats   2 of 3   100.000  900.000          0.000      50.000

Drained weight by boat
Boat       Entries  Length m  Drained kg  Worked out kg  Spoiled kg
Skua        0 of 1         -           -              -           -
Tern        1 of 2    50.000     340.000          0.000       0.000
All boats   1 of 3    50.000     340.000          0.000       0.000

Weight to pay for
Skua: 450.000 kg wet
Tern: 400.000 kg wet and 340.000 kg drained
All boats: 850.000 kg wet and 340.000 kg drained
