Entries: 4 counted, 0 refused, 0 overlapping
Tolerance for losses, in percentage points: 0.5

Wet weight by rope
Rope       Entries  Length m  Wet kg  Worked out kg  Spoiled kg
A1          0 of 1         -       -              -           -
A2          0 of 1         -       -              -           -
A3          0 of 1         -       -              -           -
A4          0 of 1         -       -              -           -
All ropes   0 of 4         -       -              -           -

Drained weight by rope
Rope       Entries  Length m  Drained kg  Worked out kg  Spoiled kg
A1          1 of 1    50.000      80.000          0.000      80.000
A2          1 of 1     1.000       0.101          0.000       0.051
A3          1 of 1    50.000      90.000          0.000       0.000
A4          1 of 1     1.000       0.101          0.000       0.051
All ropes   4 of 4   102.000     170.202          0.000      80.102

Wet weight by boat
Boat        Entries  Length m  Wet kg  Worked out kg  Spoiled kg
St. Mary's   0 of 2         -       -              -           -
Tern 2       0 of 1         -       -              -           -
Tern 10      0 of 1         -       -              -           -
All boats    0 of 4         -       -              -           -

Drained weight by boat
Boat        Entries  Length m  Drained kg  Worked out kg  Spoiled kg
St. Mary's   2 of 2     2.000       0.202          0.000       0.102
Tern 2       1 of 1    50.000      90.000          0.000       0.000
Tern 10      1 of 1    50.000      80.000          0.000      80.000
All boats    4 of 4   102.000     170.202          0.000      80.102

Weight to pay for
St. Mary's: 0.100 kg drained
Tern 2: 90.000 kg drained
Tern 10: 0.000 kg drained
All boats: 90.100 kg drained
