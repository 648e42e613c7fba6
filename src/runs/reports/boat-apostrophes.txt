Entries: 5 counted, 0 refused, 0 overlapping
Tolerance for losses, in percentage points: 0.5

Wet weight by rope
Rope       Entries  Length m     Wet kg  Worked out kg  Spoiled kg
A1          2 of 2   100.000    850.000          0.000       0.000
A2          1 of 1    50.000    380.000          0.000       0.000
A3          1 of 1    50.000    300.000          0.000       0.000
A4          1 of 1    50.000    310.000          0.000       0.000
All ropes   5 of 5   250.000  1,840.000          0.000       0.000

Drained weight by rope
Rope       Entries  Length m  Drained kg  Worked out kg  Spoiled kg
A1          0 of 2         -           -              -           -
A2          0 of 1         -           -              -           -
A3          0 of 1         -           -              -           -
A4          0 of 1         -           -              -           -
All ropes   0 of 5         -           -              -           -

Wet weight by boat
Boat        Entries  Length m     Wet kg  Worked out kg  Spoiled kg
Ann A        1 of 1    50.000    300.000          0.000       0.000
Anna         1 of 1    50.000    310.000          0.000       0.000
St. Mary's   3 of 3   150.000  1,230.000          0.000       0.000
All boats    5 of 5   250.000  1,840.000          0.000       0.000

Drained weight by boat
Boat        Entries  Length m  Drained kg  Worked out kg  Spoiled kg
Ann A        0 of 1         -           -              -           -
Anna         0 of 1         -           -              -           -
St. Mary's   0 of 3         -           -              -           -
All boats    0 of 5         -           -              -           -
