Entries: 2 counted, 2 refused, 0 overlapping
Tolerance for losses, in percentage points: 0.5

Refused, and not in the totals
stdin:4:16: a date needs a line of its own
stdin:5:1: the boat is unknown, since line 4 may have been meant to change it

Wet weight by rope
Rope       Entries  Length m   Wet kg  Worked out kg  Spoiled kg
A1          1 of 1    50.000  400.000          0.000       0.000
A3          1 of 1    50.000  200.000          0.000       0.000
All ropes   2 of 2   100.000  600.000          0.000       0.000

Drained weight by rope
Rope       Entries  Length m  Drained kg  Worked out kg  Spoiled kg
A1          0 of 1         -           -              -           -
A3          0 of 1         -           -              -           -
All ropes   0 of 2         -           -              -           -

Wet weight by boat
Boat        Entries  Length m   Wet kg  Worked out kg  Spoiled kg
Blind Date   1 of 1    50.000  400.000          0.000       0.000
Skua         1 of 1    50.000  200.000          0.000       0.000
All boats    2 of 2   100.000  600.000          0.000       0.000

Drained weight by boat
Boat        Entries  Length m  Drained kg  Worked out kg  Spoiled kg
Blind Date   0 of 1         -           -              -           -
Skua         0 of 1         -           -              -           -
All boats    0 of 2         -           -              -           -

Wet weight by date
Date        Entries  Length m   Wet kg  Worked out kg  Spoiled kg
2027-04-12   1 of 1    50.000  400.000          0.000       0.000
Undated      1 of 1    50.000  200.000          0.000       0.000
All dates    2 of 2   100.000  600.000          0.000       0.000

Drained weight by date
Date        Entries  Length m  Drained kg  Worked out kg  Spoiled kg
2027-04-12   0 of 1         -           -              -           -
Undated      0 of 1         -           -              -           -
All dates    0 of 2         -           -              -           -
