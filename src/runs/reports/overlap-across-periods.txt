Entries: 1 counted, 0 refused, 2 overlapping, 1 outside the period
Tolerance for losses, in percentage points: 0.5
Regrowth, in days: 30
Period: from 2028-03-01

Overlapping, and not in the totals
season.tally:3:1: rope A1 0-50m (Tern, 2028-02-01) overlaps 40-90m (Skua, 2028-03-01) at season.tally:7:1
season.tally:7:1: rope A1 40-90m (Skua, 2028-03-01) overlaps 0-50m (Tern, 2028-02-01) at season.tally:3:1

Wet weight by rope
Rope       Entries  Length m   Wet kg  Worked out kg  Spoiled kg
A2          1 of 1    50.000  200.000          0.000       0.000
All ropes   1 of 1    50.000  200.000          0.000       0.000

Drained weight by rope
Rope       Entries  Length m  Drained kg  Worked out kg  Spoiled kg
A2          0 of 1         -           -              -           -
All ropes   0 of 1         -           -              -           -

Wet weight by boat
Boat       Entries  Length m   Wet kg  Worked out kg  Spoiled kg
Skua        1 of 1    50.000  200.000          0.000       0.000
All boats   1 of 1    50.000  200.000          0.000       0.000

Drained weight by boat
Boat       Entries  Length m  Drained kg  Worked out kg  Spoiled kg
Skua        0 of 1         -           -              -           -
All boats   0 of 1         -           -              -           -

Wet weight by date
Date        Entries  Length m   Wet kg  Worked out kg  Spoiled kg
2028-03-02   1 of 1    50.000  200.000          0.000       0.000
All dates    1 of 1    50.000  200.000          0.000       0.000

Drained weight by date
Date        Entries  Length m  Drained kg  Worked out kg  Spoiled kg
2028-03-02   0 of 1         -           -              -           -
All dates    0 of 1         -           -              -           -
