Entries: 2 counted, 0 refused, 0 overlapping, 3 outside the period
Tolerance for losses, in percentage points: 0.5
Regrowth, in days: 30
Period: from 2027-04-12 to 2027-04-18

Wet weight by rope
Rope       Entries  Length m   Wet kg  Worked out kg  Spoiled kg
A1          1 of 1    50.000  450.000          0.000       0.000
A2          0 of 1         -        -              -           -
All ropes   1 of 2    50.000  450.000          0.000       0.000

Drained weight by rope
Rope       Entries  Length m  Drained kg  Worked out kg  Spoiled kg
A1          1 of 1    50.000     360.000        360.000       0.000
A2          1 of 1   100.000     700.000          0.000       0.000
All ropes   2 of 2   150.000   1,060.000        360.000       0.000

Wet weight by boat
Boat       Entries  Length m   Wet kg  Worked out kg  Spoiled kg
Skua        0 of 1         -        -              -           -
Tern        1 of 1    50.000  450.000          0.000       0.000
All boats   1 of 2    50.000  450.000          0.000       0.000

Drained weight by boat
Boat       Entries  Length m  Drained kg  Worked out kg  Spoiled kg
Skua        1 of 1   100.000     700.000          0.000       0.000
Tern        1 of 1    50.000     360.000        360.000       0.000
All boats   2 of 2   150.000   1,060.000        360.000       0.000

Wet weight by date
Date        Entries  Length m   Wet kg  Worked out kg  Spoiled kg
2027-04-12   1 of 1    50.000  450.000          0.000       0.000
2027-04-18   0 of 1         -        -              -           -
All dates    1 of 2    50.000  450.000          0.000       0.000

Drained weight by date
Date        Entries  Length m  Drained kg  Worked out kg  Spoiled kg
2027-04-12   1 of 1    50.000     360.000        360.000       0.000
2027-04-18   1 of 1   100.000     700.000          0.000       0.000
All dates    2 of 2   150.000   1,060.000        360.000       0.000
