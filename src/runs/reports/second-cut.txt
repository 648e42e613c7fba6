Entries: 5 counted, 0 refused, 0 overlapping
Tolerance for losses, in percentage points: 0.5
Regrowth, in days: 30

Wet weight by rope
Rope       Entries  Length m     Wet kg  Worked out kg  Spoiled kg
A1          3 of 3   150.000  1,100.000          0.000      25.000
A2          0 of 1         -          -              -           -
B1          1 of 1    80.000  1,200.000          0.000       0.000
All ropes   4 of 5   230.000  2,300.000          0.000      25.000

Drained weight by rope
Rope       Entries  Length m  Drained kg  Worked out kg  Spoiled kg
A1          2 of 3   100.000     700.000        360.000       0.000
A2          1 of 1   100.000     700.000          0.000       0.000
B1          0 of 1         -           -              -           -
All ropes   3 of 5   200.000   1,400.000        360.000       0.000

Wet weight by boat
Boat       Entries  Length m     Wet kg  Worked out kg  Spoiled kg
Skua        1 of 2    80.000  1,200.000          0.000       0.000
Tern        3 of 3   150.000  1,100.000          0.000      25.000
All boats   4 of 5   230.000  2,300.000          0.000      25.000

Drained weight by boat
Boat       Entries  Length m  Drained kg  Worked out kg  Spoiled kg
Skua        1 of 2   100.000     700.000          0.000       0.000
Tern        2 of 3   100.000     700.000        360.000       0.000
All boats   3 of 5   200.000   1,400.000        360.000       0.000

Wet weight by date
Date        Entries  Length m     Wet kg  Worked out kg  Spoiled kg
2027-04-11   1 of 1    50.000    400.000          0.000       0.000
2027-04-12   1 of 1    50.000    450.000          0.000       0.000
2027-04-18   0 of 1         -          -              -           -
2027-04-19   1 of 1    80.000  1,200.000          0.000       0.000
2027-05-11   1 of 1    50.000    250.000          0.000      25.000
All dates    4 of 5   230.000  2,300.000          0.000      25.000

Drained weight by date
Date        Entries  Length m  Drained kg  Worked out kg  Spoiled kg
2027-04-11   1 of 1    50.000     340.000          0.000       0.000
2027-04-12   1 of 1    50.000     360.000        360.000       0.000
2027-04-18   1 of 1   100.000     700.000          0.000       0.000
2027-04-19   0 of 1         -           -              -           -
2027-05-11   0 of 1         -           -              -           -
All dates    3 of 5   200.000   1,400.000        360.000       0.000
