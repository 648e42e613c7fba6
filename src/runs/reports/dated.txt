Entries: 3 counted, 0 refused, 2 overlapping
Tolerance for losses, in percentage points: 0.5

Overlapping, and not in the totals
new.tally:3:1: rope A1 0-50m (St Mary's, 2027-04-12) overlaps 10-50m (St Mary's, 2027-09-01) at new.tally:6:1
new.tally:6:1: rope A1 10-50m (St Mary's, 2027-09-01) overlaps 0-50m (St Mary's, 2027-04-12) at new.tally:3:1

Wet weight by rope
Rope       Entries  Length m   Wet kg  Worked out kg  Spoiled kg
A2          1 of 1    50.000  380.000          0.000       0.000
A3          1 of 1    50.000  300.000          0.000       0.000
A4          0 of 1         -        -              -           -
All ropes   2 of 3   100.000  680.000          0.000       0.000

Drained weight by rope
Rope       Entries  Length m  Drained kg  Worked out kg  Spoiled kg
A2          0 of 1         -           -              -           -
A3          0 of 1         -           -              -           -
A4          1 of 1    50.000     250.000          0.000       0.000
All ropes   1 of 3    50.000     250.000          0.000       0.000

Wet weight by boat
Boat       Entries  Length m   Wet kg  Worked out kg  Spoiled kg
St Mary's   2 of 3   100.000  680.000          0.000       0.000
All boats   2 of 3   100.000  680.000          0.000       0.000

Drained weight by boat
Boat       Entries  Length m  Drained kg  Worked out kg  Spoiled kg
St Mary's   1 of 3    50.000     250.000          0.000       0.000
All boats   1 of 3    50.000     250.000          0.000       0.000

Wet weight by date
Date        Entries  Length m   Wet kg  Worked out kg  Spoiled kg
2027-04-12   1 of 1    50.000  380.000          0.000       0.000
Undated      1 of 2    50.000  300.000          0.000       0.000
All dates    2 of 3   100.000  680.000          0.000       0.000

Drained weight by date
Date        Entries  Length m  Drained kg  Worked out kg  Spoiled kg
2027-04-12   0 of 1         -           -              -           -
Undated      1 of 2    50.000     250.000          0.000       0.000
All dates    1 of 3    50.000     250.000          0.000       0.000
