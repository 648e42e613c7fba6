Entries: 1 counted, 4 refused, 2 overlapping, 0 outside the period
Tolerance for losses, in percentage points: 0.5
Regrowth, in days: 1
Period: to 2027-04-30

Refused, and not in the totals
tern.tally:3:1: a period needs dated entries; put a line such as "date 2027-04-12" above this one
tern.tally:6:30: 15% doesn't say which weight it's a share of; add "of wet" or "of drained"
tern.tally:8:25: expected wet, drained, loss or spoiled, but found "date"
tern.tally:9:1: a period needs dated entries; put a line such as "date 2027-04-12" above this one

Overlapping, and not in the totals
tern.tally:2:1: rope A1 0-50m (Tern) overlaps 20-60m (Tern, 2027-04-12) at tern.tally:5:1
tern.tally:5:1: rope A1 20-60m (Tern, 2027-04-12) overlaps 0-50m (Tern) at tern.tally:2:1

Wet weight by rope
Rope       Entries  Length m   Wet kg  Worked out kg  Spoiled kg
A4          1 of 1    50.000  360.000          0.000       0.000
All ropes   1 of 1    50.000  360.000          0.000       0.000

Drained weight by rope
Rope       Entries  Length m  Drained kg  Worked out kg  Spoiled kg
A4          0 of 1         -           -              -           -
All ropes   0 of 1         -           -              -           -

Wet weight by boat
Boat       Entries  Length m   Wet kg  Worked out kg  Spoiled kg
Tern        1 of 1    50.000  360.000          0.000       0.000
All boats   1 of 1    50.000  360.000          0.000       0.000

Drained weight by boat
Boat       Entries  Length m  Drained kg  Worked out kg  Spoiled kg
Tern        0 of 1         -           -              -           -
All boats   0 of 1         -           -              -           -

Wet weight by date
Date        Entries  Length m   Wet kg  Worked out kg  Spoiled kg
2027-04-12   1 of 1    50.000  360.000          0.000       0.000
All dates    1 of 1    50.000  360.000          0.000       0.000

Drained weight by date
Date        Entries  Length m  Drained kg  Worked out kg  Spoiled kg
2027-04-12   0 of 1         -           -              -           -
All dates    0 of 1         -           -              -           -
