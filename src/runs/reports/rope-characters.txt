Entries: 1 counted, 0 refused, 6 overlapping
Tolerance for losses, in percentage points: 0.5

Overlapping, and not in the totals
stdin:2:1: rope A(1) 0-50m (Tern) overlaps 0-50m (Tern) at stdin:3:1
stdin:3:1: rope A⑴ 0-50m (Tern) overlaps 0-50m (Tern) at stdin:2:1
stdin:4:1: rope B2. 0-50m (Tern) overlaps 0-50m (Tern) at stdin:5:1
stdin:5:1: rope B⒉ 0-50m (Tern) overlaps 0-50m (Tern) at stdin:4:1
stdin:6:1: rope col·la1 0-50m (Tern) overlaps 0-50m (Tern) at stdin:7:1
stdin:7:1: rope coŀla1 0-50m (Tern) overlaps 0-50m (Tern) at stdin:6:1

Wet weight by rope
Rope       Entries  Length m   Wet kg  Worked out kg  Spoiled kg
A2          1 of 1    50.000  300.000          0.000       0.000
All ropes   1 of 1    50.000  300.000          0.000       0.000

Drained weight by rope
Rope       Entries  Length m  Drained kg  Worked out kg  Spoiled kg
A2          0 of 1         -           -              -           -
All ropes   0 of 1         -           -              -           -

Wet weight by boat
Boat       Entries  Length m   Wet kg  Worked out kg  Spoiled kg
Tern        1 of 1    50.000  300.000          0.000       0.000
All boats   1 of 1    50.000  300.000          0.000       0.000

Drained weight by boat
Boat       Entries  Length m  Drained kg  Worked out kg  Spoiled kg
Tern        0 of 1         -           -              -           -
All boats   0 of 1         -           -              -           -

Weight to pay for
Tern: 300.000 kg wet
All boats: 300.000 kg wet
