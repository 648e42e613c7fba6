Entries: 1 counted, 4 refused, 0 overlapping
Tolerance for losses, in percentage points: 1

Refused, and not in the totals
stdin:3:38: the loss is given as 21.001% of wet, but the weights make it 20%
stdin:4:38: the loss is given as 25% of wet, but the weights make it 20%; was "of drained" meant?
stdin:5:40: the loss is given as 20% of wet, but the weights make it 21.001%
stdin:6:41: the loss is given as 22% of wet, but the weights make it just under 21%

Wet weight by rope
Rope       Entries  Length m   Wet kg  Worked out kg  Spoiled kg
A1          1 of 1    50.000  100.000          0.000       0.000
All ropes   1 of 1    50.000  100.000          0.000       0.000

Drained weight by rope
Rope       Entries  Length m  Drained kg  Worked out kg  Spoiled kg
A1          1 of 1    50.000      80.000          0.000       0.000
All ropes   1 of 1    50.000      80.000          0.000       0.000

Wet weight by boat
Boat       Entries  Length m   Wet kg  Worked out kg  Spoiled kg
Tern        1 of 1    50.000  100.000          0.000       0.000
All boats   1 of 1    50.000  100.000          0.000       0.000

Drained weight by boat
Boat       Entries  Length m  Drained kg  Worked out kg  Spoiled kg
Tern        1 of 1    50.000      80.000          0.000       0.000
All boats   1 of 1    50.000      80.000          0.000       0.000
