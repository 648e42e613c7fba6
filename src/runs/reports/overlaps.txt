Entries: 1 counted, 1 refused, 3 overlapping
Tolerance for losses, in percentage points: 0.5

Refused, and not in the totals
stdin:7:32: 5% doesn't say which weight it's a share of; add "of wet" or "of drained"

Overlapping, and not in the totals
stdin:5:1: rope A1 0-100m (Skua) overlaps 10-20m (Tern) at stdin:3:1
stdin:3:1: rope A1 10-20m (Tern) overlaps 0-100m (Skua) at stdin:5:1
stdin:2:1: rope A1 70-80m (Tern) overlaps 0-100m (Skua) at stdin:5:1

Wet weight by rope
Rope       Entries  Length m  Wet kg  Worked out kg  Spoiled kg
A1          1 of 1    50.000   0.005          0.005       0.000
All ropes   1 of 1    50.000   0.005          0.005       0.000

Drained weight by rope
Rope       Entries  Length m  Drained kg  Worked out kg  Spoiled kg
A1          1 of 1    50.000       0.003          0.000       0.000
All ropes   1 of 1    50.000       0.003          0.000       0.000

Wet weight by boat
Boat       Entries  Length m  Wet kg  Worked out kg  Spoiled kg
Skua        1 of 1    50.000   0.005          0.005       0.000
All boats   1 of 1    50.000   0.005          0.005       0.000

Drained weight by boat
Boat       Entries  Length m  Drained kg  Worked out kg  Spoiled kg
Skua        1 of 1    50.000       0.003          0.000       0.000
All boats   1 of 1    50.000       0.003          0.000       0.000

Weight to pay for
Skua: 0.003 kg drained
All boats: 0.003 kg drained
