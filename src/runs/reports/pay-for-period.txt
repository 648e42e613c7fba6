Entries: 1 counted, 1 refused, 2 overlapping, 1 outside the period
Tolerance for losses, in percentage points: 0.5
Regrowth, in days: 30
Period: from 2027-05-17 to 2027-05-23

Refused, and not in the totals
season.tally:7:37: 5% doesn't say which weight it's a share of; add "of wet" or "of drained"

Overlapping, and not in the totals
season.tally:6:1: rope A2 0-50m (Tern, 2027-05-17) overlaps 40-90m (Skua, 2027-05-17) at season.tally:9:1
season.tally:9:1: rope A2 40-90m (Skua, 2027-05-17) overlaps 0-50m (Tern, 2027-05-17) at season.tally:6:1

Wet weight by rope
Rope       Entries  Length m  Wet kg  Worked out kg  Spoiled kg
A1          0 of 1         -       -              -           -
All ropes   0 of 1         -       -              -           -

Drained weight by rope
Rope       Entries  Length m  Drained kg  Worked out kg  Spoiled kg
A1          1 of 1    50.000     250.000          0.000       5.000
All ropes   1 of 1    50.000     250.000          0.000       5.000

Wet weight by boat
Boat       Entries  Length m  Wet kg  Worked out kg  Spoiled kg
Tern        0 of 1         -       -              -           -
All boats   0 of 1         -       -              -           -

Drained weight by boat
Boat       Entries  Length m  Drained kg  Worked out kg  Spoiled kg
Tern        1 of 1    50.000     250.000          0.000       5.000
All boats   1 of 1    50.000     250.000          0.000       5.000

Wet weight by date
Date        Entries  Length m  Wet kg  Worked out kg  Spoiled kg
2027-05-17   0 of 1         -       -              -           -
All dates    0 of 1         -       -              -           -

Drained weight by date
Date        Entries  Length m  Drained kg  Worked out kg  Spoiled kg
2027-05-17   1 of 1    50.000     250.000          0.000       5.000
All dates    1 of 1    50.000     250.000          0.000       5.000

Weight to pay for
Tern: 245.000 kg drained
All boats: 245.000 kg drained
