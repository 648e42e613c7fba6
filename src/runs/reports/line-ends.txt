Entries: 2 counted, 2 refused, 0 overlapping
Tolerance for losses, in percentage points: 0.5

Refused, and not in the totals
tern.tally:4:6: this word has a character that's invisible or isn't UTF-8
skua.tally:1:1: no boat is named yet; put a line such as "boat Tern" above this one

Wet weight by rope
Rope       Entries  Length m   Wet kg  Worked out kg  Spoiled kg
A1          1 of 1    50.000  400.000          0.000       0.000
A2          1 of 1    50.000  300.000          0.000       0.000
All ropes   2 of 2   100.000  700.000          0.000       0.000

Drained weight by rope
Rope       Entries  Length m  Drained kg  Worked out kg  Spoiled kg
A1          0 of 1         -           -              -           -
A2          0 of 1         -           -              -           -
All ropes   0 of 2         -           -              -           -

Wet weight by boat
Boat       Entries  Length m   Wet kg  Worked out kg  Spoiled kg
Tern        2 of 2   100.000  700.000          0.000       0.000
All boats   2 of 2   100.000  700.000          0.000       0.000

Drained weight by boat
Boat       Entries  Length m  Drained kg  Worked out kg  Spoiled kg
Tern        0 of 2         -           -              -           -
All boats   0 of 2         -           -              -           -

Weight to pay for
Tern: 700.000 kg wet
All boats: 700.000 kg wet
