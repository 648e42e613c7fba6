Entries: 2 counted, 5 refused, 0 overlapping
Tolerance for losses, in percentage points: 0.5

Refused, and not in the totals
stdin:1:11: this could be the boat's number or a comment; take out the space after #, or add a word
stdin:2:1: the boat is unknown, since line 1 may have been meant to change it
stdin:3:11: this could be the boat's number or a comment; take out the space after #, or add a word
stdin:4:1: the boat is unknown, since line 3 may have been meant to change it
stdin:5:9: this could be the boat's number or a comment; take out the space after #, or add a word

Wet weight by rope
Rope       Entries  Length m  Wet kg  Worked out kg  Spoiled kg
A3          0 of 1         -       -              -           -
A4          0 of 1         -       -              -           -
All ropes   0 of 2         -       -              -           -

Drained weight by rope
Rope       Entries  Length m  Drained kg  Worked out kg  Spoiled kg
A3          1 of 1    50.000     300.000          0.000       0.000
A4          1 of 1    50.000     400.000          0.000       0.000
All ropes   2 of 2   100.000     700.000          0.000       0.000

Wet weight by boat
Boat       Entries  Length m  Wet kg  Worked out kg  Spoiled kg
Gull        0 of 1         -       -              -           -
Skua        0 of 1         -       -              -           -
All boats   0 of 2         -       -              -           -

Drained weight by boat
Boat       Entries  Length m  Drained kg  Worked out kg  Spoiled kg
Gull        1 of 1    50.000     400.000          0.000       0.000
Skua        1 of 1    50.000     300.000          0.000       0.000
All boats   2 of 2   100.000     700.000          0.000       0.000

Weight to pay for
Gull: 400.000 kg drained
Skua: 300.000 kg drained
All boats: 700.000 kg drained
