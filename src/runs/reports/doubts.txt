Entries: 5 counted, 5 refused, 0 overlapping
Tolerance for losses, in percentage points: 0.5

Refused, and not in the totals
stdin:2:1: no boat is named yet; put a line such as "boat Tern" above this one
stdin:7:23: expected wet, drained, loss or spoiled, but found "Skua"
stdin:9:23: expected wet, drained, loss or spoiled, but found "boat"
stdin:11:1: the boat is unknown, since line 9 may have been meant to change it
stdin:14:1: expected a line that starts with "boat", "date" or "rope", but found "spoiled:"

Wet weight by rope
Rope       Entries  Length m     Wet kg  Worked out kg  Spoiled kg
A1          1 of 1    50.000    100.000          0.000       0.000
A3          1 of 1    50.000    300.000          0.000       0.000
A6          1 of 1    50.000    600.000          0.000       0.000
A7          1 of 1    50.000    700.000          0.000       0.000
Update      1 of 1    40.000     20.000          0.000       0.000
All ropes   5 of 5   240.000  1,720.000          0.000       0.000

Drained weight by rope
Rope       Entries  Length m  Drained kg  Worked out kg  Spoiled kg
A1          0 of 1         -           -              -           -
A3          0 of 1         -           -              -           -
A6          0 of 1         -           -              -           -
A7          0 of 1         -           -              -           -
Update      0 of 1         -           -              -           -
All ropes   0 of 5         -           -              -           -

Wet weight by boat
Boat       Entries  Length m     Wet kg  Worked out kg  Spoiled kg
Skua        2 of 2   100.000  1,300.000          0.000       0.000
Tern        3 of 3   140.000    420.000          0.000       0.000
All boats   5 of 5   240.000  1,720.000          0.000       0.000

Drained weight by boat
Boat       Entries  Length m  Drained kg  Worked out kg  Spoiled kg
Skua        0 of 2         -           -              -           -
Tern        0 of 3         -           -              -           -
All boats   0 of 5         -           -              -           -

Wet weight by date
Date        Entries  Length m     Wet kg  Worked out kg  Spoiled kg
2027-04-13   2 of 2    90.000    320.000          0.000       0.000
2027-04-14   1 of 1    50.000    600.000          0.000       0.000
Undated      2 of 2   100.000    800.000          0.000       0.000
All dates    5 of 5   240.000  1,720.000          0.000       0.000

Drained weight by date
Date        Entries  Length m  Drained kg  Worked out kg  Spoiled kg
2027-04-13   0 of 2         -           -              -           -
2027-04-14   0 of 1         -           -              -           -
Undated      0 of 2         -           -              -           -
All dates    0 of 5         -           -              -           -

Weight to pay for
Skua: 1,300.000 kg wet
Tern: 420.000 kg wet
All boats: 1,720.000 kg wet
