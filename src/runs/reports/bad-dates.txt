Entries: 3 counted, 7 refused, 0 overlapping
Tolerance for losses, in percentage points: 0.5

Refused, and not in the totals
tern.tally:4:6: expected a date such as 2027-04-12, but found "2027-02-29"
tern.tally:5:1: the boat is unknown, since line 4 may have been meant to change it
tern.tally:8:6: expected a date such as 2027-04-12, but found "12/04/2027"
tern.tally:9:5: expected a date such as 2027-04-12, but the line ends
tern.tally:10:17: expected the end of the line, but found "Skua"
tern.tally:11:11: a date needs a line of its own
tern.tally:12:1: expected a line that starts with "boat", "date" or "rope", but found "daet"

Wet weight by rope
Rope       Entries  Length m     Wet kg  Worked out kg  Spoiled kg
A1          1 of 1    50.000    400.000          0.000       0.000
A3          1 of 1    50.000    350.000          0.000       0.000
A4          1 of 1    50.000    360.000          0.000       0.000
All ropes   3 of 3   150.000  1,110.000          0.000       0.000

Drained weight by rope
Rope       Entries  Length m  Drained kg  Worked out kg  Spoiled kg
A1          0 of 1         -           -              -           -
A3          0 of 1         -           -              -           -
A4          0 of 1         -           -              -           -
All ropes   0 of 3         -           -              -           -

Wet weight by boat
Boat       Entries  Length m     Wet kg  Worked out kg  Spoiled kg
Skua        1 of 1    50.000    360.000          0.000       0.000
Tern        2 of 2   100.000    750.000          0.000       0.000
All boats   3 of 3   150.000  1,110.000          0.000       0.000

Drained weight by boat
Boat       Entries  Length m  Drained kg  Worked out kg  Spoiled kg
Skua        0 of 1         -           -              -           -
Tern        0 of 2         -           -              -           -
All boats   0 of 3         -           -              -           -

Wet weight by date
Date        Entries  Length m     Wet kg  Worked out kg  Spoiled kg
2027-02-28   1 of 1    50.000    400.000          0.000       0.000
2027-04-12   1 of 1    50.000    360.000          0.000       0.000
Undated      1 of 1    50.000    350.000          0.000       0.000
All dates    3 of 3   150.000  1,110.000          0.000       0.000

Drained weight by date
Date        Entries  Length m  Drained kg  Worked out kg  Spoiled kg
2027-02-28   0 of 1         -           -              -           -
2027-04-12   0 of 1         -           -              -           -
Undated      0 of 1         -           -              -           -
All dates    0 of 3         -           -              -           -
