Entries: 4 counted, 2 refused, 2 overlapping
Tolerance for losses, in percentage points: 0.5

Refused, and not in the totals
examples/tern.tally:6:49: 15% doesn't say which weight it's a share of; add "of wet" or "of drained"
examples/sea-otter.tally:5:46: the loss is given as 25% of wet, but the weights make it 20%; was "of drained" meant?

Overlapping, and not in the totals
examples/tern.tally:5:1: rope B1 0-60m (Tern) overlaps 55-100m (Sea Otter) at examples/sea-otter.tally:4:1
examples/sea-otter.tally:4:1: rope B1 55-100m (Sea Otter) overlaps 0-60m (Tern) at examples/tern.tally:5:1

Wet weight by rope
Rope       Entries  Length m     Wet kg  Worked out kg  Spoiled kg
A1          2 of 2   100.000    780.500          0.000      38.050
A2          1 of 1   100.000  1,200.000          0.000       0.000
A10         0 of 1         -          -              -           -
All ropes   3 of 4   200.000  1,980.500          0.000      38.050

Drained weight by rope
Rope       Entries  Length m  Drained kg  Worked out kg  Spoiled kg
A1          1 of 2    50.000     340.000          0.000      13.600
A2          1 of 1   100.000     960.000        960.000       0.000
A10         1 of 1    80.000     560.000          0.000       0.000
All ropes   3 of 4   230.000   1,860.000        960.000      13.600

Wet weight by boat
Boat       Entries  Length m     Wet kg  Worked out kg  Spoiled kg
Sea Otter   1 of 2    50.000    380.500          0.000      38.050
Tern        2 of 2   150.000  1,600.000          0.000       0.000
All boats   3 of 4   200.000  1,980.500          0.000      38.050

Drained weight by boat
Boat       Entries  Length m  Drained kg  Worked out kg  Spoiled kg
Sea Otter   1 of 2    80.000     560.000          0.000       0.000
Tern        2 of 2   150.000   1,300.000        960.000      13.600
All boats   3 of 4   230.000   1,860.000        960.000      13.600
