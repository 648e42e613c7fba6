Entries: 0 counted, 0 refused, 2 overlapping
Tolerance for losses, in percentage points: 0.5

Overlapping, and not in the totals
tern.tally:2:1: rope NW1 0-100m (Tern) overlaps 0-100m (Skua) at skua.tally:2:1
skua.tally:2:1: rope N-W1 0-100m (Skua) overlaps 0-100m (Tern) at tern.tally:2:1
