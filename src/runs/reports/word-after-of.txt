Entries: 0 counted, 5 refused, 0 overlapping
Tolerance for losses, in percentage points: 0.5

Refused, and not in the totals
stdin:2:37: expected "wet" or "drained", but found "wet,"
stdin:3:44: expected "wet" or "drained", but found "Drained."
stdin:4:37: expected "wet" or "drained", but found "dry"
stdin:5:30: 15% doesn't say which weight it's a share of; add "of wet" or "of drained"
stdin:6:30: 15% doesn't say which weight it's a share of; add "of wet" or "of drained"
