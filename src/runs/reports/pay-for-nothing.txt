Entries: 0 counted, 0 refused, 0 overlapping, 1 outside the period
Tolerance for losses, in percentage points: 0.5
Period: from 2027-04-19
