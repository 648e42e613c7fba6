Entries: 0 counted, 3 refused, 0 overlapping
Tolerance for losses, in percentage points: 0.5

Refused, and not in the totals
tern.tally:2:9: can't read "0-1.200m": the point may mark thousands; leave it out, or use at most two decimals
tern.tally:3:9: can't read "1.100-1200m": the point may mark thousands; leave it out, or use at most two decimals
tern.tally:4:32: can't read "12.500": the point may mark thousands; leave it out, or use at most two decimals
