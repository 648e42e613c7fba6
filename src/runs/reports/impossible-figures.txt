Entries: 0 counted, 9 refused, 0 overlapping
Tolerance for losses, in percentage points: 0.5

Refused, and not in the totals
stdin:2:19: a weight can't be 0; leave out one that wasn't taken
stdin:3:25: the drained weight is more than the wet weight
stdin:4:28: a loss has to be less than 100% of wet
stdin:5:24: no more than 100% can be spoiled
stdin:6:24: this is a share of the drained weight, but the entry gives neither that nor a loss
stdin:7:24: "wet" is given twice
stdin:8:9: a span has to end after it starts
stdin:9:19: can't read "1,200kg": write digits, with a point for any decimals and no commas
stdin:10:1: the entry needs a wet weight, a drained weight or both
