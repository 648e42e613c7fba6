Entries: 0 counted, 8 refused, 0 overlapping
Tolerance for losses, in percentage points: 0.5

Refused, and not in the totals
stdin:1:11: an entry needs a line of its own
stdin:2:11: an entry needs a line of its own
stdin:3:16: expected the boat's name, but found "15%"
stdin:4:11: a boat's name can't hold a span or a weight; start a line with "rope"
stdin:5:11: a boat's name can't hold a span or a weight; start a line with "rope"
stdin:6:16: a date needs a line of its own
stdin:7:6: expected the boat's name, but found "?"
stdin:8:11: this could be the boat's number or a comment; take out the space after #, or add a word
