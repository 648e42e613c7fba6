#!/bin/sh
# Runs the built program, $PROGRAM, on far more entries than a farm has, in the shapes that would
# show work that grows faster than the input.
set -eu

entries=200000

# Every span is on one rope, from the far end back, and they only touch.
awk -v n=$entries 'BEGIN {
  for (i = n; i > 0; i--) {
    print "boat B" i % 7
    print "rope A " i - 1 "-" i "m wet 10kg drained 8kg loss 20% of wet spoiled 5% of drained"
  }
}' | "$PROGRAM" > out
grep -Eq '^All ropes +200000 of 200000 +200,000.000 +2,000,000.000 +0.000 +0.000$' out
grep -Eq '^All boats +200000 of 200000 +200,000.000 +1,600,000.000 +0.000 +80,000.000$' out

# Every entry has a rope of its own.
awk -v n=$entries 'BEGIN { print "boat Tern"; for (i = 0; i < n; i++) print "rope R" i " 0-1m wet 1kg" }' |
  "$PROGRAM" > out
[ "$(grep -c '^R[0-9]' out)" = $((2 * entries)) ]

# Every entry overlaps every other.
code=0
awk -v n=$entries 'BEGIN { print "boat Tern"; for (i = 0; i < n; i++) print "rope A 0-1m wet 1kg" }' |
  "$PROGRAM" > out 2> err || code=$?
[ $code = 1 ]
[ "$(grep -c ' overlaps ' out)" = $entries ]
