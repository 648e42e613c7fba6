#!/bin/sh
# Runs the built program, $PROGRAM, on far more entries than a farm has, in the shapes that would
# show work that grows faster than the input.
set -eu

entries=200000

# Every span is on one rope, from the far end back, and they only touch.
awk -v n=$entries 'BEGIN {
  for (i = n; i > 0; i--) {
    print "boat B" i % 7
    print "rope A " i - 1 "-" i "m wet 10kg drained 8kg loss 20% of wet spoiled 5% of drained"
  }
}' | "$PROGRAM" --pay > out
grep -Eq '^All ropes +200000 of 200000 +200,000.000 +2,000,000.000 +0.000 +0.000$' out
grep -Eq '^All boats +200000 of 200000 +200,000.000 +1,600,000.000 +0.000 +80,000.000$' out
grep -q '^All boats: 1,520,000.000 kg drained$' out

# Every entry has a boat of its own, and every other one is paid wet.
awk -v n=$entries 'BEGIN {
  for (i = 0; i < n; i++) print "boat B" i "\nrope A " i "-" i + 1 "m " (i % 2 ? "wet 2kg" : "drained 1kg")
}' | "$PROGRAM" --pay > out
[ "$(grep -c '^B[0-9]*: ' out)" = $entries ]
grep -q '^All boats: 200,000.000 kg wet and 100,000.000 kg drained$' out

# Every entry has a rope of its own.
awk -v n=$entries 'BEGIN { print "boat Tern"; for (i = 0; i < n; i++) print "rope R" i " 0-1m wet 1kg" }' |
  "$PROGRAM" > out
[ "$(grep -c '^R[0-9]' out)" = $((2 * entries)) ]

# Every entry overlaps every other.
code=0
awk -v n=$entries 'BEGIN { print "boat Tern"; for (i = 0; i < n; i++) print "rope A 0-1m wet 1kg" }' |
  "$PROGRAM" > out 2> err || code=$?
[ $code = 1 ]
[ "$(grep -c ' overlaps ' out)" = $entries ]

# A season of 300,000 entries: 30,000 spans, each cut ten times, a month apart.
awk 'BEGIN {
  print "boat Tern"
  for (month = 1; month <= 10; month++) for (i = 0; i < 30000; i++) {
    if (i % 1500 == 0) printf "date 2027-%02d-%02d\n", month, i / 1500 + 1
    print "rope R" i % 300 " " int(i / 300) "-" int(i / 300) + 1 "m wet 10kg"
  }
}' | "$PROGRAM" --pay --regrowth 28 --from 2027-04-12 --to 2027-04-18 > out
grep -q '^Entries: 10500 counted, 0 refused, 0 overlapping, 289500 outside the period$' out
grep -Eq '^All dates +10500 of 10500 +10,500.000 +105,000.000 ' out
grep -q '^Tern: 105,000.000 kg wet$' out

# One span is cut over and over for a century, and each cut is near thousands of other days.
code=0
awk -v n=$entries 'BEGIN {
  print "boat Tern"
  for (i = 0; i < n; i++) {
    printf "date %d-%02d-%02d\n", 2000 + i % 100, int(i / 100) % 12 + 1, int(i / 1200) % 28 + 1
    print "rope A 0-1m wet 1kg"
  }
}' | "$PROGRAM" --regrowth 15000 > out 2> err || code=$?
[ $code = 1 ]
[ "$(grep -c ' overlaps ' out)" = $entries ]

# Every entry is wrapped, and the last has a long run of blank lines before the rest of it.
code=0
awk -v n=$entries 'BEGIN {
  for (i = 0; i < n; i++) {
    print "boat Tern\nrope R" i " 0-1m wet 1kg"
    if (i == n - 1) for (j = 0; j < n; j++) print ""
    print "spoiled 40% of wet"
  }
}' | "$PROGRAM" --pay > out 2> err || code=$?
[ $code = 1 ]
grep -q '^Entries: 0 counted, 400000 refused, 0 overlapping$' out
grep -q '^stdin:599999:1: this entry may go on at line 800000; ' out
