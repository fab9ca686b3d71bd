#!/bin/sh
# Runs the built program, $PROGRAM, on a very long edge and on the widest search that it allows.
set -eux  # The trace shows which check failed.

# Prints an edge of holes 1.6 mm apart, with small errors, and with every fourth one missing.
holes() {
  LC_ALL=C awk -v count="$1" 'BEGIN {
    for (i = 0; i < count; i++) if (i % 4 != 2) printf "%.3f\n", i * 1.6 + 0.04 * sin(i * i)
  }'
}

holes 2000 | "$PROGRAM" -u 0.03 --min-pitch 1.2 --max-pitch 2.2 > out
grep -q '^Pitch  *1\.6000 ' out
grep -q '1500 measured, 500 missing' out

holes 2000 | "$PROGRAM" -u 0.03 --min-pitch 1.2 --max-pitch 2.2 --catalog > out
[ "$(cat out)" = 'perf 12½' ]

# This edge is 49.6 mm long, which is nearly 100,000 times the smallest pitch.
holes 32 > edge
code=0
"$PROGRAM" edge -u 0.03 --min-pitch 0.0005 --max-pitch 1000000 > out || code=$?
[ "$code" = 1 ]
# With these errors, a straight line through the holes has a slope of 1.5994. No residual can exceed
# half a pitch, so small ones score best, and 0.0073 is the widest whose chi-square prints as 0.0.
grep -qF 'Residuals at 1.5994, 0.7997, 0.5331, 0.0073 mm' out
grep -q '^ *0\.3998  *50\.020 ' out
# The heading counts the rows, and no two of them have the same gauge.
awk 'NF == 5 && $1 ~ /^[0-9]/ { print $2 }' out | uniq > gauges
grep -q "^No pitch chosen: $(grep -c . gauges) pitches" out

code=0
"$PROGRAM" edge -u 0.03 --min-pitch 0.0004 --max-pitch 2 2> err || code=$?
[ "$code" = 2 ]
grep -q 'too much to search' err

# A stamp's 40 positions can be kept in over 10,000 ways, and a long edge's in millions. Three nicks
# are set aside from each, and the stamp should take well under a second.
{ holes 49; echo 3.9 20.1 60.2; } > edge
timeout 3 "$PROGRAM" edge -u 0.03 --min-pitch 1 --max-pitch 2.5 --strays 3 > out
grep -q '^Holes  *37 measured, 12 missing' out
grep -q '^Strays  *3 set aside' out

{ holes 400; echo 3.9 20.1 60.2; } > edge
"$PROGRAM" edge -u 0.03 --min-pitch 1 --max-pitch 2.5 --strays 3 > out
grep -q '^Pitch  *1\.6000 ' out
[ "$(awk '$2 == "stray" { printf "%s ", $1 }' out)" = '3.9000 20.1000 60.2000 ' ]
"$PROGRAM" edge -u 0.03 --min-pitch 1 --max-pitch 2.5 --strays 3 --catalog > out
[ "$(cat out)" = 'perf 12½, 3 set aside' ]

# The widest search again, now for each count of strays. The smallest pitches fit with none.
{ holes 32; echo 3.9 20.1 30.7; } > edge
code=0
"$PROGRAM" edge -u 0.03 --min-pitch 0.0005 --max-pitch 1000000 --strays 3 > out || code=$?
[ "$code" = 1 ]
grep -q '^ *1\.5994  *12\.505  *8  *3 ' out
