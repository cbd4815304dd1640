#!/bin/sh
# Runs the built program, $PROGRAM, with --best, on a billion points and on real threads.
set -eu

# This limits each run's seconds of processor time, which a busy machine doesn't add to.
ulimit -t 90

ada="$(dirname "$0")/../examples/ada.txt"

cat > expected <<'END'
Found 9 matches in 1,000,000,000 points of range 1.
Match 1 starts at point 970,343,838. Likeness 88.4%.
Heights in meters: 1576 1592 1584 1567 1585 1576 1574 1579 1568 1575
Match 2 starts at point 402,529,282. Likeness 88.2%.
Heights in meters: 3808 3840 3810 3778 3813 3808 3788 3809 3780 3803
Match 3 starts at point 785,366,651. Likeness 86.0%.
Heights in meters: 2202 2274 2254 2163 2272 2202 2187 2211 2168 2193
END

"$PROGRAM" "$ada" --best | grep -E '^(Found|Match|Heights)' | cmp - expected

# A reduced scribble prints one more line, and then what asking for that many points does.
echo "No match at 14 points, so your scribble is reduced to 11." > expected
"$PROGRAM" "$ada" --best --points 11 >> expected
"$PROGRAM" "$ada" --best --points 14 | cmp - expected

# Nearly half of all windows match, and all of those are perfect.
"$PROGRAM" --heights 1,2 --best > out
grep -q '^Found 456,917,295 matches' out
test "$(grep -c '^Match .* Likeness 100.0%' out)" = 3

# Showing this many makes a piece for each thread, so the seams move. Showing few makes many pieces.
best() { "$PROGRAM" --heights 1,9,4 --best --length 20000000 "$@"; }
best --show 20000 --threads 1 > one_thread
for threads in 2 3 4; do
  best --show 20000 --threads $threads | cmp - one_thread
done
best --show 20 > few
head -n "$(wc -l < few)" one_thread | cmp - few

# This begins as the sea does at any number of points, so none of its many tries is a quick one.
awk 'BEGIN { for (i = 0; i < 200; i++) printf "-"; print "_" }' > cliff
"$PROGRAM" cliff --best --points 201 --show 0 > out
grep -q '^No match at 201 points' out
grep -q '^Found' out
