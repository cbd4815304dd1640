#!/bin/sh
# Runs the built program, $PROGRAM, with its real vector code. The expected answers are those of the
# plain search, which generates every point and has no sieve.
set -eu

ada="$(dirname "$0")/../examples/ada.txt"

# Prints the number of matches, and where the first three start.
findings() {
  "$PROGRAM" "$@" > found
  sed -n -e 's/^Found \([0-9,]*\) match.*/\1/p' -e 's/^Match .* point \(.*\)\./\1/p' found | xargs
}

test "$(findings "$ada" -l 10000000000 -p 6)" = "14,812,387 388 529 1,206"
test "$(findings "$ada" -l 10000000000 -p 10)" = "68 168,908,108 219,583,203 219,662,044"
test "$(findings "$ada" -l 10000000000 -p 12)" = "1 8,147,632,540"

# Smooth and level signatures have many matches, which overlap. The last is too long for the sieve.
test "$(findings -l 100000000 -s 3 -n 0 --heights 1,2,3,4,5,6,7,8,9,10)" = 199,804
test "$(findings -l 100000000 -s 3 -n 0 --heights 1,1,1,1,1,1,1,1,1,1,1,1)" = 1,042,117
test "$(findings -l 100000000 -s 3 -n 0 --heights 1,3,5,7,9,11,12,10,8,6,4,2)" = 1
test "$(findings -l 100000000 -s 3 -n 0 --heights 1,2,3,4,5,6,7,8,9,10,11,12,13,14,15,16,17)" = 49,905

# Only a ridge this long has pieces of more than one section. This answer is from the sieved search
# as it was before it had sections.
test "$(findings -l 18000000000 -s 3 -n 0 --heights 1,2,3,4,5,6,7,8,9,10,11,12,13,14,15,16,17)" = 10,134,471
