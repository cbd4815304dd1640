#!/bin/sh
# Runs the built program, $PROGRAM, at full size and on real threads.
set -eu

count() {
  "$PROGRAM" --show 0 "$@" > counted
  sed -n 's/^Found \([0-9,]*\) match.*/\1/p' counted | tr -d ,
}

# Each of the 999,999,999 steps rises, falls or is level. One that was lost or repeated at any of
# the 120,000 seams would change the total.
rises=$(count --heights 1,2)
falls=$(count --heights 2,1)
levels=$(count --heights 1,1)
test $((rises + falls + levels)) = 999999999

# The same goes for the 13 ways in which three points can rank, which also need the sieve and the
# failure links.
total=0
for order in 1,2,3 1,3,2 2,1,3 2,3,1 3,1,2 3,2,1 1,1,2 1,2,1 2,1,1 1,2,2 2,1,2 2,2,1 1,1,1; do
  found=$(count --heights $order --length 20000003 --seed 9)
  total=$((total + found))
done
test $total = 20000001

# A scribble is found, it takes seconds, and the number of threads changes nothing.
printf '%s\n' '  /\' ' /--\  _ |  _' '/    \(_)|_(_)_.-' > scribble
timeout 60 "$PROGRAM" scribble > all_threads
test "$(grep -c '^Match' all_threads)" = 3
for threads in 1 3; do
  "$PROGRAM" --threads $threads < scribble > some_threads
  cmp all_threads some_threads
done

# A scribble may be longer than a part.
awk 'BEGIN { for (i = 0; i < 50000; i++) printf "_-^-" }' > long
"$PROGRAM" long --points 200000 --length 10000000 > out
grep -q '^No match in 10,000,000 points' out

# README.md quotes these, to show that one more point needn't make a match much rarer.
test "$(count --heights 0,1,2,3,4,5,6,7,8,9)" = 2121437
test "$(count --heights 0,1,2,3,4,5,6,7,8,9,10)" = 1656189
