#!/bin/sh
# Measures the peak memory of the built program, $PROGRAM. A billion heights would take 4,000 MB.
set -eu

if ! /usr/bin/time -f %M true 2> /dev/null; then
  echo "measuring memory needs GNU time" > "$SKIP_FILE"
  exit 0
fi

# Takes a limit in MB, and then the program's arguments.
stays_under() {
  limit=$1
  shift
  /usr/bin/time -f %M -o peak "$PROGRAM" --threads 4 "$@" > /dev/null
  echo "$(cat peak) KB for $*"
  test "$(cat peak)" -lt $((limit * 1024))
}

# These are sieved, not sieved, and sieved by their first points. The last finds all of the sea.
stays_under 16 --heights 5,9,7,1,8,5,3,6,2,4 --length 10000000000
stays_under 16 --heights 1,2
stays_under 16 --heights 1,1,1,1,1,1,1,1,1,1,1,1,1,1,1,1,1,1,1,1

# Every piece has enough matches to fill the list, but only the first piece's are wanted.
stays_under 32 --heights 1,2 --show 100000
stays_under 32 --heights 1,2,3 --show 100000

# Any piece may have the best matches, but together they keep few more than are shown.
stays_under 8 --heights 1,2 --best --show 1000
stays_under 32 --heights 1,2,3 --best --show 100000 --length 200000000
