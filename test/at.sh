#!/bin/sh
# Runs the built program, $PROGRAM, with --at, on the longest ridge and with a long scribble.
set -eu

# Takes a limit in seconds of processor time, which a busy machine doesn't add to, and then the
# program's arguments.
within() (
  ulimit -t "$1"
  shift
  "$PROGRAM" --length 72057594037927936 "$@" > out
)

# A stretch's own heights are a perfect match for it. These are the first and the last.
within 1 --best --heights 3769,3773,3774,3762,3768 --at 0
grep -q '^Match at point 0 of range 1. Likeness 100.0%.$' out
within 1 --best --heights 3753,3754,3765,3766,3756 --at 72,057,594,037,927,931
grep -q '^Match at point 72,057,594,037,927,931 of range 1. Likeness 100.0%.$' out

# Comparing every pair of a million points would take far longer than this.
awk 'BEGIN { for (i = 0; i < 500000; i++) printf "_^" }' > long
within 20 long --best --points 999999 --at 72,057,594,036,927,937
grep -q '^No match at point' out
