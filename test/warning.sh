#!/bin/sh
# Runs the built program, $PROGRAM, on a level drawing. Real output is buffered, but the warning
# still comes last when both streams go to one place.
set -eu

# This limits the run's seconds of processor time, which a busy machine doesn't add to.
ulimit -t 90

echo 'Ada Lovelace' | "$PROGRAM" --best > out 2>&1
tail -n 1 out | grep -q '^skyline: your scribble reads as level'
