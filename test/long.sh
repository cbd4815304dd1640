#!/bin/sh
# Gives the built program, $PROGRAM, scribbles of millions of points. Each takes a few seconds, and
# would take minutes if any work grew much faster than the scribble does.
set -eu

# This limits each run's seconds of processor time, which a busy machine doesn't add to.
ulimit -t 40

# Draws one line, of a motif that is repeated so many times.
draw() {
  awk -v motif="$1" -v times="$2" 'BEGIN { for (i = 0; i < times; i++) printf "%s", motif }'
}

finds_nothing_soon() {
  "$PROGRAM" "$@" > out
  grep -q '^No match' out
}

# With one point fewer than it has columns, a drawing has a great many different heights.
draw '_^' 1500000 | finds_nothing_soon --points 2999999 --length 0

# A level scribble begins as the sea does, so the sieve can't pass over much of the ridge.
draw '-' 4000000 | finds_nothing_soon --points 4000000 --threads 4

# Looking for each ending by itself would search the rest of the drawing at every title or link.
for ending in '\007' '\033\\'; do
  draw "_\\033]0;title$ending^" 1000000 | finds_nothing_soon --points 2000000 --length 0
  grep -q '^Your signature ranks 1,2,1,2,' out
done
