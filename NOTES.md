# Notes

## Open questions about the spec
- "Each new point is checked against at most two earlier ones." This is read as two for each
  attempt to extend a match. After a mismatch, a failure link leads to a shorter partial match, and
  the point is tried against that one's two. Over a whole scan there are at most two attempts for
  each point.
- The spec doesn't mention skipping. When no partial match is under way, the scan passes over
  windows whose rises and falls already rule them out, which compares each point with only the one
  before it. The matches are the same.

## Rules that must always hold
1. Every stretch that is reported ranks in the same order as my scribble, and equal heights match
   only equal heights.
2. No stretch that ranks like my scribble is missed, even if it overlaps another.
3. A match at a seam between pieces is found exactly once, so the answer is the same on any number
   of threads.
4. A seed always gives the same ridge, however it is cut up and however much of it I scan.
5. The stretches that are drawn are the first ones on the ridge, and they show the real terrain.
6. A billion points take seconds, and the ridge is never held in memory all at once.
