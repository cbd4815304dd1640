# Notes

## Rules that must always hold
1. A search finds every stretch that ranks in the same order as my scribble, even if it overlaps
   another, and equal heights match only equal heights. No other stretch is ever reported, with
   `--best` and `--at` too.
2. A match at a seam between pieces is found exactly once, and the answer is the same on any number of
   threads, with or without `--best`.
3. A seed always gives the same ridge, however it is cut up and however much of it I scan.
4. The stretches that are drawn show the real terrain. A plain search shows the first matches. With
   `--best`, no match that a search leaves out should have come before one that's shown.
5. A billion points take seconds, even with `--best` and `--heights 1,2`. The ridge is never held in
   memory all at once, and with `--best`, memory doesn't grow with the matches that aren't shown.
6. When each column is a point, a mark that stands higher ranks higher, and marks that stand equally
   high rank equal. At any `--points`, marks other than blocks and Braille dots read as three evenly
   spaced heights to a row.
7. My drawing has the same signature whether its lines end in LF, CR LF or CR. Colors, titles and
   links never change it, with any of those.
8. With `--best`, a search reduces my drawing only if it has no match, and then to the most points
   allowed that have one. So it always finds something on a ridge that has a point. `--at` never
   reduces a drawing below `--points`.
9. With `--at`, a match has the same picture, heights and likeness as it had in the search that found
   it. It comes as quickly for the last match of the longest ridge as for the first.
10. I'm warned whenever the ranks printed for my drawing are all 1, and only then.

## Other rules

### Reading a scribble
- In a drawing, columns with no mark are left out, and tab stops are 8 columns apart. A drawing with
  more columns than `--points` is averaged in bands of equal width. A narrower one has a point for
  each column.
- Columns line up as in a terminal, so an emoji takes two, however many characters it's made of.
- White space and invisible characters, such as the Hangul filler, aren't marks.
- Any carriage returns directly before a line feed, however many, belong to that one line end. A stray
  `ESC` between them is left out like any escape, so it doesn't split the line end. Anything that isn't
  left out does, even a space, and LF CR is two line ends.
- `--heights` takes whole numbers, and can't go with a file or `--points`.
- A POINT in plain digits may begin with zeros, but one with commas may not. One that is well formed
  but too large for any ridge is refused as past the end. A POINT is refused before the scribble is
  read.

### Searching
- The spec's "at most two earlier ones" means two for each attempt to extend a match. Windows may be
  ruled out ahead of the scan, so long as the matches are the same.
- Ground below 0 m is sea, and is level at 0.
- `--show` has no limit. Without `--best`, showing more than 1,024 matches may scan some of the ridge
  twice.
- With `--best`, a drawing is reduced to the same number of points whatever `--show` is, even 0. On a
  ridge with no points it isn't reduced, and the signature first tried is followed by `No match in …`.

### Printing
- Points are numbered from 0, and matches from 1. The count covers the whole ridge, however few
  matches are shown.
- The points that `--best` first tried are written with commas, as in `No match at 2,000 points`.
- A picture is as wide as the terminal, up to 100 columns, or 80 if the output isn't a terminal. Its
  heights are scaled to fill it.
- Without `--best`, the signature is drawn by its ranks. With it, its own heights are scaled and rounded
  as a match's are.
- A bad option, or a scribble that can't be read, exits with 2. Those, and a scribble that is refused,
  print nothing on standard output.
- A run that is cut short because its output was closed, as by `| head`, ends quietly with 141, before
  the warning about a level drawing.
