# Notes

## Open questions about the spec
- Does a stray `ESC` between CR and LF split the line end? It begins no whole escape, but it's left out
  and a terminal doesn't show it. So here it doesn't, like any other escape that's left out.

The owner has settled these:
- "At most two earlier ones" means two for each attempt to extend a match.
- Ruling out windows ahead of the scan is welcome, so long as the matches are the same.
- `--show` has no limit. Its memory may grow with the matches shown, as README.md says.
- "No match at 2,000 points" has its comma.
- Where no match starts at POINT, or the stretch would run past `--length`, `--at` prints
  `No match at point …` and exits with 0.
- The refused cursor moves, the marks' heights and the line ends are as README.md lists them.
- A color code that is cut short, or begins with U+009B, is read as marks.
- A match is scaled together with the ground around it, so a small one may look flat.

## Rules that must always hold
1. Every stretch that is reported ranks in the same order as my scribble, and equal heights match
   only equal heights. That goes for `--at` too.
2. A search misses no stretch that ranks like my scribble, even if it overlaps another.
3. A match at a seam between pieces is found exactly once, so the answer is the same on any number
   of threads.
4. A seed always gives the same ridge, however it is cut up and however much of it I scan.
5. The stretches that are drawn show the real terrain. Without `--best` or `--at`, they're the first
   matches.
6. A billion points take seconds, and the ridge is never held in memory all at once.
7. When each column is a point, a mark that stands higher ranks higher, and marks that stand equally
   high rank equal.
8. A drawing with no blocks, Braille dots, curly quotes, lone carriage returns, cursor moves, zero bytes
   or escapes that carry text keeps its signature, at any `--points`: its marks read as three evenly
   spaced heights to a row.
9. My drawing has the same signature whether its lines end in LF, CR LF or CR. Colors, titles and
   links never change it, with any of those.
10. With `--best`, every stretch shown is a real match, and no match that a search leaves out should
    have come before one that's shown, on any number of threads.
11. With `--best`, a search reduces my drawing only if it has no match, and then to the most points
    allowed that have one. So it always finds something on a ridge that has a point. `--at` never
    reduces a drawing below `--points`.
12. With `--best`, a billion points still take seconds, even for `--heights 1,2`, and memory doesn't
    grow with the matches that aren't shown.
13. With `--at`, a match has the same picture, heights and likeness as it had in the search that found
    it.
14. `--at` answers as quickly for the last match of the longest ridge as for the first.
15. I'm warned whenever the ranks printed for my drawing are all 1, and only then.

## Other rules
- Points are numbered from 0, and matches from 1. The count covers the whole ridge, however few
  matches are shown.
- The start of each match that is shown is held until the scan ends, so memory grows with `--show`.
  Without `--best`, showing more than 1,024 may scan some of the ridge twice.
- In a drawing, columns with no mark are left out, and tab stops are 8 columns apart. A drawing with
  more columns than `--points` is averaged in bands of equal width. A narrower one has a point for
  each column.
- A carriage return ends a line, except that any directly before a line feed, however many, belong to
  that one line end. Escapes that are left out never split it in two. Anything else between them does,
  even a space, and LF CR is two line ends.
- Columns line up as in a terminal, so an emoji takes two, however many characters it's made of.
- White space, an empty Braille cell and invisible characters, such as the Hangul filler, aren't marks.
- `--heights` takes whole numbers and is never reduced, so it can't go with a file or `--points`.
- A match is drawn by its real heights, scaled with the ground around it to fill the picture. The
  signature is drawn by its ranks, or with `--best` by its own heights, scaled and rounded as a match's
  are.
- With `--best`, a drawing is reduced to the same number of points whatever `--show` is, even 0. On a
  ridge with no points it isn't reduced, and the signature first tried is followed by `No match in …`.
- A POINT in plain digits may begin with zeros, but one with commas may not. One that is well formed
  but too large for any ridge is refused as past the end. A POINT is refused before the scribble is
  read.
- A run that is cut short because its output was closed, as by `| head`, ends quietly with 141, before
  the warning about a level drawing.
- A picture is as wide as the terminal, up to 100 columns, or 80 if the output isn't a terminal.
- Ground below 0 m is sea, and is level at 0.
- Finding nothing exits with 0. A bad option, or a scribble that is unreadable or refused, exits with 2
  and prints nothing on standard output.
