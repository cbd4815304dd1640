# skyline
Skyline looks for your signature in a mountain range. It reduces a scribble to ten heights, generates a
ridge of a billion points from a seed, and draws the stretches whose points rank in the same order.
Altitude doesn't matter, matches may overlap, and equal heights match only equal heights.

## Find your signature
Scribble in a text file, with any characters. Only the top edge counts. This is examples/ada.txt:

          /\
         /  \              |
        /    \             |
       /------\        .--.|      .--.
      /        \      (    |     (    |      _.-'
    _/          \____/ `--' \___/ `--' \__.-'

Build the program with `stet build -o tmp/skyline`, and give it the file. It draws your signature, and
then the first few matches. A match is the solid part of its picture, and the ground around it is
shaded. In a terminal that is 80 columns wide, you'll see this:

    $ tmp/skyline examples/ada.txt --show 1
    Your signature ranks 5,9,7,1,8,5,3,6,2,4.
                             ⢀⣾⣶⣄         ⡀
                            ⣠⣿⣿⣿⣿⣿⣦      ⢰⣿⣆
                           ⣴⣿⣿⣿⣿⣿⣿⣿⣇    ⢠⣿⣿⣿⣷⡀      ⢠⣦
                          ⢸⣿⣿⣿⣿⣿⣿⣿⣿⣿⡆   ⣾⣿⣿⣿⣿⣿⣦⣀   ⣰⣿⣿⣧⡀
                          ⢸⣿⣿⣿⣿⣿⣿⣿⣿⣿⣿⡀ ⣸⣿⣿⣿⣿⣿⣿⣿⣿⣷⣄⣾⣿⣿⣿⣿⣷⡄  ⣠⣶⡇
                          ⢸⣿⣿⣿⣿⣿⣿⣿⣿⣿⣿⣷⢰⣿⣿⣿⣿⣿⣿⣿⣿⣿⣿⣿⣿⣿⣿⣿⣿⣿⣿⣴⣿⣿⣿⡇
                          ⢸⣿⣿⣿⣿⣿⣿⣿⣿⣿⣿⣿⣿⣿⣿⣿⣿⣿⣿⣿⣿⣿⣿⣿⣿⣿⣿⣿⣿⣿⣿⣿⣿⣿⣿⡇

    Found 9 matches in 1,000,000,000 points of range 1.

    Match 1 starts at point 168,908,108.
                             ⣠⣾⣷⣦⣄⡀      ⢀⣄
    ⣀          ⡠⣄⡀         ⣠⣾⣿⣿⣿⣿⣿⣿⣆    ⢀⣾⣿⣷⣦⡀       ⡀
    ⡀⠋⡑⠢⣄     ⡔⠃⡀⠊⡑⠢⡀    ⡠⣺⣿⣿⣿⣿⣿⣿⣿⣿⣿⣧  ⣠⣿⣿⣿⣿⣿⣿⣷⣶⣤⣀⣤⣶⣿⣿⣦⣄   ⢀⣠⡤⣀
    ⡀⠂⡀⠂⡀⠓⡄ ⢀⠎⡀⠂⡀⠂⡀⠂⡈⠓⣄⢀⡔⠃⣸⣿⣿⣿⣿⣿⣿⣿⣿⣿⣿⣷⣰⣿⣿⣿⣿⣿⣿⣿⣿⣿⣿⣿⣿⣿⣿⣿⣿⣿⣷⣴⣾⣿⣿⡇⡀⠋⡒⢄     ⡠⣢         ⡠⠊
    ⡀⠂⡀⠂⡀⠂⡈⠢⡃⠂⡀⠂⡀⠂⡀⠂⡀⠂⡀⠃⡀⠂⣸⣿⣿⣿⣿⣿⣿⣿⣿⣿⣿⣿⣿⣿⣿⣿⣿⣿⣿⣿⣿⣿⣿⣿⣿⣿⣿⣿⣿⣿⣿⣿⣿⣿⣿⡇⡀⠂⡀⠂⡑⢄ ⢀⡜⠂⡀⠳⡀     ⡠⠊⡀⠂
    ⡀⠂⡀⠂⡀⠂⡀⠂⡀⠂⡀⠂⡀⠂⡀⠂⡀⠂⡀⠂⡀⠂⣸⣿⣿⣿⣿⣿⣿⣿⣿⣿⣿⣿⣿⣿⣿⣿⣿⣿⣿⣿⣿⣿⣿⣿⣿⣿⣿⣿⣿⣿⣿⣿⣿⣿⣿⡇⡀⠂⡀⠂⡀⠂⡑⠃⡀⠂⡀⠂⡘⢄ ⢀⡔⠊⡀⠂⡀⠂
    ⡀⠂⡀⠂⡀⠂⡀⠂⡀⠂⡀⠂⡀⠂⡀⠂⡀⠂⡀⠂⡀⠂⣸⣿⣿⣿⣿⣿⣿⣿⣿⣿⣿⣿⣿⣿⣿⣿⣿⣿⣿⣿⣿⣿⣿⣿⣿⣿⣿⣿⣿⣿⣿⣿⣿⣿⣿⡇⡀⠂⡀⠂⡀⠂⡀⠂⡀⠂⡀⠂⡀⠊⡊⠃⡀⠂⡀⠂⡀⠂
    Heights in meters: 1431 1457 1445 1409 1451 1431 1422 1436 1414 1427

You can also pipe a drawing in, give the heights yourself, or search further with more points.
`--help` lists the options.

    echo '_.-^-.^_' | tmp/skyline
    tmp/skyline --heights 2,9,4,6,1 --seed 7
    tmp/skyline examples/ada.txt --points 11 --length 10000000000

The first matches are seldom the ones that look most like your scribble. Add `--best` to see the best
of the whole ridge. If your drawing has no match, this also tries it with fewer points.

    $ tmp/skyline examples/ada.txt --best --show 1
    …
    Match 1 starts at point 970,343,838. Likeness 88.4%.
    …

To see a match again, add `--at` to the command that found it, with the point from its heading. It's
drawn straight away, with no search, wherever it is on the ridge. This one is from a trillion points.

    $ tmp/skyline examples/ada.txt --best --points 12 --length 1000000000000 --at 821,883,436,532
    …
    Match at point 821,883,436,532 of range 1. Likeness 95.1%.
    …

## What's proved
These rules are about the answers that are worked out from a scribble's heights and the options, in
any run that finishes.

- **The search gives the same answer as ranking every window.** For any signature, seed and length, it
  counts exactly the stretches of the ridge that rank as the signature does, with overlaps and equal
  heights. It lists the first of those, in order, and as many as were asked for, if there are that
  many. So no match is lost or repeated where the threads divide the ridge, and their number changes
  nothing.
- **With `--best`, the search gives the best of those same matches.** It lists as many as were asked
  for, if there are that many, each once and best first. No match that's left out should have come
  before one that's listed, on any number of threads. Each likeness is the exact one for the real
  ground, rounded down, and is 100.0% only if it's perfect.
- **`--best` reduces a drawing below `--points` only if it has no match,** and then to the most points,
  up to 32, that have one. So with `--best`, a drawing has a match on any ridge that has a point.
- **`--at` draws only a real match,** which starts at the point given, is wholly on the ridge, and ranks
  as the scribble does. The check that it uses accepts every such match, and gives the likeness that a
  search with `--best` gives for the same heights.
- **A drawing gets a warning if the ranks printed for it are all 1, and only then.** It comes once,
  after those ranks.
- **A signature's ranks are in the same order as the scribble's heights.**
- **A match's picture is drawn from the real ground.**

The proofs take the compiler, and the standard library's threads, heap, sorted map and sorting, on trust.

## What's only tested
- **Reading the options and the scribble.** That includes the refusals, telling a drawing from
  `--heights`, what a drawing's heights are at each number of points, and that colors, titles and links
  never change a signature.
- **Passing those on, and printing what comes back.** That includes turning heights into dots, and that
  a picture shows the ground at the point in its heading. It also includes that `--at` does draw a
  match, with the same text, likeness and picture as the search, and that the warning has the right
  words and comes last.
- **That a search finishes.** Only its innermost scan is proved to. Elsewhere, an index or a plain sum
  that the compiler can't show to be in range is checked at run time, so a slip there would stop the
  program, and not give a wrong answer.
- **That the ridge stays where it is.** The proofs' "real ground" shares its hashes and its tables with
  the code, so a change to those would move the ridge and break no claim. Tests pin known stretches and
  counts.
- **That the proofs' own definitions are right.** The tests compare the search with ranking every
  window, likeness with exact fractions, and the terrain with a plain version.
- **The built program, with its real vector code and threads.** On ten billion points it has to give the
  answers that it gave before it had a sieve to rule windows out. On a billion, the counts of rises,
  falls and level steps have to add up, and the output has to be the same on different numbers of
  threads.
- **Time and memory.** The sieve has to rule out nearly everything, though one that let it all through
  would satisfy the proofs. A billion points have to take under a minute. On four threads, scans of one
  to ten billion points have to stay under 16 MB, and showing 100,000 matches under 32 MB. Two
  scribbles of millions of heights have to take under 40 s of processor time each. With `--best`, a
  billion points have to take under 90 s of processor time, and showing 1,000 matches under 8 MB. `--at`
  has to take under 1 s of processor time at each end of the longest ridge.

## The fine print

### How a drawing is read
A row is 1 high, and each mark stands this far above the bottom of its row, so one line is enough.
Lines may end in LF, CR LF or CR, or in a mix.

| Marks | Height |
|-|-|
| `_ . ,` | 1/6 |
| ``^ ' " ` ‘ ’ “ ”`` | 5/6 |
| `▁▂▃▄▅▆▇█` | 1/8 to 8/8 |
| `▖ ▗` | 1/2 |
| Every other block, from U+2580 to U+259F | 1 |
| A Braille cell (the empty one is blank) | 1/4, 2/4, 3/4 or 1, by its highest dot |
| Every other mark | 1/2 |

Letters all stand at 1/2, so a typed word is level, and a fine zigzag can be averaged level too.
Whenever the ranks printed for a drawing are all 1, the run ends with this line on standard error. It
still exits with 0, and `--heights` never gets the warning.

    skyline: your scribble reads as level, so it matches only level ground. Try marks such as _.-^ or another --points.

Colors, window titles, links and other escapes are left out. They take no columns, and never split a
CR LF in two. An escape that carries text begins with `ESC` and one of `] P X ^ _ k`. It runs to the
first `ESC \`, or, if it began with `ESC ]`, to the first BEL if that comes sooner. Any line ends
inside it are left out with it. A color code that is cut short, or that begins with U+009B in place of
`ESC [`, is read as marks.

A drawing is refused, with exit code 2, for the first of these that applies:
1. It isn't UTF-8 text. That includes any that holds a zero byte, as most UTF-16 does.
2. It moves the cursor, even inside another escape. That's a backspace, or an `ESC [` sequence that
   ends in `A` to `H`, `d` or `f`. Space it out with spaces instead.
3. It has an escape that carries text and never ends.
4. It's blank, once its escapes are left out.

### Matches and their pictures
A long scribble may well find nothing, and the run still exits with 0. More points usually make a match
rarer, but how much depends on the shape. examples/ada.txt has 743 matches at 9 points and 9 at 10, but
a steady slope has 2,121,437 at 10 points and still 1,656,189 at 11.

A match is scaled together with the ground around it, so a small one may look flat beside steep ground.

### `--best`
With `--best`, your signature is drawn by its own heights, since that's what the matches are judged by.

Likeness compares a match's real heights with your scribble's own: the exact averages of a drawing's
bands, or the numbers in `--heights`. Each run is scaled so that its lowest point is 0 and its highest
is 1, and a level run is all 0. Likeness is 1 minus the average distance between the two, point for
point. It's worked out exactly and rounded down to a tenth of a percent, so only a perfect one is
100.0%. The heights `0,10,5` and the ground `100 104 101` differ by 0, 0 and 1/4, which gives 11/12,
or 91.6%.

The greater likeness, as rounded, comes first. Of equals, the one with more meters between its lowest
and highest points comes first, and then the earlier one.

If a drawing has no match, `--best` reduces it afresh to fewer points. It uses the greatest number
that has a match and is at most 32, so it always finds something on a ridge that has a point. Each
number that it tries takes a scan of the ridge. `--heights` is never reduced.

    $ tmp/skyline examples/ada.txt --best --points 14
    No match at 14 points, so your scribble is reduced to 11.
    Your signature ranks 4,10,9,1,5,8,2,7,4,3,6.
    …

### `--at`
Give the point in plain digits, or with its commas just as the heading has them. Anything else is
refused with exit code 2, and so is a point at or past the end of the ridge, which `--length` still
sets. `--show` and `--threads` change nothing. `--at` never reduces a drawing below `--points`, so if
the search reduced yours, give the number that it was reduced to.

If the ground there doesn't rank as your scribble does, or the ridge ends before the stretch would,
there's no match to draw. That exits with 0, like a search that finds nothing.

    $ tmp/skyline examples/ada.txt --at 5
    …
    No match at point 5 of range 1. Check your scribble, --points, --seed and --length.

### Time and memory
On four cores of a Xeon with AVX-512, ten billion points take this long with examples/ada.txt, in
under 3 MB. With only AVX2, they take a little over twice as long.

| `--points` | Matches | Time |
|-|-|-|
| 6 | 14,812,387 | 0.65 s |
| 10 | 68 | 0.35 s |
| 12 | 1 | 0.25 s |

The first example takes 0.04 s, or 0.14 s on one core. A signature that matches half of all windows
takes 1.4 s for a billion points. Memory grows with the matches that are shown, to about 15 MB for
100,000, and with the signature, to about 65 MB for a million heights.

With `--best`, a billion points take about 3 s for `--heights 1,2`, and 1 s to reduce examples/ada.txt
from 45 points to 11. A drawing that is level nearly to its end takes about 7 s to reduce. Memory grows
with the matches shown times the threads, to about 25 MB for 100,000 on four.

`--at` takes about a millisecond, at either end of the longest ridge.

## How it works
The files named here are in src/, and main.stet is the place to start.

- **A drawing** (scribble.stet) loses its escapes (escapes.stet) and is laid out in rows and columns
  (layout.stet). Its top marks (marks.stet) are averaged in bands, which are then ranked (ranking.stet).
- **The scan** (signature.stet) is Knuth-Morris-Pratt search on relative order. A new point is compared
  with the two earlier ones that are nearest to it in the signature's ranking, and a mismatch follows a
  failure link. It decides every match that is counted.
- **The terrain** (terrain.stet) is made by midpoint displacement from hashes, so any stretch can be
  generated by itself.
- **The sieve** (sieve.stet and plan.stet) keeps nearly all of the ridge from reaching the scan. It
  generates 32 tiles side by side in vectors (batch.stet and rows.stet), and rules out windows 32 at a
  time. For ten heights or more it generates every other point, and the rest only for the windows that
  remain. It passes over most of a tile that is too gentle for the signature's peaks and dips.
- **The threads** each take a piece of the ridge at a time (pieces.stet), and send it through the sieve
  to the scan (scanning.stet). A signature of more than 16 heights is sieved by its first 16
  (picker.stet), and one of one or two heights isn't sieved. For those, the scan reads whole parts of a
  piece (sections.stet), and skips the windows that rise and fall in the wrong places (slopes.stet).
- **In a plain search** (first_search.stet), a piece keeps at most 1,024 matches at first
  (tallies.stet), and is scanned again if more of them are to be shown.
- **With `--best`** (best_search.stet), each piece has a podium (podiums.stet), which judges its matches
  (likeness.stet) and keeps as many as are to be shown. The more that is, the fewer pieces there are,
  down to one for each thread. If there's no match, best.stet reduces the drawing and searches again.
- **With `--at`** (place.stet), just that stretch is generated, scanned and judged.

### Where the claims are
| Rule | Its claims are on |
|-|-|
| The search | `find_matches` in first_search.stet |
| Both rules of `--best` | `find` in best.stet, and `only_perfect_is_perfect` in likeness.stet |
| `--at` | `print_at` in main.stet, and `likeness_at` and `best_matches_are_there` in place.stet |
| The warning | `print_answer` in main.stet |
| The ranks | `ranks` in ranking.stet |
| The picture | `print_stretch` in main.stet |

The search rests on proofs that both generators give the real ground, that the sieve rules out no match,
and that the scan finds exactly the matches in what it's given. The scan also always ends and never
panics, short of running out of memory.

Ranking every window is `matches_in` in goals.stet. The real ground is `ground` in terrain.stet, which
defines each height from the seed and the position alone, with exact sums.
