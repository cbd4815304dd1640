# skyline
Finds your signature in a mountain range. It reduces a scribble to ten heights, generates a ridge of
a billion points from a seed, and draws the first few stretches whose points rank in the same order.
Altitude doesn't matter, matches may overlap, and equal heights match only equal heights.

Build it with `stet build -o tmp/skyline`. Then scribble in a text file, as in examples/ada.txt:

          /\
         /  \              |
        /    \             |
       /------\        .--.|      .--.
      /        \      (    |     (    |      _.-'
    _/          \____/ `--' \___/ `--' \__.-'

The match is the solid part of the picture, and the ground around it is shaded.

    $ tmp/skyline examples/ada.txt --show 1
    Your signature ranks 5,9,7,1,8,5,3,6,2,4.
                             ⢀⣾⣶⣄         ⡀
                            ⣠⣿⣿⣿⣿⣿⣦      ⢰⣿⣆
                           ⣴⣿⣿⣿⣿⣿⣿⣿⣇    ⢠⣿⣿⣿⣷⡀      ⢠⣦
                          ⢸⣿⣿⣿⣿⣿⣿⣿⣿⣿⡆   ⣾⣿⣿⣿⣿⣿⣦⣀   ⣰⣿⣿⣧⡀
                          ⢸⣿⣿⣿⣿⣿⣿⣿⣿⣿⣿⡀ ⣸⣿⣿⣿⣿⣿⣿⣿⣿⣷⣄⣾⣿⣿⣿⣿⣷⡄  ⣠⣶⡇
                          ⢸⣿⣿⣿⣿⣿⣿⣿⣿⣿⣿⣷⢰⣿⣿⣿⣿⣿⣿⣿⣿⣿⣿⣿⣿⣿⣿⣿⣿⣿⣿⣴⣿⣿⣿⡇
                          ⢸⣿⣿⣿⣿⣿⣿⣿⣿⣿⣿⣿⣿⣿⣿⣿⣿⣿⣿⣿⣿⣿⣿⣿⣿⣿⣿⣿⣿⣿⣿⣿⣿⣿⣿⡇

    Found 9 matches in 1,000,000,000 points of range 1.

    Match 1 starts at point 168,908,108.
                             ⣠⣾⣷⣦⣄⡀      ⢀⣄
    ⣀          ⡠⣄⡀         ⣠⣾⣿⣿⣿⣿⣿⣿⣆    ⢀⣾⣿⣷⣦⡀       ⡀
    ⡀⠋⡑⠢⣄     ⡔⠃⡀⠊⡑⠢⡀    ⡠⣺⣿⣿⣿⣿⣿⣿⣿⣿⣿⣧  ⣠⣿⣿⣿⣿⣿⣿⣷⣶⣤⣀⣤⣶⣿⣿⣦⣄   ⢀⣠⡤⣀
    ⡀⠂⡀⠂⡀⠓⡄ ⢀⠎⡀⠂⡀⠂⡀⠂⡈⠓⣄⢀⡔⠃⣸⣿⣿⣿⣿⣿⣿⣿⣿⣿⣿⣷⣰⣿⣿⣿⣿⣿⣿⣿⣿⣿⣿⣿⣿⣿⣿⣿⣿⣿⣷⣴⣾⣿⣿⡇⡀⠋⡒⢄     ⡠⣢         ⡠⠊
    ⡀⠂⡀⠂⡀⠂⡈⠢⡃⠂⡀⠂⡀⠂⡀⠂⡀⠂⡀⠃⡀⠂⣸⣿⣿⣿⣿⣿⣿⣿⣿⣿⣿⣿⣿⣿⣿⣿⣿⣿⣿⣿⣿⣿⣿⣿⣿⣿⣿⣿⣿⣿⣿⣿⣿⣿⣿⡇⡀⠂⡀⠂⡑⢄ ⢀⡜⠂⡀⠳⡀     ⡠⠊⡀⠂
    ⡀⠂⡀⠂⡀⠂⡀⠂⡀⠂⡀⠂⡀⠂⡀⠂⡀⠂⡀⠂⡀⠂⣸⣿⣿⣿⣿⣿⣿⣿⣿⣿⣿⣿⣿⣿⣿⣿⣿⣿⣿⣿⣿⣿⣿⣿⣿⣿⣿⣿⣿⣿⣿⣿⣿⣿⣿⡇⡀⠂⡀⠂⡀⠂⡑⠃⡀⠂⡀⠂⡘⢄ ⢀⡔⠊⡀⠂⡀⠂
    ⡀⠂⡀⠂⡀⠂⡀⠂⡀⠂⡀⠂⡀⠂⡀⠂⡀⠂⡀⠂⡀⠂⣸⣿⣿⣿⣿⣿⣿⣿⣿⣿⣿⣿⣿⣿⣿⣿⣿⣿⣿⣿⣿⣿⣿⣿⣿⣿⣿⣿⣿⣿⣿⣿⣿⣿⣿⡇⡀⠂⡀⠂⡀⠂⡀⠂⡀⠂⡀⠂⡀⠊⡊⠃⡀⠂⡀⠂⡀⠂
    Heights in meters: 1431 1457 1445 1409 1451 1431 1422 1436 1414 1427

Draw with any characters. Only the top edge counts. The marks `_ . ,` sit low in their row and
``^ ' " ` `` sit high, so one line is enough. You can also give the heights yourself.

    echo '_.-^-.^_' | tmp/skyline
    tmp/skyline --heights 2,9,4,6,1 --seed 7
    tmp/skyline examples/ada.txt --points 11 --length 10000000000

Each extra point makes a match ten or more times rarer, so a long scribble may well find nothing.
`--help` lists the options.

## How it works
- **The scan** (src/signature.stet) is Knuth-Morris-Pratt search on relative order. A new point is
  compared with the two earlier ones that are nearest to it in the signature's ranking, and a
  mismatch follows a failure link. It decides every match that is counted.
- **The terrain** (src/terrain.stet) is made by midpoint displacement from hashes, so any stretch can
  be generated by itself.
- **The sieve** (src/sieve.stet and src/plan.stet) keeps nearly all of the ridge from reaching the
  scan. It generates 32 tiles side by side in vectors (src/batch.stet and src/rows.stet), and rules
  out windows 32 at a time. For ten heights or more it generates every other point, and the rest only
  for the windows that remain. It passes over most of a tile that is too gentle for the signature's
  peaks and dips.
- **The threads** (src/search.stet) each take a piece of the ridge at a time. A signature of more
  than 16 heights is sieved by its first 16, and one of one or two heights isn't sieved. For those,
  the scan reads whole parts of a piece, and skips the windows that rise and fall in the wrong places
  (src/slopes.stet).

On four cores of a Xeon with AVX-512, ten billion points take this long with examples/ada.txt, in
under 3 MB. With only AVX2, they take a little over twice as long.

| `--points` | Matches | Time |
|-|-|-|
| 6 | 14,812,387 | 0.65 s |
| 10 | 68 | 0.35 s |
| 12 | 1 | 0.25 s |

The example above takes 0.04 s, or 0.14 s on one core. A signature that matches half of all windows
takes 1.4 s for a billion points.

## What's proved
- For any signature and any list of heights, the scan returns exactly the windows in which every
  pair of points compares as it does in the signature, each once and in order. That covers overlaps,
  equal heights, building the failure links and the skip by slopes. It holds for both forms of the
  scan: the one for the sieve's short stretches, and the one for whole parts.
- That scan always ends and never panics, short of running out of memory.
- However a ridge is divided, each window lies wholly inside exactly one piece, and no piece runs
  past the end.

## What's only tested
- That the sieve hands the scan the real terrain, and every matching window exactly once. So it's
  only tested that the program as a whole misses no match. The sieve is compared with ranking every
  window the slow way, across the seams of its blocks and tiles, and its heights with the terrain's.
  On ten billion points, the built program has to give the answers that it gave with no sieve.
- That the search scans each piece once, adds up the counts and keeps the first matches. It's compared
  with ranking every window the slow way, with pieces as small as one window. On a billion points and
  real threads, the counts of rises, falls and level steps have to add up to the number of steps, and
  the output has to be the same on different numbers of threads.
- That a seed gives the same ground however the ridge is cut. It's compared with a plain version that
  works out one point at a time.
- Reducing a scribble, drawing the pictures and reading the options.
