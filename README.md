# skyline
Finds your signature in a mountain range. It reduces a scribble to ten heights, generates a ridge of
a billion points from a seed, and draws the first few stretches whose points rank in the same order.
Altitude doesn't matter, matches may overlap, and equal heights match only equal heights.

Build it with `stet build -o tmp/skyline`. Then scribble in a text file, as in examples/ada.txt:

          /\
         /  \              |
        /    \             |
       /------\        .--.|      .--.
      /        \      (    |     (    |      _.-'
    _/          \____/ `--' \___/ `--' \__.-'

The match is the solid part of the picture, and the ground around it is shaded.

    $ tmp/skyline examples/ada.txt --show 1
    Your signature ranks 5,9,7,1,8,5,3,6,2,4.
                             ⢀⣾⣶⣄         ⡀
                            ⣠⣿⣿⣿⣿⣿⣦      ⢰⣿⣆
                           ⣴⣿⣿⣿⣿⣿⣿⣿⣇    ⢠⣿⣿⣿⣷⡀      ⢠⣦
                          ⢸⣿⣿⣿⣿⣿⣿⣿⣿⣿⡆   ⣾⣿⣿⣿⣿⣿⣦⣀   ⣰⣿⣿⣧⡀
                          ⢸⣿⣿⣿⣿⣿⣿⣿⣿⣿⣿⡀ ⣸⣿⣿⣿⣿⣿⣿⣿⣿⣷⣄⣾⣿⣿⣿⣿⣷⡄  ⣠⣶⡇
                          ⢸⣿⣿⣿⣿⣿⣿⣿⣿⣿⣿⣷⢰⣿⣿⣿⣿⣿⣿⣿⣿⣿⣿⣿⣿⣿⣿⣿⣿⣿⣿⣴⣿⣿⣿⡇
                          ⢸⣿⣿⣿⣿⣿⣿⣿⣿⣿⣿⣿⣿⣿⣿⣿⣿⣿⣿⣿⣿⣿⣿⣿⣿⣿⣿⣿⣿⣿⣿⣿⣿⣿⣿⡇

    Found 9 matches in 1,000,000,000 points of range 1.

    Match 1 starts at point 168,908,108.
                             ⣠⣾⣷⣦⣄⡀      ⢀⣄
    ⣀          ⡠⣄⡀         ⣠⣾⣿⣿⣿⣿⣿⣿⣆    ⢀⣾⣿⣷⣦⡀       ⡀
    ⡀⠋⡑⠢⣄     ⡔⠃⡀⠊⡑⠢⡀    ⡠⣺⣿⣿⣿⣿⣿⣿⣿⣿⣿⣧  ⣠⣿⣿⣿⣿⣿⣿⣷⣶⣤⣀⣤⣶⣿⣿⣦⣄   ⢀⣠⡤⣀
    ⡀⠂⡀⠂⡀⠓⡄ ⢀⠎⡀⠂⡀⠂⡀⠂⡈⠓⣄⢀⡔⠃⣸⣿⣿⣿⣿⣿⣿⣿⣿⣿⣿⣷⣰⣿⣿⣿⣿⣿⣿⣿⣿⣿⣿⣿⣿⣿⣿⣿⣿⣿⣷⣴⣾⣿⣿⡇⡀⠋⡒⢄     ⡠⣢         ⡠⠊
    ⡀⠂⡀⠂⡀⠂⡈⠢⡃⠂⡀⠂⡀⠂⡀⠂⡀⠂⡀⠃⡀⠂⣸⣿⣿⣿⣿⣿⣿⣿⣿⣿⣿⣿⣿⣿⣿⣿⣿⣿⣿⣿⣿⣿⣿⣿⣿⣿⣿⣿⣿⣿⣿⣿⣿⣿⣿⡇⡀⠂⡀⠂⡑⢄ ⢀⡜⠂⡀⠳⡀     ⡠⠊⡀⠂
    ⡀⠂⡀⠂⡀⠂⡀⠂⡀⠂⡀⠂⡀⠂⡀⠂⡀⠂⡀⠂⡀⠂⣸⣿⣿⣿⣿⣿⣿⣿⣿⣿⣿⣿⣿⣿⣿⣿⣿⣿⣿⣿⣿⣿⣿⣿⣿⣿⣿⣿⣿⣿⣿⣿⣿⣿⣿⡇⡀⠂⡀⠂⡀⠂⡑⠃⡀⠂⡀⠂⡘⢄ ⢀⡔⠊⡀⠂⡀⠂
    ⡀⠂⡀⠂⡀⠂⡀⠂⡀⠂⡀⠂⡀⠂⡀⠂⡀⠂⡀⠂⡀⠂⣸⣿⣿⣿⣿⣿⣿⣿⣿⣿⣿⣿⣿⣿⣿⣿⣿⣿⣿⣿⣿⣿⣿⣿⣿⣿⣿⣿⣿⣿⣿⣿⣿⣿⣿⡇⡀⠂⡀⠂⡀⠂⡀⠂⡀⠂⡀⠂⡀⠊⡊⠃⡀⠂⡀⠂⡀⠂
    Heights in meters: 1431 1457 1445 1409 1451 1431 1422 1436 1414 1427

Draw with any characters. Only the top edge counts. The marks `_ . ,` sit low in their row and
``^ ' " ` `` sit high, so one line is enough. You can also give the heights yourself.

    echo '_.-^-.^_' | tmp/skyline
    tmp/skyline --heights 2,9,4,6,1 --seed 7
    tmp/skyline examples/ada.txt --points 11 --length 10000000000

Each extra point makes a match ten or more times rarer, so a long scribble may well find nothing.
`--help` lists the options.

## How it works
- **The scan** (src/signature.stet) is Knuth-Morris-Pratt search on relative order. A new point is
  compared with the two earlier ones that are nearest to it in the signature's ranking, and a
  mismatch follows a failure link. Between partial matches, vector code skips the windows that rise
  and fall in the wrong places (src/slopes.stet).
- **The terrain** (src/terrain.stet) is made by midpoint displacement from hashes, so any stretch can
  be generated by itself.
- **The threads** (src/search.stet) each generate and scan a piece of 32,768 windows at a time.

On four cores of a Xeon, the example above takes 0.45 s in under 16 MB, and 1.8 s on one core. A
signature that matches half of all windows takes 1.7 s on four.

## What's proved
- For any signature and any list of heights, the scan returns exactly the windows in which every
  pair of points compares as it does in the signature, each once and in order. That covers overlaps,
  equal heights, building the failure links and the vector skip.
- That scan always ends and never panics, short of running out of memory.
- However a ridge is divided, each window lies wholly inside exactly one piece, and no piece runs
  past the end.

## What's only tested
- That the search scans each piece once, adds up the counts and keeps the first matches. It's compared
  with ranking every window the slow way, with pieces as small as one window. On a billion points and
  real threads, the counts of rises, falls and level steps have to add up to the number of steps, and
  the output has to be the same on different numbers of threads.
- That a seed gives the same ground however the ridge is cut. It's compared with a plain version that
  works out one point at a time.
- Reducing a scribble, drawing the pictures and reading the options.
