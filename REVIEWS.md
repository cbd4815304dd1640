# Reviews

## 2027-01-07, at 63844f5
One bug, in reading a drawing. None in the search, `--best` or `--at`.

### Bug: the text inside a title, link or palette escape is read as marks
README.md says "Colors and other escapes are left out", and NOTES.md says so of "any other escape that
isn't refused". A terminal shows none of the escapes below, so each drawing should rank as it does
without them. But their text is searched for as part of the drawing, with no warning and exit code 0.

| Piped into the program | Right ranks | The program's |
|-|-|-|
| `printf '\033]0;me@box: ~\a  /\\\n /  \\\n/    \\\n'` | 1,2,3,3,2,1 | 1,1,1,1,1,1,1,1,1,1 |
| `printf '\033]8;;https://example.com\033\\_.-^-._\033]8;;\033\\\n'` | 1,1,2,3,2,1,1 | 5,5,5,5,5,2,3,2,1,4 |
| `printf '\033]4;1;rgb:ff/80/00\033\\\033[31m_.-^-._\033[0m\n'` | 1,1,2,3,2,1,1 | 4,4,4,4,4,4,3,2,5,1 |
| `printf '\033]0;title\a'` | None: it's blank, so exit code 2 | 1,1,1,1,1,1,1 |

The first is a mountain after a window title, such as a shell's prompt leaves in a saved session. It's
shown the sea, as one of 10,902,650 matches. The second is a link. The third sets a color, as
`tput initc` does. In tmux, those three show just the drawing. The text in `ESC P … ESC \` and
`ESC _ … ESC \`, which carry pictures, is read as marks too.

Rule 8 in NOTES.md says that such a drawing "keeps its signature", so a fix has to reword that rule.

### For the owner to decide
These follow README.md and NOTES.md, but could mislead a user. Each exits with 0.
- **Some cursor moves aren't refused, and the repeat escape is dropped.** A mountain with `ESC E` for
  its line ends ranks 1,1,1,1,1,1, and one spaced by ``ESC [3` `` or `ESC [2a` ranks 1,1. `_ ESC [4b ^-`,
  which a terminal shows as `_____^-`, is read as `_^-`. Should these be refused too?
- **Some hills are read as level.** That goes for one painted in background colors above a line of
  dashes, one with form feeds or U+2028 for its line ends, and `-‾-`, whose overline stands at 1/2.
  Should a drawing that comes out level get a warning?
- **Adding `--at` to a search that reduced the drawing finds nothing.** `examples/ada.txt --best
  --points 14` lists point 920,902,188, and the same command with `--at 920,902,188` says `No match`.
  The ticket asks for that, but a script can't tell it from success by the exit code. This bears on the
  open question in NOTES.md.

### What I tried
- About 14,000 random runs against a separate model that uses exact fractions. They covered drawings
  and `--heights`, ties, the widest heights, 1 to 3,000 points, seams, both ends of the ridge, 1 to 5
  threads, `--best`, reducing, and `--at` against the search's own text and picture. All agreed.
- The counts of four signatures in a billion points, against comparing every pair in every window.
  They agreed. The best match in a trillion points is the one in README.md.
- Time and memory, with signatures that match almost everywhere, long level ones, a million matches
  shown, and megabytes of accents, flags, emoji, tabs and escapes. No billion points took over 14 s.
- Badly written points, the greatest value of each option, a link, a folder, closed input, a full disk,
  the program piped into itself, and typing at terminals from 1 to 300 columns wide.

## 2027-01-07, again, at 08bf944
This review looked where the one above didn't. It found no new bug in the program, and one wrong
sentence in README.md. The code hasn't changed, and the window title above still gives the sea.

### Wrong in README.md: "Each extra point makes a match ten or more times rarer"
That's roughly so for examples/ada.txt, but not for a slope or level ground. The counts are what the
search is proved to give, so it's the sentence that is wrong.

| Scribble | Matches at 10 points | At 11 |
|-|-|-|
| `--heights 0,1,2,…` | 2,121,437 | 1,656,189 |
| A line of dashes | 10,902,650 | 10,831,259 |

### For the owner to decide
These follow README.md and NOTES.md, but could mislead a user. Each exits with 0.
- **Coloring a CR LF drawing can change its signature.** examples/ada.txt with CR LF line ends ranks
  5,9,7,1,8,5,3,6,2,4, with 9 matches. After `sed 's/.*/\x1b[32m&\x1b[0m/'` it has the same shape in
  tmux, but ranks 5,10,8,1,9,6,3,7,2,4, with 32. With LF line ends, the color changes nothing. NOTES.md
  says that a color code between CR and LF makes two line ends, but README.md only says that colors are
  left out. Should that be one line end? LF CR line ends give the same changed ranks.
- **UTF-16 without a byte order mark isn't refused.** The same CR LF file through `iconv -t UTF-16LE`
  gets those changed ranks too, since its zero bytes are valid UTF-8. With the mark, it's refused.
  Should a drawing that holds a zero byte be refused?
- **A zigzag can be averaged level, and then be called a perfect likeness of the sea.**
  `echo '_^_^_^_^_^_^_^_^_^_^' | tmp/main --best` shows ten heights of 0 m, with `Likeness 100.0%`.
  So does reducing: 16 of `_^` with `--best --points 32` become 16 level points. This is another reason
  for the warning that the review above asks about.
- **A small match can be drawn level,** since it's scaled together with the ground around it.
  `--heights 1,2,1 --seed 29 --at 774` has the heights 1758 1759 1758, and its solid part is flat. That
  was 1 of 1,678 matches that I checked. Is that what "scaled to fill the picture" in NOTES.md means?
- **Two more kinds of escape are read as marks.** `_.-^-._` ranks 1,1,2,3,2,1,1. Cut short in a color
  code, as `_.-^-._ESC[0`, it ranks 1,1,2,3,2,1,1,2,2. A test asks for that, but neither README.md nor
  NOTES.md says so. Between color codes that begin with U+009B in place of `ESC [`, it ranks
  5,5,2,1,4,6,3,1,3,5.

### What I tried
- The dots of 5,000 pictures, against a separate model of the terrain and the scaling. They covered 1 to
  75 points, both ends of the ridge, and points up to 2^55. Each point was drawn in its place and at its
  height, and each point of a match was solid. The five transcripts in README.md are right.
- The AVX2 code, under valgrind, against the AVX-512 code and against 7 to 64 threads. 120 searches, for
  stretches taken from seams, tile edges and the ridge's end, gave the same output on all three. I
  didn't run the code for processors without AVX2.
- About 60 unusual drawings: byte order marks, other encodings, control characters, combining marks, wide
  and right-to-left text, box drawing, a code fence, a caption, and the same drawing twice.
- Options that are repeated, negative, empty or in another order. A file after the options, a named
  pipe, `/dev/stdin`, `<(…)`, and names with dashes, escapes or bytes that aren't UTF-8.
- Time, with `--best` on slopes, zigzags, spikes and up to 3,000 level points. The slowest billion points
  took 25 s on one thread, to reduce a drawing that is level nearly to its end. A drawing of 20 million
  empty lines and one more took 3 s and 634 MB.
