# Reviews

## 2027-01-07, at 63844f5
One bug, in reading a drawing. None in the search, `--best` or `--at`.

### Bug: the text inside a title, link or palette escape is read as marks
README.md says "Colors and other escapes are left out", and NOTES.md says so of "any other escape that
isn't refused". A terminal shows none of the escapes below, so each drawing should rank as it does
without them. But their text is searched for as part of the drawing, with no warning and exit code 0.

| Piped into the program | Right ranks | The program's |
|-|-|-|
| `printf '\033]0;me@box: ~\a  /\\\n /  \\\n/    \\\n'` | 1,2,3,3,2,1 | 1,1,1,1,1,1,1,1,1,1 |
| `printf '\033]8;;https://example.com\033\\_.-^-._\033]8;;\033\\\n'` | 1,1,2,3,2,1,1 | 5,5,5,5,5,2,3,2,1,4 |
| `printf '\033]4;1;rgb:ff/80/00\033\\\033[31m_.-^-._\033[0m\n'` | 1,1,2,3,2,1,1 | 4,4,4,4,4,4,3,2,5,1 |
| `printf '\033]0;title\a'` | None: it's blank, so exit code 2 | 1,1,1,1,1,1,1 |

The first is a mountain after a window title, such as a shell's prompt leaves in a saved session. It's
shown the sea, as one of 10,902,650 matches. The second is a link. The third sets a color, as
`tput initc` does. In tmux, those three show just the drawing. The text in `ESC P … ESC \` and
`ESC _ … ESC \`, which carry pictures, is read as marks too.

Rule 8 in NOTES.md says that such a drawing "keeps its signature", so a fix has to reword that rule.

### For the owner to decide
These follow README.md and NOTES.md, but could mislead a user. Each exits with 0.
- **Some cursor moves aren't refused, and the repeat escape is dropped.** A mountain with `ESC E` for
  its line ends ranks 1,1,1,1,1,1, and one spaced by ``ESC [3` `` or `ESC [2a` ranks 1,1. `_ ESC [4b ^-`,
  which a terminal shows as `_____^-`, is read as `_^-`. Should these be refused too?
- **Some hills are read as level.** That goes for one painted in background colors above a line of
  dashes, one with form feeds or U+2028 for its line ends, and `-‾-`, whose overline stands at 1/2.
  Should a drawing that comes out level get a warning?
- **Adding `--at` to a search that reduced the drawing finds nothing.** `examples/ada.txt --best
  --points 14` lists point 920,902,188, and the same command with `--at 920,902,188` says `No match`.
  The ticket asks for that, but a script can't tell it from success by the exit code. This bears on the
  open question in NOTES.md.

### What I tried
- About 14,000 random runs against a separate model that uses exact fractions. They covered drawings
  and `--heights`, ties, the widest heights, 1 to 3,000 points, seams, both ends of the ridge, 1 to 5
  threads, `--best`, reducing, and `--at` against the search's own text and picture. All agreed.
- The counts of four signatures in a billion points, against comparing every pair in every window.
  They agreed. The best match in a trillion points is the one in README.md.
- Time and memory, with signatures that match almost everywhere, long level ones, a million matches
  shown, and megabytes of accents, flags, emoji, tabs and escapes. No billion points took over 14 s.
- Badly written points, the greatest value of each option, a link, a folder, closed input, a full disk,
  the program piped into itself, and typing at terminals from 1 to 300 columns wide.
