fn from_list(list: Str) -> List<Height> { Scribble.from_list(list).into_ranks() }

pub fn from_drawing(drawing: [u8], points: Int) -> List<Height> {
  Scribble.from_drawing(drawing, points).into_ranks()
}

test "a list keeps its own heights" {
  expect Scribble.from_list("20,900,-4,20").heights == [20, 900, -4, 20]
}

// The marks stand at 4, 12 and 20 24ths of a row, so the bands average 20/3 and 52/3.
test "a drawing's own heights are in proportion to its bands' exact averages" {
  expect Scribble.from_drawing("_-^", 2).heights == [20, 52]
}

test "a list is reduced to its ranks" {
  expect from_list("20,900,-4,20") == [2, 3, 1, 2]
  expect from_list(" 7 , 3") == [2, 1]
  expect from_list("9223372036854775807,-9223372036854775808") == [2, 1]
}

test "a list has to be whole numbers" {
  expect from_list(
    each("", "1,,2", "1,2,", "1 2", "1.5", "up", "9223372036854775808")
  ) fails :bad_list
}

test "ranks compare just as their heights do" (heights: List<Int>) {
  ranked = ranks(heights)
  expect ranked.size == heights.size
  for i in 0..heights.size {
    for j in 0..heights.size { expect (ranked[i] < ranked[j]) == (heights[i] < heights[j]) }
  }
}

test "a narrow drawing has a point for each column" {
  expect from_drawing("  o\n o o\no   o\n", 10) == [1, 2, 3, 2, 1]
}

test "marks sit low, in the middle or high in their row" {
  expect from_drawing("_-^x.'", 10) == [1, 2, 3, 2, 1, 3]
  expect from_drawing(" _\n^", 10) == [1, 2]
}

test "only the top edge counts, and gaps are closed up" {
  expect from_drawing("\n  o\r\n  o   o\r\n  ooo o\r\n\n", 10) == [3, 1, 1, 2]
}

test "columns line up as they do in a terminal" {
  expect from_drawing("\to\n       ooo", 10) == [1, 2, 1]
  expect from_drawing("山\nooo", 10) == [2, 2, 1]
  expect from_drawing("\u{feff}e\u{301}\u{a0}o\nooo", 10) == [2, 1, 2]
}

test "an empty Braille cell isn't a mark" {
  expect from_drawing("\u{2800}⣿\u{2800}\n⣿⣿⣿", 10) == [1, 2, 1]
  expect from_drawing("\u{2800}\u{2800}", 10) fails :blank
}

test "an emoji takes two columns, however many characters it's made of" {
  emoji = each("⛰\u{fe0f}", "👍\u{1f3fd}")
  expect from_drawing("  {emoji}\n{emoji}  {emoji}", 10) == [1, 1, 2, 2, 1, 1]
}

type Storeys = Int where 1 <= it <= 4

// Draws a row of towers, as wide as the pen, and expects to read their heights back. The paper is
// what fills the sky above a tower.
fn expect_read_back(towers: [Storeys], pen: Str, paper: Str, width: Size) {
  var drawing = ""
  for storey in reverse 1..=4 {
    for tower in towers {
      drawing.add(if tower >= storey { pen } else { paper })
    }

    drawing.push('\n')
  }

  heights = towers.flat_map(tower => List.filled(width, Int(tower)))
  expect from_drawing(drawing, heights.size) == ranks(heights)
}

// The characters that take up room and show nothing. Unicode has no property for the Braille one.
const papers: List<Char> = List
    .filled_by(0x10000, code => u32(code))
    .filter_map(code => Char.of(code))
    .filter(symbol => symbol.is_space() or unicode.is_default_ignorable(symbol))
    .filter(symbol => unicode.char_width(symbol) > 0)
  + ['\u{2800}']

test "a drawing reads the same on any paper" (first: Storeys, rest: List<Storeys>) {
  for paper in papers {
    width = unicode.char_width(paper)
    expect_read_back([first] + rest, "o".repeat(width), "{paper}", width)
  }
}

// Each kind of symbol, and the columns that it takes in a terminal.
const pens: List<(Text, Size)> = [
  ("o", 1),
  ("e\u{301}", 1),  // with an accent
  ("\u{ff9f}", 1),  // joins what comes before, but has a column of its own
  ("山", 2),
  ("\u{1112}\u{1161}\u{11ab}", 2),  // a Hangul syllable, letter by letter
  ("🌲", 2),
  ("❤\u{fe0f}", 2),               // made wide
  ("1\u{fe0f}\u{20e3}", 2),       // a keycap
  ("👋\u{1f3ff}", 2),             // with a skin tone
  ("👨\u{200d}👩\u{200d}👧", 2),  // a family
  ("\u{1f1f3}\u{1f1f4}", 2),      // a flag
]

test "a drawing reads the same with any pen" (first: Storeys, rest: List<Storeys>) {
  for (pen, width) in pens {
    expect_read_back([first] + rest, pen, " ".repeat(width), width)
  }
}

pub table LineEnd | code: Str {
  lf              | "\n"
  cr              | "\r"
  cr_lf           | "\r\n"
  two_cr_lf       | "\r\r\n"
  five_cr_lf      | "\r\r\r\r\r\n"
}

// Ranks depend on how far apart the rows are only once they're averaged, so this tries every width.
fn expect_same_signature(drawing: Str, other: Str) {
  for points in 1..=from_drawing(other, 1000).size {
    expect from_drawing(drawing, points) == from_drawing(other, points)
  }
}

test "a drawing reads the same, however its lines end" (rows: List<(List<u8>, LineEnd)>) {
  symbols = "_-^▇   \t".char_list()
  var plain = "o\n", mixed = "o\n"
  for (choices, end) in rows {
    var line = ""
    for choice in choices.first_items(8) { line.push_char(symbols[Int(choice) % symbols.size]) }
    plain.add("{line}\n")

    // With nothing between them, these two line ends would be one.
    if mixed.ends_with("\r") and line.is_empty() and end != :cr { mixed.push(' ') }
    mixed.add("{line}{end.code}")
  }

  expect_same_signature(mixed, plain)
  for end in LineEnd.all { expect_same_signature(plain.replace("\n", end.code), plain) }
}

test "an empty line is a row, however it ends" {
  end = each(LineEnd.all).code
  expect from_drawing("o{end}{end}  oo{end}{end} o", 2) == [1, 1]
  expect from_drawing("o{end}{end}  oo{end} o", 2) == [2, 1]
  expect from_drawing("o{end}  oo{end}{end} o", 2) == [1, 2]
}

test "anything but an escape between CR and LF makes two line ends, and so does LF CR" {
  end = each(
    "\r \n",
    "\r\t\n",
    "\r\u{7}\n",
    "\r\u{200b}\n",
    "\r\u{1b}[m \n",
    "\n\r",
    "\n\u{1b}[m\r",
  )
  expect Scribble.from_drawing("o{end} o", 2) == Scribble.from_drawing("o\n\n o", 2)
}

test "an ESC that begins nothing is left out, so it doesn't split a line end either" {
  expect Scribble.from_drawing("o\r\u{1b}\n o", 2) == Scribble.from_drawing("o\n o", 2)
}

pub fn symbols_from(first: u32, last: u32) -> List<Char> {
  List.filled_by(last - first + 1, at => first + u32(at)).filter_map(code => Char.of(code))
}

// The Braille cells that have one of these dots and none of those above. Dot n is bit n - 1.
fn braille_topped_by(dots: [u8], above: [u8]) -> List<Char> {
  symbols_from(0x2800, 0x28ff).filter(cell => has_a_dot(cell, dots) and not has_a_dot(cell, above))
}

fn has_a_dot(cell: Char, dots: [u8]) -> Bool { dots.any(dot => (Int(cell) >> (dot - 1)) % 2 == 1) }

// The marks that stand at each fraction of a row, as README.md gives them.
const standings: List<(Int, Int, List<Char>)> = [
  (1, 8, ['▁']),
  (2, 8, ['▂']),
  (3, 8, ['▃']),
  (4, 8, ['▄']),
  (5, 8, ['▅']),
  (6, 8, ['▆']),
  (7, 8, ['▇']),
  (8, 8, ['█']),
  (1, 2, "▖▗".char_list()),
  (1, 1, "▀▉▊▋▌▍▎▏▐░▒▓▔▕▘▙▚▛▜▝▞▟".char_list()),
  (1, 4, braille_topped_by([7, 8], [1, 2, 3, 4, 5, 6])),
  (2, 4, braille_topped_by([3, 6], [1, 2, 4, 5])),
  (3, 4, braille_topped_by([2, 5], [1, 4])),
  (4, 4, braille_topped_by([1, 4], [])),
  (1, 6, "_.,".char_list()),
  (5, 6, "^'\"`‘’“”".char_list()),
  (1, 2, "-/\\|~=*aAgT0é‚‛„\u{201f}\u{257f}\u{25a0}\u{27ff}\u{2900}".char_list()),
]

// A mark in one of the four rows of a drawing. Its height above the bottom is in 120ths of a row.
type Stroke { mark: Char, storey: Storeys, height: Int }

// Every mark in every row, with a list for each row and fraction.
fn strokes_by_standing() -> List<List<Stroke>> {
  var groups = List<List<Stroke>>()
  for storey in 1..=4 {
    for (parts, whole, marks) in standings {
      height = 120 * (storey - 1) + 120 * parts / whole
      groups.push(marks.map(mark => Stroke { mark, storey, height }))
    }
  }

  groups
}

// Gives each stroke a column, and fills the rows below it.
fn drawn(strokes: [Stroke]) -> Text {
  var drawing = ""
  for storey in reverse 1..=4 {
    for stroke in strokes {
      filling = if storey > stroke.storey { ' ' } else { '█' }
      drawing.push_char(if storey == stroke.storey { stroke.mark } else { filling })
    }

    drawing.push('\n')
  }

  drawing
}

test "every mark, in every row, ranks by how high it stands" {
  strokes = strokes_by_standing().flat_map(group => group)
  expect from_drawing(drawn(strokes), strokes.size) == ranks(strokes.map(stroke => stroke.height))
}

test "bands rank by how high their marks stand on average" (choices: List<(u8, u8)>) {
  groups = strokes_by_standing()
  strokes = choices.map(((standing, mark)) => {
    group = groups[Int(standing) % groups.size]
    group[Int(mark) % group.size]
  })

  for points in 1..=strokes.size {
    slices = strokes.flat_map(stroke => List.filled(points, stroke.height))
    totals = slices.chunks(strokes.size).map(band => band.sum())
    expect from_drawing(drawn(strokes), points) == ranks(totals)
  }
}

test "low, middle and high marks are evenly spaced, from one row to the next too" {
  expect from_drawing("_^--", 2) == [1, 1]
  expect from_drawing("_\n -^^", 2) == [1, 1]
}

test "a wide drawing is averaged down" {
  expect from_drawing("__^^-_--", 4) == [1, 4, 2, 3]
  expect from_drawing("-".repeat(23), 7) == List.filled(7, Height(1))
}

test "a drawing has to be text, with a mark in it" {
  expect from_drawing(each("", " \t\n\n", "\u{a0}"), 10) fails :blank
  expect from_drawing([0x89, 'P', 'N', 'G'], 10) fails :not_text
}

test "a drawing that is saved in UTF-16 or UTF-32 is refused" (line: Text, end: LineEnd) {
  drawing = line + end.code
  narrow = drawing.to_utf16()
  wide = drawing.char_list().map(symbol => u32(Int(symbol)))
  expect from_drawing(narrow.flat_map(unit => copy unit.le_bytes()[..]), 10) fails :not_text
  expect from_drawing(narrow.flat_map(unit => copy unit.be_bytes()[..]), 10) fails :not_text
  expect from_drawing(wide.flat_map(unit => copy unit.le_bytes()[..]), 10) fails :not_text
  expect from_drawing(wide.flat_map(unit => copy unit.be_bytes()[..]), 10) fails :not_text
}

test "a zero byte is refused anywhere, ahead of any other refusal" {
  drawing = each("", "_^-\r\n", "\u{1b}]0;title\u{7}_", "\u{1b}Pnever ends", "_\u{1b}[2C^\u{8}")
  for at in 0..=drawing.size {
    expect from_drawing("{drawing[..at]}\u{0}{drawing[at..]}", 10) fails :not_text
  }
}

test "bands share out the columns evenly" (heights: List<i16>, wanted: u8) {
  if heights.is_empty() { return }
  edge = heights.map(height => Int(height))
  band_count = 1 + Int(wanted) % edge.size
  slices = edge.flat_map(height => List.filled(band_count, height))
  expect band_totals(edge, band_count) == slices.chunks(edge.size).map(band => band.sum())
}

// The limit that README.md gives, written apart from the code's own reading of escapes.
fn holds_a_cursor_move(drawing: Str) -> Bool {
  drawing.contains("\u{8}") or drawing.split_text("\u{1b}[")[1..].any(rest => {
    after_parameters = rest.trim_start_chars(ascii_set("0123456789:;<=>?"))
    ending = after_parameters.trim_start_chars(ascii_set(" !\"#$%&'()*+,-./"))
    ending.get(0) is some('A'..='H' | 'd' | 'f')
  })
}

// Reads a character at a time, as a terminal does.
fn holds_an_endless_escape(drawing: Str) -> Bool {
  var opening: Char? = none, previous = ' '
  for symbol in drawing.chars {
    is_escaped = previous == '\u{1b}'
    if opening is none {
      if is_escaped and "]PX^_k".contains("{symbol}") { opening = symbol }
    } else if (is_escaped and symbol == '\\') or (opening == ']' and symbol == '\u{7}') {
      opening = none
    }

    previous = symbol
  }

  opening is not none
}

// The refusals are in the order that README.md gives.
fn expect_read_unless_refused(drawing: Str) {
  marked = drawing + "xx"  // The first x may only finish an escape.
  if drawing.contains("\u{0}") {
    expect from_drawing(marked, 10) fails :not_text
  } else if holds_a_cursor_move(drawing) {
    expect from_drawing(marked, 10) fails :moves_cursor
  } else if holds_an_endless_escape(drawing) {
    expect from_drawing(marked, 10) fails :endless_escape
  } else {
    expect 1 <= from_drawing(marked, 10).size <= 10
  }
}

test "any drawing with a mark gives a short run of heights, unless it's refused" (drawing: Text) {
  expect_read_unless_refused(drawing)
}

test "any jumble of the parts of escapes gives a short run of heights, unless it's refused" (
  choices: List<u8>,
) {
  symbols = "\u{1b}\u{1b}\u{1b}\u{1b}]]PX^_k\\\\\u{7}[2Cm(\r\n山".char_list()
  var drawing = ""
  for choice in choices { drawing.push_char(symbols[Int(choice) % symbols.size]) }

  expect_read_unless_refused(drawing)
}
