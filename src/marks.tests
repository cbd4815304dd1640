import ./ranking
import ./scribble { Storeys, expect_read_back, from_drawing, symbols_from }

// The characters that take up room and show nothing. Unicode has no property for the Braille one.
const papers: List<Char> = List
    .filled_by(0x10000, code => u32(code))
    .filter_map(code => Char.of(code))
    .filter(symbol => symbol.is_space() or unicode.is_default_ignorable(symbol))
    .filter(symbol => unicode.char_width(symbol) > 0)
  + ['\u{2800}']

// The Braille cells that have one of these dots and none of those above. Dot n is bit n - 1.
fn braille_topped_by(dots: [u8], above: [u8]) -> List<Char> {
  symbols_from(0x2800, 0x28ff).filter(cell => has_a_dot(cell, dots) and not has_a_dot(cell, above))
}

fn has_a_dot(cell: Char, dots: [u8]) -> Bool { dots.any(dot => (Int(cell) >> (dot - 1)) % 2 == 1) }

// The marks that stand at each fraction of a row, as README.md gives them.
const standings: List<(Int, Int, List<Char>)> = [
  (1, 8, ['▁']),
  (2, 8, ['▂']),
  (3, 8, ['▃']),
  (4, 8, ['▄']),
  (5, 8, ['▅']),
  (6, 8, ['▆']),
  (7, 8, ['▇']),
  (8, 8, ['█']),
  (1, 2, "▖▗".char_list()),
  (1, 1, "▀▉▊▋▌▍▎▏▐░▒▓▔▕▘▙▚▛▜▝▞▟".char_list()),
  (1, 4, braille_topped_by([7, 8], [1, 2, 3, 4, 5, 6])),
  (2, 4, braille_topped_by([3, 6], [1, 2, 4, 5])),
  (3, 4, braille_topped_by([2, 5], [1, 4])),
  (4, 4, braille_topped_by([1, 4], [])),
  (1, 6, "_.,".char_list()),
  (5, 6, "^'\"`‘’“”".char_list()),
  (1, 2, "-/\\|~=*aAgT0é‚‛„\u{201f}\u{257f}\u{25a0}\u{27ff}\u{2900}".char_list()),
]

// A mark in one of the four rows of a drawing. Its height above the bottom is in 120ths of a row.
type Stroke { mark: Char, storey: Storeys, height: Int }

// Every mark in every row, with a list for each row and fraction.
fn strokes_by_standing() -> List<List<Stroke>> {
  var groups = List<List<Stroke>>()
  for storey in 1..=4 {
    for (parts, whole, marks) in standings {
      height = 120 * (storey - 1) + 120 * parts / whole
      groups.push(marks.map(mark => Stroke { mark, storey, height }))
    }
  }

  groups
}

// Gives each stroke a column, and fills the rows below it.
fn drawn(strokes: [Stroke]) -> Text {
  var drawing = ""
  for storey in reverse 1..=4 {
    for stroke in strokes {
      filling = if storey > stroke.storey { ' ' } else { '█' }
      drawing.push_char(if storey == stroke.storey { stroke.mark } else { filling })
    }

    drawing.push('\n')
  }

  drawing
}

// ---- Blanks ----

test "an empty Braille cell isn't a mark" {
  expect from_drawing("\u{2800}⣿\u{2800}\n⣿⣿⣿", 10) == [1, 2, 1]
  expect from_drawing("\u{2800}\u{2800}", 10) fails :blank
}

test "a drawing reads the same on any paper" (first: Storeys, rest: List<Storeys>) {
  for paper in papers {
    width = unicode.char_width(paper)
    expect_read_back([first] + rest, "o".repeat(width), "{paper}", width)
  }
}

// ---- Heights ----

test "marks sit low, in the middle or high in their row" {
  expect from_drawing("_-^x.'", 10) == [1, 2, 3, 2, 1, 3]
  expect from_drawing(" _\n^", 10) == [1, 2]
}

test "every mark, in every row, ranks by how high it stands" {
  strokes = strokes_by_standing().flat_map(group => group)
  expect from_drawing(drawn(strokes), strokes.size)
    == ranking.ranks(strokes.map(stroke => stroke.height))
}

test "bands rank by how high their marks stand on average" (choices: List<(u8, u8)>) {
  groups = strokes_by_standing()
  strokes = choices.map(((standing, mark)) => {
    group = groups[Int(standing) % groups.size]
    group[Int(mark) % group.size]
  })

  for points in 1..=strokes.size {
    slices = strokes.flat_map(stroke => List.filled(points, stroke.height))
    totals = slices.chunks(strokes.size).map(band => band.sum())
    expect from_drawing(drawn(strokes), points) == ranking.ranks(totals)
  }
}

test "low, middle and high marks are evenly spaced, from one row to the next too" {
  expect from_drawing("_^--", 2) == [1, 1]
  expect from_drawing("_\n -^^", 2) == [1, 1]
}
