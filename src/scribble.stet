// Turns what the user entered into a short run of heights.
import ./escapes
import ./layout
import ./marks

pub table Problem | message: LogLine {
  bad_list        | "--heights takes whole numbers with commas between them, as in 2,9,4,6"
  not_text        | "the scribble isn't UTF-8 text"
  blank           | "the scribble is blank"
  moves_cursor    | "the scribble moves the cursor, so draw it with spaces instead"
  endless_escape  | "the scribble has an escape that never ends"
}

// The heights are the scribble's own: the numbers given, or the totals of a drawing's bands. Those
// are the bands' exact averages, on a larger scale. Only a drawing has an edge.
pub type Scribble { pub readonly heights: List<Int>, edge: List<Int> = [] }

// Reads a list such as "2,9,4,6".
pub fn Scribble.from_list(list: Str) -> Scribble {
  var heights = List<Int>()
  for item in list.split(',') {
    heights.push(item.trim().to_int() else fail Problem.bad_list)
  }

  Scribble { heights }
}

// Reads a drawing made of any characters, and reduces its top edge to at most `points` heights.
pub fn Scribble.from_drawing(drawing: [u8], points: Int) -> Scribble {
  require points > 0

  text = drawing.utf8() else fail Problem.not_text
  if text.has(0) { fail Problem.not_text }  // Otherwise UTF-16 can pass for UTF-8.
  if escapes.moves_cursor(text) { fail Problem.moves_cursor }

  // Escapes have to go before the drawing is cut into rows, since one may hold a line end, or stand
  // in the middle of one.
  edge = top_edge(escapes.without_escapes(text) else fail Problem.endless_escape)
  if edge.is_empty() { fail Problem.blank }
  Scribble { heights: band_totals(edge, min(points, edge.size)), edge }
}

pub fn Scribble.is_drawing(self) -> Bool { not @edge.is_empty() }

// Reduces a drawing afresh, to the heights that it would have with this many points.
pub fn Scribble.reduced(self, points: Int) -> List<Int> { band_totals(@edge, points) }

// Frees the rest of the scribble, which may be large.
pub fn Scribble.into_heights(take self) -> List<Int> { take @heights }

// Returns the height of the highest mark in each column. Columns with no mark are left out.
fn top_edge(drawing: Str) -> List<Int> {
  var tops = List<Int?>()
  for row, line in layout.rows(drawing) {
    cells = layout.laid_out(line)
    tops.grow_to(cells.size, none)
    for column, symbol in cells {
      if tops[column] is none and not marks.is_blank(symbol) {
        tops[column] = marks.height_in_row(symbol) - row * marks.row_height
      }
    }
  }

  tops.filter_map(top => top)
}

// Cuts the edge into bands of equal width, and adds up the height in each. A column that a cut goes
// through is shared in proportion. The totals rank as the bands' averages do, and aren't rounded,
// so level bands stay exactly equal.
fn band_totals(edge: [Int], band_count: Int) -> List<Int> {
  require 0 < band_count <= edge.size

  // In these units, a column is band_count wide and a band is edge.size wide.
  List.filled_by(band_count, band => {
    left = band * edge.size
    right = left + edge.size
    var total = 0
    for column in left / band_count..right.ceil_div(band_count) {
      overlap = min(right, (column + 1) * band_count) - max(left, column * band_count)
      total += overlap * edge[column]
    }

    total
  })
}
