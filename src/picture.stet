// Draws a stretch of skyline in Braille characters, each of which is a grid of 2 by 4 dots. The
// stretch is solid, and the ground on each side of it is an outline with light shading.
import ./signature { Height }

const rows = 7
const dots_high = 4 * rows

// The lowest point is this many dots above the bottom, so that it has some ground under it.
const ground_dots = 2
const relief_dots = dots_high - 1 - ground_dots

// The bit for each dot of a character, by its column and then by its row from the top.
const dot_bits: [[u8; 4]; 2] = [[0x01, 0x02, 0x04, 0x40], [0x08, 0x10, 0x20, 0x80]]
const empty_braille = 0x2800

// A stretch and its surroundings, which are short or missing at the ends of the ridge.
pub data Scene { before: [Height] = [], stretch: [Height], after: [Height] = [] }
  where stretch.size > 0
    and before.size <= margin(stretch.size)
    and after.size <= margin(stretch.size)

// How many points a picture has room for on each side of a stretch.
pub fn margin(stretch_size: Size) -> Size { stretch_size / 2 + 1 }

// Stretches of the same size are drawn in the same columns, so that their shapes can be compared.
pub fn draw(scene: Scene, columns: Int) -> Text {
  require columns > 0

  heights = scene.before + scene.stretch + scene.after
  (lowest, highest) = extremes(heights)
  room = margin(scene.stretch.size)
  first_slot = room - scene.before.size
  last_slot = scene.stretch.size + 2 * room - 1
  dots = List.filled_by(heights.size, at => {
    x = part_way(0, 2 * columns - 1, first_slot + at, last_slot)
    Dot { x, y: ground_dots + dots_up(heights[at], lowest, highest) }
  })

  var canvas = Canvas { cells: List.filled(rows, List.filled(columns, u8(0))) }
  trace_line(dots, dot => canvas.shade_below(dot))
  trace_line(dots[scene.before.size..][..scene.stretch.size], dot => canvas.fill_below(dot))
  canvas.text()
}

// A scribble's own heights may be too large for a Scene. These are small, and are drawn the same.
pub fn fitted(heights: [Int]) -> List<Height> {
  (lowest, highest) = extremes(heights)
  heights.map(height => Height(dots_up(height, lowest, highest)))
}

fn extremes<T: Ordered + Plain>(heights: [T]) -> (T, T) {
  lowest = heights.min() else panic("a picture has a point")
  highest = heights.max() else panic("a picture has a point")
  (lowest, highest)
}

// How many dots a height stands above the lowest, once the heights are stretched to fill the
// picture. It's the nearest number, and a half goes up. Level ground stays low.
inline fn dots_up(height: Int, lowest: Int, highest: Int) -> Int {
  span = max(i128(highest) - lowest, 1)
  Int((2 * relief_dots * (i128(height) - lowest) + span) / (2 * span))
}

// x counts from the left, and y from the bottom.
type Dot { x: Int, y: Int }

// Visits each corner, and an unbroken line of dots from each to the next.
fn trace_line(corners: [Dot], visit: fn(Dot)) {
  for at, to in corners {
    visit(to)
    if at == 0 { continue }

    from = corners[at - 1]
    steps = max(to.x - from.x, (to.y - from.y).abs())
    for step in 1..steps {
      visit(Dot { x: part_way(from.x, to.x, step, steps), y: part_way(from.y, to.y, step, steps) })
    }
  }
}

// Returns the whole number nearest to the place that is step / steps of the way along.
fn part_way(from: Int, to: Int, step: Int, steps: Int) -> Int {
  from + (2 * (to - from) * step + steps).floor_div(2 * steps)
}

// Each cell has the dots of one character, and the top row is first.
type Canvas { cells: List<List<u8>> }

fn Canvas.set(edit self, x: Int, y: Int) {
  from_top = dots_high - 1 - y
  @cells[from_top / 4][x / 2] |= dot_bits[x % 2][from_top % 4]
}

fn Canvas.fill_below(edit self, top: Dot) {
  for y in 0..=top.y { @set(top.x, y) }
}

// The shading is one dot in eight, in staggered rows.
fn Canvas.shade_below(edit self, top: Dot) {
  @set(top.x, top.y)
  for y in 0..top.y by 2 {
    if (top.x + y) % 4 == 0 { @set(top.x, y) }
  }
}

fn Canvas.text(self) -> Text { @cells.map(row => row_text(row)).join("\n") }

fn row_text(cells: [u8]) -> Text {
  var line = ""
  for cell in cells {
    braille = Char.of(empty_braille + u32(cell)) else panic("every pattern of dots is a character")
    line.push_char(if cell == 0 { ' ' } else { braille })
  }

  line.trim_end()
}
