// Says which characters are marks, and how high each stands in its row.
import unicode

// Marks stand at sixths and eighths of a row. In 24ths those are all whole, so sums are exact.
pub const row_height = 24

// How far a mark stands above the bottom of its row. So it's higher than any in the row below.
pub type HeightInRow = Int where 0 < it <= row_height

const empty_braille: Char = '\u{2800}'

// The bits of a Braille cell's code for each of its rows of dots, from the bottom up.
const braille_rows: [Int; 4] = [0xc0, 0x24, 0x12, 0x09]

// Art is often padded with a blank that isn't white space, such as the Hangul filler, so that it
// won't be trimmed when it's pasted.
pub fn is_blank(symbol: Char) -> Bool {
  symbol.is_space() or symbol == empty_braille or unicode.is_default_ignorable(symbol)
}

pub fn height_in_row(symbol: Char) -> HeightInRow {
  match symbol {
    '▁'..='█' => (Int(symbol) - Int('▁') + 1) * row_height / 8
    '▖' | '▗' => row_height / 2
    '\u{2580}'..='\u{259f}' => row_height  // the other blocks
    '\u{2801}'..='\u{28ff}' => (top_dot_row(symbol) + 1) * row_height / 4
    '_' | '.' | ',' => row_height / 6
    '^' | '\'' | '"' | '`' | '‘' | '’' | '“' | '”' => 5 * row_height / 6
    else => row_height / 2
  }
}

fn top_dot_row(cell: Char) -> Int {
  braille_rows.find_last_where(dots => Int(cell) & dots != 0) else panic("the cell has a dot")
}
