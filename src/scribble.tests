// The tests of escapes, layout and marks read whole drawings too, and share the pub helpers here.
import ./ranking
import ./signature { Height }

import ./ranking

fn from_list(list: Str) -> List<Height> { ranking.ranks(Scribble.from_list(list).heights) }

pub fn from_drawing(drawing: [u8], points: Int) -> List<Height> {
  ranking.ranks(Scribble.from_drawing(drawing, points).heights)
}

pub table LineEnd | code: Str {
  lf              | "\n"
  cr              | "\r"
  cr_lf           | "\r\n"
  two_cr_lf       | "\r\r\n"
  five_cr_lf      | "\r\r\r\r\r\n"
}

pub type Storeys = Int where 1 <= it <= 4

// Draws a row of towers, as wide as the pen, and expects to read their heights back. The paper is
// what fills the sky above a tower.
pub fn expect_read_back(towers: [Storeys], pen: Str, paper: Str, width: Size) {
  var drawing = ""
  for storey in reverse 1..=4 {
    for tower in towers {
      drawing.add(if tower >= storey { pen } else { paper })
    }

    drawing.push('\n')
  }

  heights = towers.flat_map(tower => List.filled(width, Int(tower)))
  expect from_drawing(drawing, heights.size) == ranking.ranks(heights)
}

pub fn symbols_from(first: u32, last: u32) -> List<Char> {
  List.filled_by(last - first + 1, at => first + u32(at)).filter_map(code => Char.of(code))
}

// The limit that README.md gives, written apart from the code's own reading of escapes.
fn holds_a_cursor_move(drawing: Str) -> Bool {
  drawing.contains("\u{8}") or drawing.split_text("\u{1b}[")[1..].any(rest => {
    after_parameters = rest.trim_start_chars(ascii_set("0123456789:;<=>?"))
    ending = after_parameters.trim_start_chars(ascii_set(" !\"#$%&'()*+,-./"))
    ending.get(0) is some('A'..='H' | 'd' | 'f')
  })
}

// Reads a character at a time, as a terminal does.
fn holds_an_endless_escape(drawing: Str) -> Bool {
  var opening: Char? = none, previous = ' '
  for symbol in drawing.chars {
    is_escaped = previous == '\u{1b}'
    if opening is none {
      if is_escaped and "]PX^_k".contains("{symbol}") { opening = symbol }
    } else if (is_escaped and symbol == '\\') or (opening == ']' and symbol == '\u{7}') {
      opening = none
    }

    previous = symbol
  }

  opening is not none
}

// The refusals are in the order that README.md gives.
fn expect_read_unless_refused(drawing: Str) {
  marked = drawing + "xx"  // The first x may only finish an escape.
  if drawing.contains("\u{0}") {
    expect from_drawing(marked, 10) fails :not_text
  } else if holds_a_cursor_move(drawing) {
    expect from_drawing(marked, 10) fails :moves_cursor
  } else if holds_an_endless_escape(drawing) {
    expect from_drawing(marked, 10) fails :endless_escape
  } else {
    expect 1 <= from_drawing(marked, 10).size <= 10
  }
}

// ---- Lists ----

test "a list keeps its own heights" {
  expect Scribble.from_list("20,900,-4,20").heights == [20, 900, -4, 20]
}

test "a list is reduced to its ranks" {
  expect from_list("20,900,-4,20") == [2, 3, 1, 2]
  expect from_list(" 7 , 3") == [2, 1]
  expect from_list("9223372036854775807,-9223372036854775808") == [2, 1]
}

test "a list has to be whole numbers" {
  expect from_list(
    each("", "1,,2", "1,2,", "1 2", "1.5", "up", "9223372036854775808")
  ) fails :bad_list
}

// ---- The top edge and its bands ----

test "only the top edge counts, and gaps are closed up" {
  expect from_drawing("\n  o\r\n  o   o\r\n  ooo o\r\n\n", 10) == [3, 1, 1, 2]
}

test "a narrow drawing has a point for each column" {
  expect from_drawing("  o\n o o\no   o\n", 10) == [1, 2, 3, 2, 1]
}

test "a wide drawing is averaged down" {
  expect from_drawing("__^^-_--", 4) == [1, 4, 2, 3]
  expect from_drawing("-".repeat(23), 7) == List.filled(7, Height(1))
}

// The marks stand at 4, 12 and 20 24ths of a row, so the bands average 20/3 and 52/3.
test "a drawing's own heights are in proportion to its bands' exact averages" {
  expect Scribble.from_drawing("_-^", 2).heights == [20, 52]
}

test "bands share out the columns evenly" (heights: List<i16>, wanted: u8) {
  if heights.is_empty() { return }
  edge = heights.map(height => Int(height))
  band_count = 1 + Int(wanted) % edge.size
  slices = edge.flat_map(height => List.filled(band_count, height))
  expect band_totals(edge, band_count) == slices.chunks(edge.size).map(band => band.sum())
}

// ---- Refusals ----

test "a drawing has to be text, with a mark in it" {
  expect from_drawing(each("", " \t\n\n", "\u{a0}"), 10) fails :blank
  expect from_drawing([0x89, 'P', 'N', 'G'], 10) fails :not_text
}

test "a drawing that is saved in UTF-16 or UTF-32 is refused" (line: Text, end: LineEnd) {
  drawing = line + end.code
  narrow = drawing.to_utf16()
  wide = drawing.char_list().map(symbol => u32(Int(symbol)))
  expect from_drawing(narrow.flat_map(unit => copy unit.le_bytes()[..]), 10) fails :not_text
  expect from_drawing(narrow.flat_map(unit => copy unit.be_bytes()[..]), 10) fails :not_text
  expect from_drawing(wide.flat_map(unit => copy unit.le_bytes()[..]), 10) fails :not_text
  expect from_drawing(wide.flat_map(unit => copy unit.be_bytes()[..]), 10) fails :not_text
}

test "a zero byte is refused anywhere, ahead of any other refusal" {
  drawing = each("", "_^-\r\n", "\u{1b}]0;title\u{7}_", "\u{1b}Pnever ends", "_\u{1b}[2C^\u{8}")
  for at in 0..=drawing.size {
    expect from_drawing("{drawing[..at]}\u{0}{drawing[at..]}", 10) fails :not_text
  }
}

test "any drawing with a mark gives a short run of heights, unless it's refused" (drawing: Text) {
  expect_read_unless_refused(drawing)
}

test "any jumble of the parts of escapes gives a short run of heights, unless it's refused" (
  choices: List<u8>,
) {
  symbols = "\u{1b}\u{1b}\u{1b}\u{1b}]]PX^_k\\\\\u{7}[2Cm(\r\n山".char_list()
  var drawing = ""
  for choice in choices { drawing.push_char(symbols[Int(choice) % symbols.size]) }

  expect_read_unless_refused(drawing)
}
