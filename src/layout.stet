// Lays text out in rows and columns, as a terminal shows it. The text has no escapes.
import unicode

const tab_width = 8

// A carriage return ends a line too, but any directly before a line feed belong to that line end.
pub fn rows(drawing: Str) -> List<Str> {
  drawing.lines().flat_map(line => line.trim_end_chars("\r").split('\r').list())
}

// Returns the character that covers each column, when a terminal shows the line.
pub fn laid_out(line: Str) -> List<Char> {
  var cells = List<Char>()
  for grapheme in unicode.graphemes(line) {
    start = cells.size
    width = if grapheme == "\t" {
      tab_width - start % tab_width
    } else {
      unicode.display_width(grapheme)
    }

    symbols = grapheme.char_list()
    for symbol in symbols { cells.grow_by(unicode.char_width(symbol), symbol) }

    // A tab or an emoji may be wider or narrower than its characters are.
    cells.grow_to(start + width, symbols[0])
    cells.truncate(start + width)
  }

  cells
}
