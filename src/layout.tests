import ./scribble { LineEnd, Scribble, Storeys, expect_read_back, from_drawing }

// Each kind of symbol, and the columns that it takes in a terminal.
const pens: List<(Text, Size)> = [
  ("o", 1),
  ("e\u{301}", 1),  // with an accent
  ("\u{ff9f}", 1),  // joins what comes before, but has a column of its own
  ("山", 2),
  ("\u{1112}\u{1161}\u{11ab}", 2),  // a Hangul syllable, letter by letter
  ("🌲", 2),
  ("❤\u{fe0f}", 2),               // made wide
  ("1\u{fe0f}\u{20e3}", 2),       // a keycap
  ("👋\u{1f3ff}", 2),             // with a skin tone
  ("👨\u{200d}👩\u{200d}👧", 2),  // a family
  ("\u{1f1f3}\u{1f1f4}", 2),      // a flag
]

// Ranks depend on how far apart the rows are only once they're averaged, so this tries every width.
fn expect_same_signature(drawing: Str, other: Str) {
  for points in 1..=from_drawing(other, 1000).size {
    expect from_drawing(drawing, points) == from_drawing(other, points)
  }
}

// ---- Columns ----

test "columns line up as they do in a terminal" {
  expect from_drawing("\to\n       ooo", 10) == [1, 2, 1]
  expect from_drawing("山\nooo", 10) == [2, 2, 1]
  expect from_drawing("\u{feff}e\u{301}\u{a0}o\nooo", 10) == [2, 1, 2]
}

test "an emoji takes two columns, however many characters it's made of" {
  emoji = each("⛰\u{fe0f}", "👍\u{1f3fd}")
  expect from_drawing("  {emoji}\n{emoji}  {emoji}", 10) == [1, 1, 2, 2, 1, 1]
}

test "a drawing reads the same with any pen" (first: Storeys, rest: List<Storeys>) {
  for (pen, width) in pens {
    expect_read_back([first] + rest, pen, " ".repeat(width), width)
  }
}

// ---- Line ends ----

test "a drawing reads the same, however its lines end" (rows: List<(List<u8>, LineEnd)>) {
  symbols = "_-^▇   \t".char_list()
  var plain = "o\n", mixed = "o\n"
  for (choices, end) in rows {
    var line = ""
    for choice in choices.first_items(8) { line.push_char(symbols[Int(choice) % symbols.size]) }
    plain.add("{line}\n")

    // With nothing between them, these two line ends would be one.
    if mixed.ends_with("\r") and line.is_empty() and end != :cr { mixed.push(' ') }
    mixed.add("{line}{end.code}")
  }

  expect_same_signature(mixed, plain)
  for end in LineEnd.all { expect_same_signature(plain.replace("\n", end.code), plain) }
}

test "an empty line is a row, however it ends" {
  end = each(LineEnd.all).code
  expect from_drawing("o{end}{end}  oo{end}{end} o", 2) == [1, 1]
  expect from_drawing("o{end}{end}  oo{end} o", 2) == [2, 1]
  expect from_drawing("o{end}  oo{end}{end} o", 2) == [1, 2]
}

test "anything but an escape between CR and LF makes two line ends, and so does LF CR" {
  end = each(
    "\r \n",
    "\r\t\n",
    "\r\u{7}\n",
    "\r\u{200b}\n",
    "\r\u{1b}[m \n",
    "\n\r",
    "\n\u{1b}[m\r",
  )
  expect Scribble.from_drawing("o{end} o", 2) == Scribble.from_drawing("o\n\n o", 2)
}

test "an ESC that begins nothing is left out, so it doesn't split a line end either" {
  expect Scribble.from_drawing("o\r\u{1b}\n o", 2) == Scribble.from_drawing("o\n o", 2)
}
