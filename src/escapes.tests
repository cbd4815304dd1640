import ./scribble { LineEnd, Scribble, from_drawing, symbols_from }

// What programs write to set and clear a style.
table Styling | code: Str {
  plain       | ""
  red         | "\u{1b}[31m"
  bold        | "\u{1b}[0;1;35;95m"
  true_color  | "\u{1b}[38:2::255:128:0m"
  grep_reset  | "\u{1b}[m\u{1b}[K"
  tput_reset  | "\u{1b}(B\u{1b}[m"
  show_cursor | "\u{1b}[?25h"
}

// Each way to begin and end an escape that carries text.
table Envelope | opening: Str | closing: Str {
  title        | "\u{1b}]"    | "\u{7}"
  link         | "\u{1b}]"    | "\u{1b}\\"
  picture      | "\u{1b}P"    | "\u{1b}\\"
  string       | "\u{1b}X"    | "\u{1b}\\"
  message      | "\u{1b}^"    | "\u{1b}\\"
  command      | "\u{1b}_"    | "\u{1b}\\"
  screen_title | "\u{1b}k"    | "\u{1b}\\"
}

// What an escape's text is made of. Much of it looks like the start or the end of something.
table Filler | code: Str {
  words      | "0;me@山: ~"
  tab        | "\t"
  lf         | "\n"
  cr         | "\r"
  bell       | "\u{7}"
  backslash  | "\\"
  lone       | "\u{1b}"
  color      | "\u{1b}[31m"
  title      | "\u{1b}]"
  picture    | "\u{1b}P"
}

// An escape that a terminal shows nothing of.
type Unseen = styling(Styling) | carrying(Envelope, List<Filler>)

fn Unseen.code(self) -> Text {
  match self {
    :styling(styling) => styling.code
    :carrying(envelope, fillers) =>
      "{envelope.opening}{carried(envelope, fillers)}{envelope.closing}"
  }
}

// Joins the fillers into a text that doesn't end the escape.
fn carried(envelope: Envelope, fillers: [Filler]) -> Text {
  allowed = fillers.filter(filler => filler != :bell or envelope.opening != "\u{1b}]")
  allowed.map(filler => filler.code).join("").replace("\u{1b}\\", "\u{1b} \\")
}

// Puts each escape before one of the symbols, and the last at the very end, and expects them to
// change no column's height. The o keeps the drawing from being blank.
fn expect_unseen(strokes: [(Unseen, u8)], last: Unseen, symbols: Str) {
  choices = symbols.char_list()
  var plain = "", escaped = ""
  for (unseen, choice) in strokes {
    symbol = choices[Int(choice) % choices.size]
    plain.push_char(symbol)
    escaped.add("{unseen.code()}{symbol}")
  }

  expect Scribble.from_drawing("{escaped}o", 1000) == Scribble.from_drawing("{plain}o", 1000)
  expect Scribble.from_drawing("o{escaped}{last.code()}", 1000)
    == Scribble.from_drawing("o{plain}", 1000)
}

// Puts each kind of cursor move between the texts, after each thing that might hide it.
fn with_cursor_moves(before: Str, after: Str) -> List<Text> {
  var drawings = List<Text>()
  for move in ["\u{8}", "\u{1b}[A", "\u{1b}[12C", "\u{1b}[3;4f"] {
    for neighbor in ["", "\n", "\r", "\u{1b}", "\u{1b}[3", "\u{1b}[31m"] {
      drawings.push("{before}{neighbor}{move}{after}")
    }
  }

  drawings
}

// ---- What is left out ----

test "a color code isn't part of the drawing" {
  expect from_drawing("\u{1b}[31m_^-\u{1b}[0m", 10) == [1, 3, 2]
  expect from_drawing(each("\u{1b}[0m", "\u{1b}x"), 10) fails :blank
}

test "a drawing reads the same in any colors" (strokes: List<(Styling, u8)>, last: Styling) {
  colored = strokes.map(((styling, choice)) => (Unseen.styling(styling), choice))
  expect_unseen(colored, :styling(last), "_-^ \t\n[;1m山")
}

test "no escape changes a drawing, whatever text it carries" (
  strokes: List<(Unseen, u8)>,
  last: Unseen,
) {
  expect_unseen(strokes, last, "_-^ \t\n[]\\k\u{7}山\u{301}")
}

test "no escape changes a drawing, wherever it is among the line ends" (
  strokes: List<(Unseen, u8)>,
  last: Unseen,
) {
  expect_unseen(strokes, last, "_ \r\r\n")
}

test "a drawing that is only escapes is blank" (escapes: List<Unseen>) {
  expect from_drawing(escapes.map(unseen => unseen.code()).join(""), 10) fails :blank
}

test "any other escape is left out, whatever it ends with, unless it begins a text" {
  middle = each("", "(", "#")
  for last in symbols_from(0x30, 0x7e).filter(last => last != '[') {
    drawing = "_\u{1b}{middle}{last}^-"
    if middle == "" and "]PX^_k".contains("{last}") {
      expect from_drawing(drawing, 10) fails :endless_escape
    } else {
      expect from_drawing(drawing, 10) == [1, 3, 2]
    }
  }
}

// ---- What is read as marks ----

test "a color code that begins with U+009B is read as marks" {
  expect from_drawing("\u{9b}31m_^", 10) == [2, 2, 2, 1, 3]
}

test "an escape sequence that is cut short hides no marks" {
  rest = each("", "[", "[31", "(", "山", "[3山")
  expect from_drawing("_\u{1b}{rest}", 10) == from_drawing("_{rest}", 10)
}

test "the marks on either side of an escape don't join into another" (unseen: Unseen) {
  if unseen == :styling(:plain) { return }  // That's no escape at all.
  expect from_drawing("_\u{1b}[2{unseen.code()}C", 10) == [1, 2, 2, 2]
  expect from_drawing("_\u{1b}{unseen.code()}]^", 10) == [1, 2, 3]
}

test "what only looks like a cursor move is read as marks" {
  expect from_drawing("_[2C", 10) == [1, 2, 2, 2]
  expect from_drawing("_\u{1b}[mC", 10) == [1, 2]
  expect from_drawing("_\u{1b}[2\u{1b}[mC", 10) == [1, 2, 2, 2]
  expect from_drawing("_\u{1b}[2{each(LineEnd.all).code}   C", 10) == [2, 3, 3, 1]
}

// ---- What is refused ----

test "an escape that never ends is refused, even if the drawing is otherwise blank" (
  earlier: Unseen,
  envelope: Envelope,
  fillers: List<Filler>,
) {
  for marks in ["", "_^-\n"] {
    drawing = "{marks}{earlier.code()}{envelope.opening}{carried(envelope, fillers)}"
    expect from_drawing(drawing, 10) fails :endless_escape
  }
}

test "a control sequence is refused if it moves the cursor, and is left out if it doesn't" {
  middle = each("", "0", "2", "12;40", "?25", "38:2::1", " ", "2 ", "1;2$!")
  for last in symbols_from(0x40, 0x7e) {
    drawing = "_\u{1b}[{middle}{last}^-"
    if "ABCDEFGHdf".contains("{last}") {
      expect from_drawing(drawing, 10) fails :moves_cursor
    } else {
      expect from_drawing(drawing, 10) == [1, 3, 2]
    }
  }
}

test "a cursor move is refused anywhere in any drawing" (before: Text, after: Text) {
  for drawing in with_cursor_moves(before.replace("\u{0}", ""), after.replace("\u{0}", "")) {
    expect from_drawing(drawing, 10) fails :moves_cursor
  }
}

test "a cursor move is refused inside an escape, whether or not that ends" {
  envelope = each(Envelope.all)
  move = each("\u{8}", "\u{1b}[2C")
  closing = each("", envelope.closing)
  expect from_drawing("_^{envelope.opening}a{move}b{closing}", 10) fails :moves_cursor
}

test "a zero byte is refused ahead of a cursor move, in any drawing" (before: Text, after: Text) {
  zero = "\u{0}"
  for drawing in with_cursor_moves(zero + before, after) + with_cursor_moves(before, after + zero) {
    expect from_drawing(drawing, 10) fails :not_text
  }
}
