// Deals with a terminal's escapes in a drawing: colors, titles, links and cursor moves.

const escape = 0x1b
const bell = 0x07
const backspace = 0x08

// The parts of an escape sequence, by ECMA-48.
const parameter_bytes = ascii_set_where(byte => byte is '0'..='?')
const intermediate_bytes = ascii_set_where(byte => byte is ' '..='/')
const cursor_final_bytes = ascii_set("ABCDEFGHdf")
const text_opening_bytes = ascii_set("]PX^_k")

// A move counts even inside another escape, whether or not that ever ends. So this looks at what
// follows every ESC, while `without_escapes` steps over each escape whole.
pub fn moves_cursor(drawing: Str) -> Bool {
  drawing.has(backspace) or drawing.split(escape).list()[1..].any(part => {
    sequence = leading_sequence(part)
    sequence.starts_with("[") and cursor_final_bytes.has(sequence[sequence.size - 1])
  })
}

// Leaves out colors, titles, links and the like. Returns none if one of them never ends.
pub fn without_escapes(drawing: Str) -> Text? {
  var text = "", rest = drawing
  loop {
    (shown, after) = rest.cut(escape)
    text.add(shown)
    escaped = after else return text
    size = try escape_size(escaped)
    rest = escaped[size..]
  }
}

// Takes all that follows an ESC, and returns how much of it belongs to that escape, or none if it
// never ends.
fn escape_size(rest: Str) -> Size? {
  if rest.is_empty() or not text_opening_bytes.has(rest[0]) { return leading_sequence(rest).size }

  // Both endings are looked for at once, or each title could cost a search of the whole drawing.
  for at in 1..rest.size {
    if rest[at] == '\\' and rest[at - 1] == escape { return at + 1 }
    if rest[at] == bell and rest[0] == ']' { return at + 1 }
  }

  none
}

// Takes what follows an escape, and returns the sequence that it begins with, such as "[31m".
// That's empty if the sequence isn't whole.
fn leading_sequence(part: Str) -> Str {
  parameters_end = if part.starts_with("[") { part.bytes.skip(1, parameter_bytes) } else { 0 }
  last = part.bytes.skip(parameters_end, intermediate_bytes)
  if part.get(last) is some('0'..='~') { part[..last + 1] } else { "" }
}
