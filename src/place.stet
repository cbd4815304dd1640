// Goes back to a match by the point where it starts, without searching the ridge.
import ./likeness { Shape }
import ./scribble
import ./signature { Signature }
import ./terrain

// A point of the ridge, as the user names it.
pub data Point { number: Size }

pub Point is Shown {
  fn text(self) -> Text { @number.with_commas() }
}

pub Point is FromText {
  misfit = "must be plain digits, or have its commas as in 168,908,108"

  fn read(text: Str) -> Point? { Point { number: try read_point(text) } }
}

// Reads plain digits, or digits with commas as a heading has them. A number that is too large for a
// Size is read as the largest, which is past the last point of any ridge.
fn read_point(text: Str) -> Size? {
  groups = text.split(',').list()
  if groups.size > 1 {
    if groups[0].size is not 1..=3 or groups[0].starts_with("0") { return none }
    if groups[1..].any(group => group.size != 3) { return none }
  }

  groups.join("").parse_size_clamped()
}

// Returns the likeness of the match that starts here, or none if no match does.
pub fn likeness_at(heights: [Int], seed: u64, length: Size, start: Size) -> Int? {
  end = start + heights.size
  if end > length { return none }

  stretch = terrain.heights(seed, start, end)
  if Signature.new(scribble.ranks(heights)).find_in(stretch).is_empty() { return none }
  Shape.new(heights).likeness(stretch)
}
