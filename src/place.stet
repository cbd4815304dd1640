// Goes back to a match by the point where it starts, without searching the ridge.
import ./likeness { Shape }
import ./scribble
import ./signature { Signature }
import ./terrain

// Returns the likeness of the match that starts here, or none if no match does.
pub fn likeness_at(heights: [Int], seed: u64, length: Size, start: Size) -> Int? {
  end = start + heights.size
  if end > length { return none }

  stretch = terrain.heights(seed, start, end)
  if Signature.new(scribble.ranks(heights)).find_in(stretch).is_empty() { return none }
  Shape.new(heights).likeness(stretch)
}
