// Goes through the bits that are set in a word.
import masks

// Clears the lowest bit that is set, and returns its place.
pub inline fn take_first_bit(edit word: u64) -> masks.Lane64 {
  require word != 0
  claim has_bit(old word, result), word < old word
  claim every at in 0..result { not has_bit(old word, at) }
  claim every at in 0..64 { has_bit(word, at) == (has_bit(old word, at) and at > result) }

  bit = masks.first_set_bit(word)
  word = masks.clear_first_set_bit(word)
  bit
}
