// Passes quickly over ground where no match can start.
//
// A window can only rank like the signature if it rises, falls and stays level at the same steps.
// That takes one comparison for each point, and vector instructions test 64 windows at a time.
import masks
import ./signature { Height }

// Few windows get past this many steps, and a limit keeps the work for each point constant.
pub const most_compared = 16

const block_size = 64

// 0 is a fall, 1 is level and 2 is a rise. It's a byte so that a vector holds many.
pub type Slope = u8

inline fn slope(from: Height, to: Height) -> Slope { u8(to >= from) + u8(to > from) }

pub spec fn are_first_slopes_of(heights: [Height], slopes: [Slope]) -> Bool {
  every at in 0..slopes.size {
    at + 1 < heights.size and slopes[at] == slope(heights[at], heights[at + 1])
  }
}

pub spec fn begin_at(slopes: [Slope], wanted: [Slope], start: Int) -> Bool {
  0 <= start <= slopes.size - wanted.size
    and every step in 0..wanted.size { slopes[start + step] == wanted[step] }
}

// Returns the slope from each point to the next.
pub simd fn between(heights: [Height]) -> List<Slope> {
  claim result.size == max(heights.size - 1, 0) and are_first_slopes_of(heights, result)

  var slopes = List.filled(max(heights.size - 1, 0), Slope(0))
  for at in 0..slopes.size { slopes[at] = slope(heights[at], heights[at + 1]) }
  slopes
}

// Returns the first place at or after `from` where the wanted slopes may begin. It stops short
// where there isn't a whole block left to test, and leaves the rest to the caller.
pub simd fn skip_to(slopes: [Slope], wanted: [Slope], from: Size) -> Size {
  require wanted.size <= most_compared
  claim from <= result <= max(from, slopes.size)
  claim every passed in from..result { not begin_at(slopes, wanted, passed) }

  var start = from
  while start + block_size + most_compared <= slopes.size {
    var differences = [u8(0); block_size]
    for step, expected in wanted {
      invariant every lane in 0..block_size {
        if begin_at(slopes, wanted, start + lane) { differences[lane] == 0 }
      }

      for lane in 0..block_size { differences[lane] |= slopes[start + step + lane] ^ expected }
    }

    agreeing = masks.bitmask_x64(lane => differences[lane] == 0)
    if agreeing != 0 { return start + masks.first_set_bit(agreeing) }
    start += block_size
  }

  start
}
