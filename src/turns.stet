// Works out which tiles are too gentle for a signature's peaks and dips.
//
// Heights are whole meters, so two points of a match are at least as many meters apart as they are
// ranks apart in the signature.
import ./ranking
import ./signature { Height }
import ./terrain { ground, is_match, tile_size }

part proofs/turns

// No match lies wholly inside a tile whose sharpest turn is less than this.
pub spec fn needs_turn(heights: [Height], sharpness: Int) -> Bool {
  opaque
  every seed: u64 {
    every start: Size {
      if is_match(heights, seed, start) and start % tile_size + heights.size <= tile_size {
        terrain.tile_at(seed, start / tile_size).sharpest_turn() >= sharpness
      }
    }
  }
}

// However a window lies, one of its odd points has to turn at least this sharply to match.
pub fn needed_by(heights: [Height]) -> Int {
  claim needs_turn(heights, result)

  ranks = ranking.ranks(heights.map(height => Int(height)))
  (even, odd) = (sharpest_turn(ranks, 0), sharpest_turn(ranks, 1))
  prove every seed: u64 {
    every start: Size {
      if is_match(heights, seed, start) and start % tile_size + heights.size <= tile_size {
        terrain.tile_at(seed, start / tile_size).sharpest_turn()
          >= min(even.sharpness, odd.sharpness)
      }
    }
  } by {
    tile_has_turn(heights, ranks, seed, start, if start % 2 == 0 { odd.at } else { even.at })
  }

  min(even.sharpness, odd.sharpness)
}

type Turn { at: Size, sharpness: Int }

// Looks at the even points, or else the odd ones.
fn sharpest_turn(ranks: [Height], parity: Size) -> Turn {
  require parity < 2
  claim result.at % 2 == parity, result.sharpness == sharpness_at(ranks, result.at)

  var sharpest = Turn { at: parity, sharpness: sharpness_at(ranks, parity) }
  for at in parity..ranks.size by 2 {
    sharpness = sharpness_at(ranks, at)
    if sharpness > sharpest.sharpness { sharpest = Turn { at, sharpness } }
  }

  sharpest
}

// How many ranks a peak or a dip is from its two neighbors together. For any other point it's 0.
fn sharpness_at(ranks: [Height], at: Size) -> Int {
  if at == 0 or at + 1 >= ranks.size { return 0 }

  (rise, fall) = (Int(ranks[at]) - ranks[at - 1], Int(ranks[at]) - ranks[at + 1])
  if (rise > 0 and fall > 0) or (rise < 0 and fall < 0) { (rise + fall).abs() } else { 0 }
}
