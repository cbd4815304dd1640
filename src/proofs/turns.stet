// Why a match turns by at least as many meters as the signature does ranks.
part of turns

spec fn is_rising(levels: [Height]) -> Bool {
  every j in 0..levels.size {
    every i in 0..j { levels[i] < levels[j] }
  }
}

// The ranks are in the order of the heights, and none is skipped.
spec fn are_ranks(heights: [Height], ranks: [Size]) -> Bool {
  ranks.size == heights.size
    and every i in 0..ranks.size {
      every j in 0..ranks.size { (ranks[i] < ranks[j]) == (heights[i] < heights[j]) }
    }
    and every i in 0..ranks.size { follows_a_rank(ranks, i) }
}

spec fn follows_a_rank(ranks: [Size], at: Size) -> Bool {
  opaque
  at < ranks.size and (ranks[at] == 0 or ranks.has(ranks[at] - 1))
}

proof fn ranks_are_meters(
  heights: [Height],
  ranks: [Size],
  seed: u64,
  start: Size,
  low: Size,
  high: Size,
) {
  require are_ranks(heights, ranks), is_match(heights, seed, start)
  require low < ranks.size, high < ranks.size, ranks[low] <= ranks[high]
  decreases ranks[high]
  claim ranks[high] - ranks[low] <= ground(seed, start + high) - ground(seed, start + low)

  unfold follows_a_rank(ranks, high)
  if ranks[low] < ranks[high] and ranks.find(ranks[high] - 1) is some(next) {
    ranks_are_meters(heights, ranks, seed, start, low, next)
  }
}

proof fn tile_has_turn(heights: [Height], ranks: [Size], seed: u64, start: Size, at: Size) {
  require are_ranks(heights, ranks), is_match(heights, seed, start)
  require start % tile_size + heights.size <= tile_size, (start + at) % 2 == 1
  claim terrain.tile_at(seed, start / tile_size).sharpest_turn() >= sharpness_at(ranks, at)

  if sharpness_at(ranks, at) > 0 {
    terrain.odd_point_is_gentle(seed, start + at)
    if ranks[at] > ranks[at - 1] {
      ranks_are_meters(heights, ranks, seed, start, at - 1, at)
      ranks_are_meters(heights, ranks, seed, start, at + 1, at)
    } else {
      ranks_are_meters(heights, ranks, seed, start, at, at - 1)
      ranks_are_meters(heights, ranks, seed, start, at, at + 1)
    }
  }
}
