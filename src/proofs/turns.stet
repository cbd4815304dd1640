// Why a match turns by at least as many meters as the signature does ranks.
part of turns

// The ranks are in the order of the heights, and none is skipped.
spec fn are_ranks(heights: [Height], ranks: [Height]) -> Bool {
  ranking.rank_alike(ranks, heights)
    and every i in 0..ranks.size { ranking.follows_a_rank(ranks, i) }
}

proof fn ranks_are_meters(
  heights: [Height],
  ranks: [Height],
  seed: u64,
  start: Size,
  low: Size,
  high: Size,
) {
  require are_ranks(heights, ranks), is_match(heights, seed, start)
  require low < ranks.size, high < ranks.size, ranks[low] <= ranks[high]
  decreases ranks[high]
  claim ranks[high] - ranks[low] <= ground(seed, start + high) - ground(seed, start + low)

  unfold ranking.follows_a_rank(ranks, high)
  if ranks[low] < ranks[high] and ranks.find(ranks[high] - 1) is some(next) {
    ranks_are_meters(heights, ranks, seed, start, low, next)
  }
}

proof fn tile_has_turn(heights: [Height], ranks: [Height], seed: u64, start: Size, at: Size) {
  require are_ranks(heights, ranks), is_match(heights, seed, start)
  require start % tile_size + heights.size <= tile_size, (start + at) % 2 == 1
  claim terrain.tile_at(seed, start / tile_size).sharpest_turn() >= sharpness_at(ranks, at)

  if sharpness_at(ranks, at) > 0 {
    terrain.odd_point_is_gentle(seed, start + at)
    if ranks[at] > ranks[at - 1] {
      ranks_are_meters(heights, ranks, seed, start, at - 1, at)
      ranks_are_meters(heights, ranks, seed, start, at + 1, at)
    } else {
      ranks_are_meters(heights, ranks, seed, start, at, at - 1)
      ranks_are_meters(heights, ranks, seed, start, at, at + 1)
    }
  }
}
