// Ranks a run of heights.
import ./signature { Height }

part proofs/ranking

pub spec fn rank_alike(ranked: [Height], heights: [Int]) -> Bool {
  ranked.size == heights.size and every i in 0..heights.size {
    every j in 0..heights.size { (ranked[i] < ranked[j]) == (heights[i] < heights[j]) }
  }
}

// No rank is skipped just below the one at this point.
pub spec fn follows_a_rank(ranked: [Height], at: Size) -> Bool {
  opaque
  at < ranked.size and ranked[at] >= 1 and (ranked[at] == 1 or ranked.has(ranked[at] - 1))
}

// The lowest height has rank 1, the next lowest has rank 2, and equal heights share a rank.
pub fn ranks(heights: [Int]) -> List<Height> {
  claim rank_alike(result, heights)
  claim every at in 0..result.size { follows_a_rank(result, at) }

  var levels = heights.sorted()
  levels.dedup()
  prove every j in 0..levels.size {
    every i in 0..j { levels[i] <= levels[j] }
  }

  ranked = heights.map(height => Height(levels.partition_point(level => level < height) + 1))
  prove every at in 0..ranked.size { follows_a_rank(ranked, at) } by {
    level_below_has_a_point(heights, levels, ranked, at)
  }

  ranked
}
