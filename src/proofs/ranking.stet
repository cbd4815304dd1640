// Why no rank is skipped.
part of ranking

proof fn level_below_has_a_point(heights: [Int], levels: [Int], ranked: [Height], at: Size) {
  require at < ranked.size,
    ranked.size == heights.size,
    every level in levels { heights.has(level) }
  require every j in 0..levels.size {
    every i in 0..j { levels[i] < levels[j] }
  }

  require every i in 0..ranked.size {
    1 <= ranked[i] <= levels.size and levels[ranked[i] - 1] == heights[i]
  }

  claim follows_a_rank(ranked, at)

  // The next level down is some point's height, and that point has the next rank down.
  if ranked[at] > 1 and heights.find(levels[ranked[at] - 2]) is some(lower) {
    prove ranked[lower] == ranked[at] - 1
  }
}
