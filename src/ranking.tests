test "ranks compare just as their heights do" (heights: List<Int>) {
  ranked = ranks(heights)
  expect ranked.size == heights.size
  for i in 0..heights.size {
    for j in 0..heights.size { expect (ranked[i] < ranked[j]) == (heights[i] < heights[j]) }
  }
}

test "a rank is one more than the number of different heights below it" (heights: List<Int>) {
  expect ranks(heights)
    == heights.map(height => Height(Set.of(heights.filter(other => other < height)).size + 1))
}
