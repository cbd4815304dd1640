test "a list is reduced to its ranks" {
  expect from_list("20,900,-4,20") == [2, 3, 1, 2]
  expect from_list(" 7 , 3") == [2, 1]
  expect from_list("9223372036854775807,-9223372036854775808") == [2, 1]
}

test "a list has to be whole numbers" {
  expect from_list(
    each("", "1,,2", "1,2,", "1 2", "1.5", "up", "9223372036854775808")
  ) fails :bad_list
}

test "ranks compare just as their heights do" (heights: List<Int>) {
  ranked = ranks(heights)
  expect ranked.size == heights.size
  for i in 0..heights.size {
    for j in 0..heights.size { expect (ranked[i] < ranked[j]) == (heights[i] < heights[j]) }
  }
}
