test "a slope is a fall, level or a rise" {
  expect between([5, 2, 2, 9]) == [0, 1, 2]
  expect between([i32.max_value(), i32.min_value(), i32.max_value()]) == [0, 2]
  expect between([5]).is_empty() and between([]).is_empty()
}

test "it stops at the wanted slopes in any lane of any block, and not at a near miss" {
  wanted = List.filled(each(1, 5, most_compared), Slope(2))
  for place in 20..20 + 3 * block_size {
    var slopes = List.filled(6 * block_size, Slope(0))
    slopes[2..1 + wanted.size].fill(2)
    slopes[place..place + wanted.size].fill(2)
    expect skip_to(slopes, wanted, 1) == place
    expect skip_to(slopes, wanted, place) == place
  }
}

test "it leaves the last few places to the caller" {
  slopes = List.filled(200, Slope(0))
  expect skip_to(slopes, [2], 0) == 2 * block_size
  expect skip_to(slopes, [2], 190) == 190
}
