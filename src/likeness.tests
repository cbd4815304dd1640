import ./model { slow_likeness }

test "likeness is 1 minus the average distance, rounded down" {
  expect Shape.new([0, 10, 5]).likeness([100, 104, 101]) == 916
  expect Shape.new([0, 1]).likeness([1, 0]) == 0
}

test "a level run is all 0" {
  expect Shape.new([7, 7, 7]).likeness([1093, 1093, 1093]) == perfect
  expect Shape.new([7]).likeness([0]) == perfect
  expect Shape.new([7, 7]).likeness([3, 9]) == 500
}

// The middle of these heights is -1/2, and not 0.
test "only a perfect likeness is 100%, however slight the flaw" {
  (low, high) = (Int.min_value(), Int.max_value())
  expect Shape.new([low, high, 0]).likeness([2746, 2808, 2777]) == 999
  expect Shape.new([low + 1, high, 0]).likeness([2746, 2808, 2777]) == perfect
}

test "any likeness is the one that exact fractions give" (
  first: (Int, Height),
  rest: List<(Int, Height)>,
) {
  points = [first] + rest.first_items(20)
  scribble = points.map(point => point.0)
  stretch = points.map(point => point.1)
  expect Shape.new(scribble).likeness(stretch) == slow_likeness(scribble, stretch)
}

test "a percentage always has one decimal" {
  expect [0, 7, 860, 916, 1000].map(likeness => as_percent(likeness))
    == ["0.0%", "0.7%", "86.0%", "91.6%", "100.0%"]
}
