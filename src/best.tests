import random
import ./model { slow_matches }
import ./ranking

fn slow_count(heights: [Int], ridge: [Height]) -> Int {
  slow_matches(ranking.ranks(heights), ridge).size
}

type Points = Int where 1 <= it <= 40

test "any drawing is reduced to the most points allowed that match, if it has to be" (
  seed: u64,
  columns: Points,
  points: Points,
  length: u8,
  keep: u8,
) {
  var rng = random.new(seed)
  drawing = List.filled_by(columns, _ => "_-^"[rng.below(3)])
  ridge = terrain.heights(seed, 0, length + 1)
  tries = List
    .filled_by(points, fewer => points - fewer)
    .filter(number => number == points or number <= 32)
    .map(number => Scribble.from_drawing(drawing, number).heights)
  expected = tries.first_where(heights => slow_count(heights, ridge) > 0) else panic("one matches")

  outcome = find(Scribble.from_drawing(drawing, points), seed, ridge.size, keep, 1)
  expect outcome.heights == expected
  expect outcome.standings.count == slow_count(expected, ridge)
}

// A level drawing matches the sea at any number of points that fit in it.
test "a drawing is reduced to at most 32 points, but isn't reduced if more than that match" {
  drawing = "-".repeat(5000)
  (points, expected) = each((5000, 32), (40, 40))
  expect find(Scribble.from_drawing(drawing, points), 1, 300_000, 0, 1).heights.size == expected
}

test "a ridge of one point has a match for any drawing, and an empty one has none" {
  drawing = Scribble.from_drawing("_.-^-.^_", 10)
  expect find(drawing, 1, 1, 3, 1).standings.best.map(entry => entry.start) == [0]
  expect find(drawing, 1, 0, 3, 1).heights == drawing.heights
}

test "a list is never reduced" {
  outcome = find(Scribble.from_list("2,9,4,6,1"), 1, 4, 3, 1)
  expect outcome.heights == [2, 9, 4, 6, 1] and outcome.standings.count == 0
}
