import random
import ./model { slow_likeness, slow_matches }

type Points = Int where 1 <= it <= 5

test "a point has a likeness just where the slow way finds a match" (
  seed: u64,
  points: Points,
  length: u8,
) {
  var rng = random.new(seed)
  levels = List.filled_by(points, _ => i32(rng.below(9)))
  heights = levels.map(level => Int(level))
  ridge = terrain.heights(seed, 0, length)
  starts = slow_matches(levels, ridge)
  for start in 0..=ridge.size {
    expected: Int? = if starts.has(start) {
      slow_likeness(heights, ridge[start..start + points])
    } else {
      none
    }

    expect likeness_at(heights, seed, ridge.size, start) == expected
  }
}

test "a match may end with the ridge, but not after it, even on the longest" {
  length = each(5, terrain.tile_size + 2, Size.largest())
  heights = terrain.heights(7, length - 5, length).map(height => Int(height))
  expect likeness_at(heights, 7, length, length - 5) == 1000
  expect likeness_at(heights, 7, length - 1, length - 5) is none
  expect likeness_at(heights, 7, length, length - 1) is none
}

test "level ground matches only a level scribble" {
  expect terrain.heights(1, 8233, 8236) == [1093, 1093, 1093]
  expect likeness_at([4, 4, 4], 1, 10_000, 8233) == 1000
  expect likeness_at([4, 4, 5], 1, 10_000, 8233) is none
}
