import random
import ./model { slow_likeness, slow_matches }

type Points = Int where 1 <= it <= 5

test "a point has a likeness just where the slow way finds a match" (
  seed: u64,
  points: Points,
  length: u8,
) {
  var rng = random.new(seed)
  levels = List.filled_by(points, _ => i32(rng.below(9)))
  heights = levels.map(level => Int(level))
  ridge = terrain.heights(seed, 0, length)
  starts = slow_matches(levels, ridge)
  for start in 0..=ridge.size {
    expected: Int? = if starts.has(start) {
      slow_likeness(heights, ridge[start..start + points])
    } else {
      none
    }

    expect likeness_at(heights, seed, ridge.size, start) == expected
  }
}

test "a match may end with the ridge, but not after it, even on the longest" {
  length = each(5, terrain.tile_size + 2, Size.largest())
  heights = terrain.heights(7, length - 5, length).map(height => Int(height))
  expect likeness_at(heights, 7, length, length - 5) == 1000
  expect likeness_at(heights, 7, length - 1, length - 5) is none
  expect likeness_at(heights, 7, length, length - 1) is none
}

test "level ground matches only a level scribble" {
  expect terrain.heights(1, 8233, 8236) == [1093, 1093, 1093]
  expect likeness_at([4, 4, 4], 1, 10_000, 8233) == 1000
  expect likeness_at([4, 4, 5], 1, 10_000, 8233) is none
}

test "any point is read back from its digits, or from a heading" (point: Size) {
  expect read_point("{point}") == point and read_point(point.with_commas()) == point
}

test "commas are accepted only where a heading has them" {
  digits = "1203456789"[..each(1..=10)]
  for commas in 1..1 << (digits.size + 1) {
    var text = ""
    for at in 0..=digits.size {
      if (commas >> at) % 2 == 1 { text.add(",") }
      text.add(digits[at..].first_bytes(1))
    }

    point = digits.to_int() else panic("they're digits")
    expect (read_point(text) is not none) == (text == point.with_commas())
  }
}

test "anything else isn't a point" {
  text = each(
    "",
    ",",
    "1,,000",
    "0,123",
    "012,345",
    "-1",
    "-1,000",
    "+1",
    " 1",
    "1 ",
    "1,000.",
    "1.000",
    "1_000",
    "1 000",
    "1e3",
    "0x10",
    "1,00x",
    "١٢٣",
  )

  expect read_point(text) is none
}

expect read_point("007") == 7
expect read_point("9".repeat(40)) == Size.largest()
expect read_point("9" + ",999".repeat(13)) == Size.largest()
