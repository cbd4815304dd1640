// The plain version closes in on one point by halves, with arithmetic that can't wrap.
fn plain_height(seed: u64, position: Size) -> Int {
  tile = Tile.new(seed, position / tile_size)
  wanted = position % tile_size
  var left = Int(tile.left), right = Int(tile.right), midpoint = 1
  for level in 0..level_count {
    middle = (left + right).floor_div(2) + plain_displacement(tile, midpoint, reliefs[level])
    half = (wanted >> (level_count - 1 - level)) & 1
    if half == 0 { right = middle } else { left = middle }
    midpoint = 2 * midpoint + half
  }

  max(left + plain_displacement(tile, tile_size + wanted, tile.rock_size), 0)
}

fn plain_displacement(tile: Tile, number: Int, relief: Int) -> Int {
  (Int(noise(tile.key, u32(number))) * relief * tile.ruggedness + 131_072).floor_div(262_144)
}

type Start = Int where 0 <= it <= 1 << 55

test "any stretch has the heights that its points have alone" (seed: u64, start: Start, size: u8) {
  expect heights(seed, start, start + size).map(height => Int(height))
    == List.filled_by(size, at => plain_height(seed, start + at))
}

test "it is the same ridge wherever it is cut" {
  whole = heights(7, 0, 3 * tile_size)
  cut = each(0, 1, tile_size - 1, tile_size, tile_size + 1, 3 * tile_size)
  expect heights(7, 0, cut) + heights(7, cut, 3 * tile_size) == whole
}

test "whole tiles agree with the plain version" {
  for at, height in heights(3, 0, 2 * tile_size + 5) { expect height == plain_height(3, at) }
}

test "each tile ends where the next begins" (seed: u64, index: u32) {
  expect Tile.new(seed, index).right == Tile.new(seed, Int(index) + 1).left
}

test "tiles that are made in a run are the same as alone" (seed: u64, from: u32, count: u8) {
  var walk = Walk.new(seed, from)
  for index in Int(from)..Int(from) + count {
    expect walk.index == index
      and walk.tile == Tile.new(seed, index)
      and walk.following == Tile.new(seed, index + 1)
    walk.step()
  }

  expect walk.index == Int(from) + count
}

test "seeds give different ridges" { expect heights(1, 0, 20) != heights(2, 0, 20) }

test "there is sea, level land and high ground, but mostly slopes" {
  ridge = heights(1, 0, 400_000)
  var at_sea = 0, level_on_land = 0
  for at in 1..ridge.size {
    if ridge[at] != ridge[at - 1] { continue }
    if ridge[at] == sea_level { at_sea += 1 } else { level_on_land += 1 }
  }

  expect 1000 < at_sea < 20_000
  expect 4000 < level_on_land < 40_000
  expect ridge.any(height => height > 4000)
}

// Among independent heights, one window in 720 has any given order of six.
test "a zigzag is at least a fifth as common as it is in pure noise" {
  zigzags = signature.Signature.new([3, 6, 1, 5, 2, 4]).find_in(heights(1, 0, 360_000))
  expect zigzags.size >= 100
}

// People note down a seed and a place, so a change that moves the ground has to be deliberate.
test "the stretch in README.md is where it says" {
  expect heights(1, 168_908_108, 168_908_118)
    == [1431, 1457, 1445, 1409, 1451, 1431, 1422, 1436, 1414, 1427]
}

// The vector loops here and in rows.stet count on these, in place of checks.
test "no height or relief is too large for 16 bits, and rocks come in whole meters" {
  most_rugged = Int(ruggednesses.max() else 0)
  steps = reliefs.map(relief => Int(relief)) + [Int(rock_sizes.max() else 0)]
  stray = steps.sum(relief => (relief * most_rugged).ceil_div(8) + 1)
  expect -7000 < lowest_corner - stray and lowest_corner + corner_range + stray < 7000
  expect steps.all(relief => relief * most_rugged <= 6400)
  expect rock_sizes.all(size => size % 8 == 0)
}

// How far each peak or dip at an odd point is from its two neighbors together.
fn odd_turns(seed: u64, index: Size) -> List<Int> {
  ridge = heights(seed, index * tile_size, (index + 1) * tile_size)
  var turns = List<Int>()
  for at in 1..tile_size - 1 by 2 {
    (rise, fall) = (Int(ridge[at] - ridge[at - 1]), Int(ridge[at] - ridge[at + 1]))
    if rise * fall > 0 { turns.push((rise + fall).abs()) }
  }

  turns
}

test "no odd point turns more sharply than its tile allows" (seed: u64, index: u32) {
  expect odd_turns(seed, index).all(turn => turn <= Tile.new(seed, index).sharpest_turn())
}

test "a gentle tile with no rocks has a turn as sharp as it allows" {
  for index in 0..60 {
    tile = Tile.new(1, index)
    if tile.ruggedness > 2 or tile.rock_size > 0 { continue }
    expect odd_turns(1, index).max() == tile.sharpest_turn()
  }
}

test "the extremes of the noise stay within the farthest displacement" {
  for relief in 0..=6400 {
    expect (32_767 * relief + (1 << 17)) >> 18 <= farthest(i32(relief))
    expect (-32_768 * relief + (1 << 17)) >> 18 == -farthest(i32(relief))
  }
}
