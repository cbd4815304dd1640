// Generates a ridge from a seed, by midpoint displacement.
//
// The ridge is a row of tiles. A tile starts as a straight line between two corners, and each level
// of detail adds a point in the middle of every gap, a random distance above or below the line. All
// the random numbers are hashes of the seed and a position, so any part of the ridge can be made
// without the parts before it.
//
// `ground` defines the ridge, in exact arithmetic. The code here and in rows.stet uses wrapping
// operators, to keep overflow checks out of the vector loops, and is proved to give those heights.
import ./signature { Height }

pub const level_count = 11
pub const tile_size = 1 << level_count

// How far a new point may stray from the line, in meters, at each level of a tile whose ruggedness
// is 8. The last few are nearly equal, so that a short stretch isn't just a slope.
pub const reliefs: [i32; level_count] = [400, 270, 180, 120, 80, 54, 36, 24, 16, 13, 12]

// This is more than the longest ridge has.
const most_tiles = 1 << 50

const lowest_corner = -200
const corner_range = 4600

// Gentle tiles have plenty of equal heights, and rugged ones have few.
const ruggednesses: [i32; 5] = [1, 2, 4, 8, 16]

// Half of the tiles are strewn with rocks, which move each point by itself, as far as a relief
// does. Without them, a zigzag like most handwriting would be too rare to find.
const rock_sizes: [i32; 4] = [0, 0, 24, 64]

// Ground below this is under water, and so is perfectly level.
pub const sea_level: Height = 0

// The multipliers of the hash that displaces each point.
pub const spreader: u32 = 0x9e37_79b1
pub const mixer: u32 = 0x85eb_ca6b

pub type Tile {
  pub readonly key: u64,
  pub readonly left: Height,
  pub readonly right: Height,
  pub readonly ruggedness: i32,
  pub readonly rock_size: i32,
}
  claim is_corner(@left), is_corner(@right)
  claim 0 <= @ruggedness <= 16, 0 <= @rock_size <= 64, @rock_size % 8 == 0

spec fn is_corner(height: Int) -> Bool { lowest_corner <= height < lowest_corner + corner_range }

// A tile's points, and after them the first point of the next tile.
type Outline = [Height; tile_size + 1]

// The height of one point of a seed's ridge, in meters.
pub spec fn ground(seed: u64, position: Int) -> Int {
  opaque
  tile_at(seed, position / tile_size).ground(position % tile_size)
}

// A claim's numbers have no limits, so this has an answer even for an index that no ridge reaches.
pub spec fn tile_at(seed: u64, index: Int) -> Tile {
  opaque
  Tile.new(seed, if 0 <= index <= most_tiles + 1 { index } else { 0 })
}

pub spec fn Tile.ground(self, at: Int) -> Int { max(@dry(at), sea_level) }

pub spec fn Tile.dry(self, at: Int) -> Int { @point(level_count, at) + @rock(tile_size + at) }

// After this many levels of detail, a tile has the points 0..=1 << level.
pub spec fn Tile.point(self, level: Int, index: Int) -> Int {
  require 0 <= level <= level_count
  decreases level
  claim lowest_corner - 800 * level <= result <= lowest_corner + corner_range + 800 * level

  if level == 0 {
    return if index == 0 { @left } else { @right }
  }

  gap = index / 2
  if index % 2 == 0 { return @point(level - 1, gap) }
  middle = (@point(level - 1, gap) + @point(level - 1, gap + 1)) >> 1
  middle + @bump(level - 1, (1 << (level - 1)) + gap)
}

// How far the midpoint with this number is from the line.
pub spec fn Tile.bump(self, level: Int, number: Int) -> Int {
  opaque

  require 0 <= level < level_count
  claim -800 <= result <= 800

  exact_displacement(@key, number, reliefs[level] * @ruggedness)
}

pub spec fn Tile.rock(self, number: Int) -> Int {
  opaque

  claim -128 <= result <= 128, @rock_size != 0 or result == 0

  exact_displacement(@key, number, @rock_size * @ruggedness)
}

pub spec fn exact_displacement(key: u64, number: Int, relief: Int) -> Int {
  claim if relief >= 0 { -((relief + 3) >> 3) <= result <= (relief + 3) >> 3 }

  (Int(noise(key, u32.wrap(number))) * relief + (1 << 17)) >> 18
}

// These are the real heights, from `start` on.
pub spec fn is_ground(seed: u64, start: Int, heights: [Height]) -> Bool {
  every at in 0..heights.size { heights[at] == ground(seed, start + at) }
}

// The points of the real ridge from `start` on rank as these heights do.
pub spec fn is_match(heights: [Int], seed: u64, start: Int) -> Bool {
  opaque
  every i in 0..heights.size {
    every j in 0..heights.size {
      (heights[i] < heights[j]) == (ground(seed, start + i) < ground(seed, start + j))
    }
  }
}

// Returns the heights of the points in start..end, in meters.
pub fn heights(seed: u64, start: Size, end: Size) -> List<Height> {
  require start <= end
  claim result.size == end - start and is_ground(seed, start, result)

  var ridge = List<Height>()
  ridge.reserve(end - start)

  var outline: Outline = [0; tile_size + 1], spare: Outline = [0; tile_size + 1]
  for index in start / tile_size..end.ceil_div(tile_size) {
    invariant ridge.size == (index * tile_size).clamp(start, end) - start

    Tile.new(seed, index).draw(edit outline, edit spare)
    origin = index * tile_size
    ridge.extend(outline[max(start - origin, 0)..min(end - origin, tile_size)])
  }

  ridge
}

pub fn Tile.new(seed: u64, index: Size) -> Tile {
  require index <= most_tiles + 1
  claim never panics

  bits = tile_bits(seed, index)
  Tile.of_bits(bits, corner_height(bits), corner_height(tile_bits(seed, index + 1)))
}

// A tile that is level with the sea all along.
pub fn Tile.sea() -> Tile {
  Tile { key: 0, left: sea_level, right: sea_level, ruggedness: 0, rock_size: 0 }
}

// A tile and the one that follows it. Neighbors share a corner, so walking along the ridge is half
// the work of making each tile by itself.
pub type Walk {
  pub readonly seed: u64,
  pub readonly index: Size,
  pub readonly tile: Tile,
  pub readonly following: Tile,
  later_bits: u64,
}
  claim @tile == tile_at(@seed, @index), @following == tile_at(@seed, @index + 1)
  claim @tile.right == @following.left
  claim @index <= most_tiles, @later_bits == tile_bits(@seed, @index + 2)

pub inline fn Walk.new(seed: u64, index: Size) -> Walk {
  require index <= most_tiles
  claim result.seed == seed, result.index == index

  Walk {
    seed,
    index,
    tile: Tile.new(seed, index),
    following: Tile.new(seed, index + 1),
    later_bits: tile_bits(seed, index + 2),
  }
}

pub inline fn Walk.step(edit self) {
  require @index < most_tiles
  claim @index == old @index + 1

  later_bits = tile_bits(@seed, @index + 3)
  following = Tile.of_bits(@later_bits, @following.right, corner_height(later_bits))
  (@tile, @following, @later_bits) = (@following, following, later_bits)
  @index += 1
}

inline fn Tile.of_bits(bits: u64, left: Height, right: Height) -> Tile {
  proved require is_corner(left), is_corner(right)

  Tile {
    key: mix(bits),
    left,
    right,
    ruggedness: ruggednesses[Int(bits >> 32) % ruggednesses.size],
    rock_size: rock_sizes[Int(bits >> 16) % rock_sizes.size],
  }
}

// A peak or a dip at an odd point of the tile is no more than this many meters from its two
// neighbors together, if they are in the tile too. Such a point is a midpoint of the last level, so
// it's as far from the line between them as its displacement, rounding and three rocks put it. The
// sea can only make it blunter.
pub inline fn Tile.sharpest_turn(self) -> Int {
  2 * farthest(reliefs[level_count - 1] * @ruggedness) + 1 + 4 * farthest(@rock_size * @ruggedness)
}

pub proof fn odd_point_is_gentle(seed: u64, position: Int) {
  spec bend = 2 * ground(seed, position) - ground(seed, position - 1) - ground(seed, position + 1)
  spec limit = tile_at(seed, position / tile_size).sharpest_turn()

  require position > 0, position % 2 == 1, position % tile_size < tile_size - 1

  claim if ground(seed, position) > max(ground(seed, position - 1), ground(seed, position + 1)) {
    bend <= limit
  }

  claim if ground(seed, position) < min(ground(seed, position - 1), ground(seed, position + 1)) {
    -bend <= limit
  }

  spec tile = tile_at(seed, position / tile_size)
  spec gap = position % tile_size / 2
  tile.dry_point_is_gentle(gap)
}

proof fn Tile.dry_point_is_gentle(self, gap: Size) {
  spec bend = 2 * @dry(2 * gap + 1) - @dry(2 * gap) - @dry(2 * gap + 2)
  claim -@sharpest_turn() <= bend <= @sharpest_turn()
}

// No displacement with this relief is farther than this, either way.
inline fn farthest(relief: i32) -> Int { (Int(relief) + 3) >> 3 }

simd fn Tile.draw(self, edit outline: Outline, edit spare: Outline) {
  claim every at in 0..tile_size { outline[at] == @ground(at) }

  spare[0] = @left
  spare[1] = @right

  // The levels pass the points back and forth. There is an odd number, so they end in the outline.
  for level in 0..level_count {
    invariant if level % 2 == 0 { @has_points(level, spare) } else { @has_points(level, outline) }

    gaps = 1 << level
    if level % 2 == 0 {
      @add_midpoints(level, spare[..gaps + 1], edit outline[..2 * gaps + 1])
    } else {
      @add_midpoints(level, outline[..gaps + 1], edit spare[..2 * gaps + 1])
    }
  }

  rock_relief = @rock_size * @ruggedness
  for at in 0..tile_size {
    outline[at] =
      max(outline[at] +% displacement(@key, u32(tile_size + at), rock_relief), sea_level)
  }
}

spec fn Tile.has_points(self, level: Int, heights: [Height]) -> Bool {
  0 <= level <= level_count
    and 1 << level < heights.size
    and every at in 0..(1 << level) + 1 { heights[at] == @point(level, at) }
}

// The next level keeps each point, and adds one in each gap.
pub proof fn Tile.refines(self, level: Int, gap: Int) {
  require 0 <= level < level_count, gap >= 0
  claim @point(level + 1, 2 * gap) == @point(level, gap)
  claim @point(level + 1, 2 * gap + 1)
    == ((@point(level, gap) + @point(level, gap + 1)) >> 1) + @bump(level, (1 << level) + gap)
}

// Every level starts and ends at the tile's corners.
pub proof fn Tile.keeps_corners(self, level: Int) {
  require 0 <= level <= level_count
  decreases level
  claim @point(level, 0) == @left, @point(level, 1 << level) == @right

  if level > 0 { @keeps_corners(level - 1) }
}

inline fn Tile.add_midpoints(self, level: Size, coarse: [Height], edit fine: [Height]) {
  require 1 <= coarse.size <= tile_size, fine.size == 2 * coarse.size - 1
  proved require level < level_count, coarse.size == (1 << level) + 1, @has_points(level, coarse)
  claim @has_points(level + 1, fine)

  gaps = coarse.size - 1
  relief = reliefs[level] * @ruggedness
  for gap in 0..gaps {
    invariant every at in 0..2 * gap { fine[at] == @point(level + 1, at) }

    proof @refines(level, gap)
    middle = (coarse[gap] +% coarse[gap + 1]) >> 1
    fine[2 * gap] = coarse[gap]
    fine[2 * gap + 1] = middle +% displacement(@key, u32(gaps + gap), relief)
  }

  fine[2 * gaps] = coarse[gaps]
}

// Returns a distance of up to relief / 8 either way, rounded to the nearest meter.
inline fn displacement(key: u64, number: u32, relief: i32) -> i32 {
  proved require 0 <= relief <= 6400
  claim result == exact_displacement(key, number, relief)

  (i32(noise(key, number)) *% relief +% (1 << 17)) >> 18
}

// A hash of a midpoint's or a rock's number within its tile. It works in 32 bits, to fill a
// vector's lanes.
pub inline fn noise(key: u64, number: u32) -> i16 {
  spread = (number +% u32.wrap(key)) *% spreader
  mixed = (spread ^ (spread >> 15) ^ u32(key >> 32)) *% mixer
  i16.wrap(mixed >> 16)
}

fn corner_height(bits: u64) -> Height { lowest_corner + i32(bits % corner_range) }

// The seed is mixed first, so that no seed's ridge is a nearby seed's ridge moved along.
fn tile_bits(seed: u64, index: Size) -> u64 {
  mix(mix(seed) +% u64(index + 1) *% 0x9e37_79b9_7f4a_7c15)
}

// The output function of SplitMix64.
fn mix(bits: u64) -> u64 {
  first = (bits ^ (bits >> 30)) *% 0xbf58_476d_1ce4_e5b9
  second = (first ^ (first >> 27)) *% 0x94d0_49bb_1331_11eb
  second ^ (second >> 31)
}
