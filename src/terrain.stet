// Generates a ridge from a seed, by midpoint displacement.
//
// The ridge is a row of tiles. A tile starts as a straight line between two corners, and each level
// of detail adds a point in the middle of every gap, a random distance above or below the line. All
// the random numbers are hashes of the seed and a position, so any part of the ridge can be made
// without the parts before it. rows.stet has the same arithmetic for the sieve, and has to change
// along with this.
//
// Heights are added with wrapping operators, to keep overflow checks out of the vector loops. None
// does wrap, since no height is over 7,000 in size and no relief is over 6,400.
import ./signature { Height }

pub const level_count = 11
pub const tile_size = 1 << level_count

// How far a new point may stray from the line, in meters, at each level of a tile whose ruggedness
// is 8. The last few are nearly equal, so that a short stretch isn't just a slope.
pub const reliefs: [i32; level_count] = [400, 270, 180, 120, 80, 54, 36, 24, 16, 13, 12]

const lowest_corner = -200
const corner_range = 4600

// Gentle tiles have plenty of equal heights, and rugged ones have few.
const ruggednesses: [i32; 5] = [1, 2, 4, 8, 16]

// Half of the tiles are strewn with rocks, which move each point by itself, as far as a relief
// does. Without them, a zigzag like most handwriting would be too rare to find.
const rock_sizes: [i32; 4] = [0, 0, 24, 64]

// Ground below this is under water, and so is perfectly level.
pub const sea_level: Height = 0

// The multipliers of the hash that displaces each point.
pub const spreader: u32 = 0x9e37_79b1
pub const mixer: u32 = 0x85eb_ca6b

pub data Tile { key: u64, left: Height, right: Height, ruggedness: i32, rock_size: i32 }

// A tile's points, and after them the first point of the next tile.
type Outline = [Height; tile_size + 1]

// Returns the heights of the points in start..end, in meters.
pub fn heights(seed: u64, start: Size, end: Size) -> List<Height> {
  require start <= end

  var ridge = List<Height>()
  ridge.reserve(end - start)

  var outline: Outline = [0; tile_size + 1], spare: Outline = [0; tile_size + 1]
  for index in start / tile_size..end.ceil_div(tile_size) {
    Tile.new(seed, index).draw(edit outline, edit spare)
    origin = index * tile_size
    ridge.extend(outline[max(start - origin, 0)..min(end - origin, tile_size)])
  }

  ridge
}

pub fn Tile.new(seed: u64, index: Size) -> Tile {
  bits = tile_bits(seed, index)
  Tile.of_bits(bits, corner_height(bits), corner_height(tile_bits(seed, index + 1)))
}

// Visits the tiles numbered from..to, each with the one that follows it. Neighbors share a corner,
// so this is half the work of making each by itself.
pub inline fn each_tile(seed: u64, from: Size, to: Size, visit: fn(Size, Tile, Tile)) {
  var tile = Tile.new(seed, from), following_bits = tile_bits(seed, from + 1)
  for index in from..to {
    later_bits = tile_bits(seed, index + 2)
    following = Tile.of_bits(following_bits, tile.right, corner_height(later_bits))
    visit(index, tile, following)
    (tile, following_bits) = (following, later_bits)
  }
}

inline fn Tile.of_bits(bits: u64, left: Height, right: Height) -> Tile {
  Tile {
    key: mix(bits),
    left,
    right,
    ruggedness: ruggednesses[Int(bits >> 32) % ruggednesses.size],
    rock_size: rock_sizes[Int(bits >> 16) % rock_sizes.size],
  }
}

// A peak or a dip at an odd point of the tile is no more than this many meters from its two
// neighbors together, if they are in the tile too. Such a point is a midpoint of the last level, so
// it's as far from the line between them as its displacement, rounding and three rocks put it. The
// sea can only make it blunter.
pub inline fn Tile.sharpest_turn(self) -> Int {
  2 * farthest(reliefs[level_count - 1] * @ruggedness) + 1 + 4 * farthest(@rock_size * @ruggedness)
}

// No displacement with this relief is farther than this, either way.
inline fn farthest(relief: i32) -> Int { (Int(relief) + 3) >> 3 }

simd fn Tile.draw(self, edit outline: Outline, edit spare: Outline) {
  spare[0] = @left
  spare[1] = @right

  // The levels pass the points back and forth. There is an odd number, so they end in the outline.
  for level in 0..level_count {
    gaps = 1 << level
    relief = reliefs[level] * @ruggedness
    if level % 2 == 0 {
      add_midpoints(spare[..gaps + 1], @key, relief, edit outline[..2 * gaps + 1])
    } else {
      add_midpoints(outline[..gaps + 1], @key, relief, edit spare[..2 * gaps + 1])
    }
  }

  rock_relief = @rock_size * @ruggedness
  for at in 0..tile_size {
    outline[at] =
      max(outline[at] +% displacement(@key, u32(tile_size + at), rock_relief), sea_level)
  }
}

inline fn add_midpoints(coarse: [Height], key: u64, relief: i32, edit fine: [Height]) {
  require 1 <= coarse.size <= tile_size, fine.size == 2 * coarse.size - 1

  gaps = coarse.size - 1
  for gap in 0..gaps {
    middle = (coarse[gap] +% coarse[gap + 1]) >> 1
    fine[2 * gap] = coarse[gap]
    fine[2 * gap + 1] = middle +% displacement(key, u32(gaps + gap), relief)
  }

  fine[2 * gaps] = coarse[gaps]
}

// Returns a distance of up to relief / 8 either way, rounded to the nearest meter.
inline fn displacement(key: u64, number: u32, relief: i32) -> i32 {
  (i32(noise(key, number)) *% relief +% (1 << 17)) >> 18
}

// A hash of a midpoint's or a rock's number within its tile. It works in 32 bits, to fill a
// vector's lanes.
inline fn noise(key: u64, number: u32) -> i16 {
  spread = (number +% u32.wrap(key)) *% spreader
  mixed = (spread ^ (spread >> 15) ^ u32(key >> 32)) *% mixer
  i16.wrap(mixed >> 16)
}

fn corner_height(bits: u64) -> Height { lowest_corner + i32(bits % corner_range) }

// The seed is mixed first, so that no seed's ridge is a nearby seed's ridge moved along.
fn tile_bits(seed: u64, index: Size) -> u64 {
  mix(mix(seed) +% u64(index + 1) *% 0x9e37_79b9_7f4a_7c15)
}

// The output function of SplitMix64.
fn mix(bits: u64) -> u64 {
  first = (bits ^ (bits >> 30)) *% 0xbf58_476d_1ce4_e5b9
  second = (first ^ (first >> 27)) *% 0x94d0_49bb_1331_11eb
  second ^ (second >> 31)
}
