// Generates a ridge from a seed, by midpoint displacement.
//
// The ridge is a row of tiles. A tile starts as a straight line between two corners, and each level
// of detail adds a point in the middle of every gap, a random distance above or below the line. All
// the random numbers are hashes of the seed and a position, so any part of the ridge can be made
// without the parts before it.
import ./signature { Height }

const level_count = 11
const tile_size = 1 << level_count

// How far a new point may stray from the line, in meters, at each level of a tile whose ruggedness
// is 4. The last few are nearly equal, so that a short stretch can take any shape.
const reliefs: [i32; level_count] = [400, 270, 180, 120, 80, 54, 36, 24, 16, 13, 12]

const lowest_corner = 200
const corner_range = 4096

// Gentle tiles have plenty of equal heights, and rugged ones have few.
const max_ruggedness = 8

// Ground below this is under water, and so is perfectly level.
const sea_level: Height = 0

type Tile { key: u64, left: Height, right: Height, ruggedness: i32 }

// A tile's points, and after them the first point of the next tile.
type Outline = [Height; tile_size + 1]

// Returns the heights of the points in start..end, in meters.
pub fn heights(seed: u64, start: Size, end: Size) -> List<Height> {
  require start <= end

  var ridge = List<Height>()
  ridge.reserve(end - start)

  var outline: Outline = [0; tile_size + 1], spare: Outline = [0; tile_size + 1]
  for index in start / tile_size..end.ceil_div(tile_size) {
    Tile.new(seed, index).draw(edit outline, edit spare)
    origin = index * tile_size
    ridge.extend(outline[max(start - origin, 0)..min(end - origin, tile_size)])
  }

  ridge
}

fn Tile.new(seed: u64, index: Size) -> Tile {
  bits = tile_bits(seed, index)
  Tile {
    key: mix(bits),
    left: corner_height(bits),
    right: corner_height(tile_bits(seed, index + 1)),
    ruggedness: 1 + i32((bits >> 32) % max_ruggedness),
  }
}

simd fn Tile.draw(self, edit outline: Outline, edit spare: Outline) {
  spare[0] = @left
  spare[1] = @right

  // The levels pass the points back and forth. There is an odd number, so they end in the outline.
  for level in 0..level_count {
    gaps = 1 << level
    relief = reliefs[level] * @ruggedness
    if level % 2 == 0 {
      add_midpoints(spare[..gaps + 1], @key, relief, edit outline[..2 * gaps + 1])
    } else {
      add_midpoints(outline[..gaps + 1], @key, relief, edit spare[..2 * gaps + 1])
    }
  }

  for edit height in outline { height = max(height, sea_level) }
}

// The wrapping operators keep overflow checks out of the vector loop. Nothing does wrap, since no
// height is over 7,000 in size and no relief is over 3,200.
inline fn add_midpoints(coarse: [Height], key: u64, relief: i32, edit fine: [Height]) {
  require 1 <= coarse.size <= tile_size, fine.size == 2 * coarse.size - 1

  gaps = coarse.size - 1
  for gap in 0..gaps {
    displacement = (i32(noise(key, u32(gaps + gap))) *% relief +% (1 << 16)) >> 17
    fine[2 * gap] = coarse[gap]
    fine[2 * gap + 1] = ((coarse[gap] +% coarse[gap + 1]) >> 1) +% displacement
  }

  fine[2 * gaps] = coarse[gaps]
}

// A hash of one midpoint's number within its tile. It works in 32 bits, to fill a vector's lanes.
inline fn noise(key: u64, midpoint: u32) -> i16 {
  spread = (midpoint +% u32.wrap(key)) *% 0x9e37_79b1
  mixed = (spread ^ (spread >> 15) ^ u32(key >> 32)) *% 0x85eb_ca6b
  i16.wrap(mixed >> 16)
}

fn corner_height(bits: u64) -> Height { lowest_corner + i32(bits % corner_range) }

// The seed is mixed first, so that no seed's ridge is a nearby seed's ridge moved along.
fn tile_bits(seed: u64, index: Size) -> u64 {
  mix(mix(seed) +% u64(index + 1) *% 0x9e37_79b9_7f4a_7c15)
}

// The output function of SplitMix64.
fn mix(bits: u64) -> u64 {
  first = (bits ^ (bits >> 30)) *% 0xbf58_476d_1ce4_e5b9
  second = (first ^ (first >> 27)) *% 0x94d0_49bb_1331_11eb
  second ^ (second >> 31)
}
