// The arithmetic of terrain.stet, on 32 tiles at once.
//
// Each tile has a lane of a vector, and a row has the same point of every tile. So a midpoint or a
// comparison is a few instructions on whole rows, and no lane ever needs another's points.
import ./signature { Height }
import ./terrain { Tile, level_count, tile_size }

pub const lane_count = 32
pub type Lane = Int where 0 <= it < lane_count

// A point is kept as its depth below a ceiling. The processor's average rounds up and is unsigned,
// and on depths that makes it the terrain's average, which rounds heights down.
pub type Depth = u16
const ceiling = 1 << 14
const sea_depth: Depth = u16(ceiling - terrain.sea_level)

pub type Row = [Depth; lane_count]
pub const blank_row: Row = [0; lane_count]

// The hash takes 32 bits, so a row of it is two vectors: the even lanes, and the odd ones.
const half_count = lane_count / 2
type WideRow = [[u32; half_count]; 2]
pub type SignedRow = [i16; lane_count]

// The hash begins by multiplying a point's number plus the tile's key. Here those are multiplied
// apart, ahead of time.
type Spread { numbers: List<u32> }
  claim @numbers.size == 2 * tile_size
  claim every number, spread in @numbers { spread == u32.wrap(number) *% terrain.spreader }

const spread_table: Spread = Spread.new()

fn Spread.new() -> Spread {
  Spread { numbers: List.filled_by(2 * tile_size, number => u32(number) *% terrain.spreader) }
}

pub type Tiles {
  spread_keys: WideRow = [[0; half_count]; 2],
  salts: WideRow = [[0; half_count]; 2],
  ruggedness: [u8; lane_count] = [0; lane_count],
  rock_reliefs: SignedRow = [0; lane_count],  // in meters, so an eighth of the terrain's
  pub readonly left: Row = [sea_depth; lane_count],
  pub readonly right: Row = [sea_depth; lane_count],

  // The tile that each lane stands for.
  pub readonly lanes: ProofOnly<List<Tile>> = proof_only([Tile.sea(); lane_count]),
}
  claim @lanes.size == lane_count
  claim every lane in 0..lane_count {
    tile = @lanes[lane]
    @spread_keys[lane % 2][lane / 2] == u32.wrap(tile.key) *% terrain.spreader
      and @salts[lane % 2][lane / 2] == tile.key >> 32
  }
  claim every lane in 0..lane_count {
    tile = @lanes[lane]
    @ruggedness[lane] == tile.ruggedness
      and 8 * @rock_reliefs[lane] == tile.rock_size * tile.ruggedness
      and height_at(@left[lane]) == tile.left
      and height_at(@right[lane]) == tile.right
  }

// The row has one point of each tile, before rocks and the sea.
pub spec fn Tiles.has_point(self, row: Row, level: Int, index: Int) -> Bool {
  opaque
  0 <= level <= level_count
    and every lane in 0..lane_count { height_at(row[lane]) == @lanes[lane].point(level, index) }
}

pub spec fn Tiles.has_ground(self, row: Row, at: Int, has_rocks: Bool) -> Bool {
  opaque
  every lane in 0..lane_count {
    if has_rocks or @lanes[lane].rock_size == 0 { height_at(row[lane]) == @lanes[lane].ground(at) }
  }
}

// How far each lane's midpoints may stray at one level.
pub type Relief { row: SignedRow, pub readonly level: ProofOnly<Int> }

pub spec fn Tiles.has_relief(self, relief: Relief) -> Bool {
  opaque
  0 <= relief.level < level_count and every lane in 0..lane_count {
    relief.row[lane] == terrain.reliefs[relief.level] * @lanes[lane].ruggedness
  }
}

pub inline fn height_at(depth: Depth) -> Height { ceiling - Height(depth) }

inline fn depth_at(height: Height) -> Depth { u16(ceiling - height) }

pub fn Tiles.new() -> Tiles { Tiles {} }

pub inline fn Tiles.set(edit self, lane: Lane, tile: Tile) {
  claim @lanes == (old @lanes).with_item_at(lane, tile)

  @spread_keys[lane % 2][lane / 2] = u32.wrap(tile.key) *% terrain.spreader
  @salts[lane % 2][lane / 2] = u32(tile.key >> 32)
  @ruggedness[lane] = u8(tile.ruggedness)
  @rock_reliefs[lane] = i16(tile.rock_size / 8 * tile.ruggedness)
  @left[lane] = depth_at(tile.left)
  @right[lane] = depth_at(tile.right)
  @lanes = proof_only(@lanes.with_item_at(lane, tile))
}

pub inline fn Tiles.relief(self, level: Size) -> Relief {
  claim result.level == level, @has_relief(result)

  var relief = [i16(0); lane_count]
  for lane in 0..lane_count {
    relief[lane] = i16(terrain.reliefs[level] * i32(@ruggedness[lane]))
  }

  Relief { row: relief, level: proof_only(level) }
}

// The gaps of a level are numbered from 1 << level on.
pub inline fn Tiles.midpoint(self, left: Row, right: Row, number: Size, relief: Relief) -> Row {
  spec level = relief.level
  proved require 0 <= level < level_count, number >= 1 << level, @has_relief(relief)
  proved require @has_point(left, level, number - (1 << level))
  proved require @has_point(right, level, number - (1 << level) + 1)
  claim @has_point(result, level + 1, 2 * (number - (1 << level)) + 1)

  noise = @noise(number)
  var row = blank_row
  for lane in 0..lane_count {
    // This is the terrain's displacement, with its shift by 18 made of two 16-bit multiplications.
    quarter_meters = i16((i32(noise[lane]) * i32(relief.row[lane])) >> 16)
    rise = rounded_product(quarter_meters, 1 << 13)
    prove rise == @lanes[lane].bump(level, number)
    proof @lanes[lane].refines(level, number - (1 << level))
    row[lane] = u16((u32(left[lane]) + u32(right[lane]) + 1) >> 1) -% u16.wrap(rise)
  }

  row
}

// Adds a point's rock and the sea. Without `has_rocks`, that's only right for the bare tiles.
pub inline fn Tiles.finished(self, bare: Row, number: Size, has_rocks: Bool) -> Row {
  proved require @has_point(bare, level_count, number - tile_size)
  claim @has_ground(result, number - tile_size, has_rocks)

  flooded(if has_rocks { @with_rock(bare, number) } else { bare })
}

inline fn Tiles.with_rock(self, bare: Row, number: Size) -> Row {
  proved require @has_point(bare, level_count, number - tile_size)
  claim every lane in 0..lane_count { result[lane] == bare[lane] - @lanes[lane].rock(number) }

  noise = @noise(number)
  var row = blank_row
  for lane in 0..lane_count {
    invariant every done in 0..lane { row[done] == bare[done] - @lanes[done].rock(number) }

    prove rounded_product(noise[lane], @rock_reliefs[lane]) == @lanes[lane].rock(number)
    row[lane] = bare[lane] -% u16.wrap(rounded_product(noise[lane], @rock_reliefs[lane]))
  }

  row
}

inline fn flooded(dry: Row) -> Row {
  claim every lane in 0..lane_count {
    height_at(result[lane]) == max(height_at(dry[lane]), terrain.sea_level)
  }

  var row = blank_row
  for lane in 0..lane_count { row[lane] = min(dry[lane], sea_depth) }
  row
}

// Multiplies by `fraction` / 32,768, which is one instruction.
inline fn rounded_product(number: i16, fraction: i16) -> i16 {
  i16.wrap((i32(number) * i32(fraction) + (1 << 14)) >> 15)
}

inline fn Tiles.noise(self, number: Size) -> SignedRow {
  claim every lane in 0..lane_count {
    result[lane] == terrain.noise(@lanes[lane].key, u32.wrap(number))
  }

  salted = @salted(number)

  // The noise is the top half of a product. The even lanes get theirs in a bottom half, so that the
  // two vectors fit together with no shift.
  even = mixed_top_halves(salted[0])
  var odd = [u32(0); half_count], noise = [i16(0); lane_count]
  for at in 0..half_count { odd[at] = salted[1][at] *% terrain.mixer }
  for at in 0..half_count {
    noise[2 * at] = i16.wrap(even[at])
    noise[2 * at + 1] = i16.wrap(odd[at] >> 16)
  }

  noise
}

spec fn mixed_top_half(number: u32) -> i16 { i16.wrap((number *% terrain.mixer) >> 16) }

// The hash, up to its last multiplication.
inline fn Tiles.salted(self, number: Size) -> WideRow {
  claim every lane in 0..lane_count {
    mixed_top_half(result[lane % 2][lane / 2]) == terrain.noise(@lanes[lane].key, u32.wrap(number))
  }

  spread_number = spread_table.numbers[number]
  var salted: WideRow = [[0; half_count]; 2]
  for half in 0..2 {
    for at in 0..half_count {
      salted[half][at] = with_salt(@spread_keys[half][at] +% spread_number, @salts[half][at])
    }
  }

  prove every half in 0..2 {
    every at in 0..half_count {
      salted[half][at] == with_salt(@spread_keys[half][at] +% spread_number, @salts[half][at])
    }
  }

  prove every lane in 0..lane_count {
    mixed_top_half(salted[lane % 2][lane / 2]) == terrain.noise(@lanes[lane].key, u32.wrap(number))
  } by {
    spreads_apart(@lanes[lane].key, u32.wrap(number))
  }

  salted
}

inline fn with_salt(spread: u32, salt: u32) -> u32 { spread ^ (spread >> 15) ^ salt }

// Multiplying the key and the number apart gives the terrain's hash.
proof fn spreads_apart(key: u64, number: u32) {
  spec spread = u32.wrap(key) *% terrain.spreader +% number *% terrain.spreader
  claim mixed_top_half(with_salt(spread, u32(key >> 32))) == terrain.noise(key, number)
}

// The bottom half of each result is the top half of `number *% mixer`, by long multiplication of
// 16-bit digits. That's two instructions: one for the carry, and one to add both cross products.
inline fn mixed_top_halves(numbers: [u32; half_count]) -> [i32; half_count] {
  claim every at in 0..half_count { i16.wrap(result[at]) == mixed_top_half(numbers[at]) }

  var digits = [i16(0); lane_count], crossed = [i16(0); lane_count]
  for at in 0..half_count {
    digits[2 * at] = i16.wrap(numbers[at])
    digits[2 * at + 1] = i16.wrap(numbers[at] >> 16)
  }

  for at in 0..lane_count {
    crossed[at] = if at % 2 == 0 { i16.wrap(terrain.mixer >> 16) } else { i16.wrap(terrain.mixer) }
  }

  var carries = [u16(0); lane_count], sums = [i32(0); half_count]
  for at in 0..lane_count {
    carries[at] = u16((u32(u16.wrap(digits[at])) * (terrain.mixer & 0xffff)) >> 16)
  }

  for at in 0..half_count {
    sums[at] = i32.wrap(u32(carries[2 * at]) | (u32(carries[2 * at + 1]) << 16))
  }

  for at in 0..half_count {
    sums[at] +%= (i32(digits[2 * at]) * i32(crossed[2 * at]))
      +% (i32(digits[2 * at + 1]) * i32(crossed[2 * at + 1]))
  }

  sums
}
