// The arithmetic of terrain.stet, on 32 tiles at once.
//
// Each tile has a lane of a vector, and a row has the same point of every tile. So a midpoint or a
// comparison is a few instructions on whole rows, and no lane ever needs another's points.
import ./signature { Height }
import ./terrain { Tile, tile_size }

pub const lane_count = 32
pub type Lane = Int where 0 <= it < lane_count

// A point is kept as its depth below a ceiling. The processor's average rounds up and is unsigned,
// and on depths that makes it the terrain's average, which rounds heights down.
pub type Depth = u16
const ceiling = 1 << 14
const sea_depth: Depth = u16(ceiling - terrain.sea_level)

pub type Row = [Depth; lane_count]
pub const blank_row: Row = [0; lane_count]

// The hash takes 32 bits, so a row of it is two vectors: the even lanes, and the odd ones.
const half_count = lane_count / 2
type WideRow = [[u32; half_count]; 2]
pub type SignedRow = [i16; lane_count]

// The hash begins by multiplying a point's number plus the tile's key. Here those are multiplied
// apart, ahead of time.
const spread_numbers: List<u32> =
  List.filled_by(2 * tile_size, number => u32(number) *% terrain.spreader)

pub type Tiles {
  spread_keys: WideRow = [[0; half_count]; 2],
  salts: WideRow = [[0; half_count]; 2],
  ruggedness: [u8; lane_count] = [0; lane_count],
  rock_reliefs: SignedRow = [0; lane_count],  // in meters, so an eighth of the terrain's
  pub readonly left: Row = blank_row,
  pub readonly right: Row = blank_row,
}

pub inline fn height_at(depth: Depth) -> Height { ceiling - Height(depth) }

inline fn depth_at(height: Height) -> Depth { u16(ceiling - height) }

pub fn Tiles.new() -> Tiles { Tiles {} }

pub inline fn Tiles.set(edit self, lane: Lane, tile: Tile) {
  @spread_keys[lane % 2][lane / 2] = u32.wrap(tile.key) *% terrain.spreader
  @salts[lane % 2][lane / 2] = u32(tile.key >> 32)
  @ruggedness[lane] = u8(tile.ruggedness)
  @rock_reliefs[lane] = i16(tile.rock_size / 8 * tile.ruggedness)
  @left[lane] = depth_at(tile.left)
  @right[lane] = depth_at(tile.right)
}

pub inline fn Tiles.relief(self, level: Size) -> SignedRow {
  var relief = [i16(0); lane_count]
  for lane in 0..lane_count {
    relief[lane] = i16(terrain.reliefs[level] * i32(@ruggedness[lane]))
  }

  relief
}

// As in terrain.stet, a point is displaced with a wrapping operator, and none does wrap. Here that
// is because no height is as far from 0 as the ceiling is.
pub inline fn Tiles.midpoint(self, left: Row, right: Row, number: Size, relief: SignedRow) -> Row {
  noise = @noise(number)
  var row = blank_row
  for lane in 0..lane_count {
    // This is the terrain's displacement, with its shift by 18 made of two 16-bit multiplications.
    quarter_meters = i16((i32(noise[lane]) * i32(relief[lane])) >> 16)
    rise = rounded_product(quarter_meters, 1 << 13)
    row[lane] = u16((u32(left[lane]) + u32(right[lane]) + 1) >> 1) -% u16.wrap(rise)
  }

  row
}

pub inline fn Tiles.with_rock(self, bare: Row, number: Size) -> Row {
  noise = @noise(number)
  var row = blank_row
  for lane in 0..lane_count {
    row[lane] = bare[lane] -% u16.wrap(rounded_product(noise[lane], @rock_reliefs[lane]))
  }

  row
}

pub inline fn flooded(dry: Row) -> Row {
  var row = blank_row
  for lane in 0..lane_count { row[lane] = min(dry[lane], sea_depth) }
  row
}

// Multiplies by `fraction` / 32,768, which is one instruction.
inline fn rounded_product(number: i16, fraction: i16) -> i16 {
  i16.wrap((i32(number) * i32(fraction) + (1 << 14)) >> 15)
}

inline fn Tiles.noise(self, number: Size) -> SignedRow {
  spread_number = spread_numbers[number]
  var salted: WideRow = [[0; half_count]; 2]
  for half in 0..2 {
    for at in 0..half_count {
      spread = @spread_keys[half][at] +% spread_number
      salted[half][at] = spread ^ (spread >> 15) ^ @salts[half][at]
    }
  }

  // The noise is the top half of a product. The even lanes get theirs in a bottom half, so that the
  // two vectors fit together with no shift.
  even = mixed_top_halves(salted[0])
  var odd = [u32(0); half_count], noise = [i16(0); lane_count]
  for at in 0..half_count { odd[at] = salted[1][at] *% terrain.mixer }
  for at in 0..half_count {
    noise[2 * at] = i16.wrap(even[at])
    noise[2 * at + 1] = i16.wrap(odd[at] >> 16)
  }

  noise
}

// The bottom half of each result is the top half of `number *% mixer`, by long multiplication of
// 16-bit digits. That's two instructions: one for the carry, and one to add both cross products.
inline fn mixed_top_halves(numbers: [u32; half_count]) -> [i32; half_count] {
  var digits = [i16(0); lane_count], crossed = [i16(0); lane_count]
  for at in 0..half_count {
    digits[2 * at] = i16.wrap(numbers[at])
    digits[2 * at + 1] = i16.wrap(numbers[at] >> 16)
  }

  for at in 0..lane_count {
    crossed[at] = if at % 2 == 0 { i16.wrap(terrain.mixer >> 16) } else { i16.wrap(terrain.mixer) }
  }

  var carries = [u16(0); lane_count], sums = [i32(0); half_count]
  for at in 0..lane_count {
    carries[at] = u16((u32(u16.wrap(digits[at])) * (terrain.mixer & 0xffff)) >> 16)
  }

  for at in 0..half_count {
    sums[at] = i32.wrap(u32(carries[2 * at]) | (u32(carries[2 * at + 1]) << 16))
  }

  for at in 0..half_count {
    sums[at] +%= (i32(digits[2 * at]) * i32(crossed[2 * at]))
      +% (i32(digits[2 * at + 1]) * i32(crossed[2 * at + 1]))
  }

  sums
}
