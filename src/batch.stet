// Generates 32 tiles of the ridge side by side, one in each lane of a vector.
//
// It's the ground that terrain.stet makes, laid out for speed. A row has the same point of every
// tile, so a midpoint or a comparison is a few instructions on whole rows, and no lane ever needs
// another's points. The rows are drawn a block at a time, to stay in a core's fastest cache.
import ./signature { Height }
import ./terrain { Tile, level_count, tile_size }

pub const lane_count = 32
pub type Lane = Int where 0 <= it < lane_count

// Points are drawn in groups. Each begins with a post, which is a point that is drawn beforehand.
pub const group_size = 8
const post_level_count = level_count - 3
const groups_per_tile = tile_size / group_size

pub const groups_per_block = 32
pub const block_size = groups_per_block * group_size
pub const blocks_per_tile = tile_size / block_size

// A block runs on by this many points, to finish the windows that start in it. The last block runs
// on into the next tile.
pub const overhang = 16
const overhang_groups = overhang / group_size

// A point is kept as its depth below a ceiling. The processor's average rounds up and is unsigned,
// and on depths that makes it the terrain's average, which rounds heights down.
pub type Depth = u16
const ceiling = 1 << 14
const sea_depth: Depth = u16(ceiling - terrain.sea_level)

pub type Row = [Depth; lane_count]
const blank_row: Row = [0; lane_count]

// The hash takes 32 bits, so a row of it is two vectors: the even lanes, and the odd ones.
type WideRow = [[u32; lane_count / 2]; 2]
type SignedRow = [i16; lane_count]

// The hash begins by multiplying a point's number plus the tile's key. Here those are multiplied
// apart, ahead of time.
const spread_numbers: List<u32> =
  List.filled_by(2 * tile_size, number => u32(number) *% terrain.spreader)

type Tiles {
  spread_keys: WideRow = [[0; lane_count / 2]; 2],
  salts: WideRow = [[0; lane_count / 2]; 2],
  ruggedness: [u8; lane_count] = [0; lane_count],
  rock_reliefs: SignedRow = [0; lane_count],  // in meters, so an eighth of the terrain's
  left: Row = blank_row,
  right: Row = blank_row,
}

// The tiles that are to be drawn together, and the tile that follows each on the ridge. Lanes from
// `size` on hold nothing of use.
pub type Lineup {
  tiles: Tiles = Tiles {},
  following: Tiles = Tiles {},
  pub readonly origins: [Size; lane_count] = [0; lane_count],
  pub readonly size: Size = 0,
  has_rocks: Bool = false,
} where size <= lane_count

pub type Batch {
  // The first point of each group before rocks are added, as far as the end of the overhang.
  posts: [Row; groups_per_tile + overhang_groups + 1],

  // The block that was drawn last, and its overhang.
  pub readonly rows: [Row; block_size + overhang],
}

pub inline fn height_at(depth: Depth) -> Height { ceiling - Height(depth) }

inline fn depth_at(height: Height) -> Depth { u16(ceiling - height) }

pub fn Lineup.new() -> Lineup { Lineup {} }

// `origin` is where the tile starts on the ridge.
pub inline fn Lineup.add(edit self, origin: Size, tile: Tile, following: Tile) {
  require @size < lane_count

  @tiles.set(@size, tile)
  @following.set(@size, following)
  @origins[@size] = origin
  @has_rocks |= tile.rock_size != 0
  @size += 1
}

pub fn Lineup.clear(edit self) {
  @size = 0
  @has_rocks = false
}

inline fn Tiles.set(edit self, lane: Lane, tile: Tile) {
  @spread_keys[lane % 2][lane / 2] = u32.wrap(tile.key) *% terrain.spreader
  @salts[lane % 2][lane / 2] = u32(tile.key >> 32)
  @ruggedness[lane] = u8(tile.ruggedness)
  @rock_reliefs[lane] = i16(tile.rock_size / 8 * tile.ruggedness)
  @left[lane] = depth_at(tile.left)
  @right[lane] = depth_at(tile.right)
}

pub fn Batch.new() -> Batch {
  Batch {
    posts: [blank_row; groups_per_tile + overhang_groups + 1],
    rows: [blank_row; block_size + overhang],
  }
}

// Draws each block of the lineup in turn, from left to right, and passes on where it starts within
// the tiles.
pub inline fn Batch.each_block(edit self, lineup: Lineup, visit: fn(edit Batch, Size)) {
  @draw_posts(lineup)
  for block in 0..blocks_per_tile {
    @draw_block(lineup, block)
    visit(edit self, block * block_size)
  }
}

simd fn Batch.draw_posts(edit self, lineup: Lineup) {
  tiles = lineup.tiles
  @posts[0] = tiles.left
  @posts[groups_per_tile] = tiles.right
  for level in 0..post_level_count {
    relief = tiles.relief(level)
    width = groups_per_tile >> level
    for gap in 0..1 << level {
      left = gap * width
      @posts[left + width / 2] =
        tiles.midpoint(@posts[left], @posts[left + width], (1 << level) + gap, relief)
    }
  }

  // The following tile's first posts are reached by halving its first gap again and again.
  following = lineup.following
  var post = following.right
  for level in 0..post_level_count {
    post = following.midpoint(following.left, post, 1 << level, following.relief(level))
    group = groups_per_tile >> (level + 1)
    if group <= overhang_groups { @posts[groups_per_tile + group] = post }
  }
}

fn Batch.draw_block(edit self, lineup: Lineup, block: Size) {
  require block < blocks_per_tile

  // One block's overhang is the start of the next.
  if block > 0 { @rows.copy_items(block_size, 0, overhang) }

  first = block * groups_per_block
  from = if block > 0 { overhang_groups } else { 0 }
  to = min(groups_per_block + overhang_groups, groups_per_tile - first)
  lineup.tiles.draw_groups(
    first + from,
    lineup.has_rocks,
    @posts[first + from..=first + to],
    edit @rows[from * group_size..to * group_size],
  )

  if block == blocks_per_tile - 1 {
    lineup.following.draw_groups(0, true, @posts[groups_per_tile..], edit @rows[block_size..])
  }
}

// Draws the group between each pair of posts. The first is group number `first` of its tile.
simd fn Tiles.draw_groups(self, first: Size, has_rocks: Bool, posts: [Row], edit rows: [Row]) {
  require posts.size > 0, first + posts.size - 1 <= groups_per_tile
  require rows.size == (posts.size - 1) * group_size

  half_relief = @relief(post_level_count)
  quarter_relief = @relief(post_level_count + 1)
  odd_relief = @relief(post_level_count + 2)
  for index in 0..posts.size - 1 {
    // A midpoint numbered n has those numbered 2n and 2n + 1 on either side, a level down.
    number = groups_per_tile + first + index
    var points = [blank_row; group_size + 1]
    points[0] = posts[index]
    points[8] = posts[index + 1]
    points[4] = @midpoint(points[0], points[8], number, half_relief)
    for gap in 0..2 {
      points[4 * gap + 2] =
        @midpoint(points[4 * gap], points[4 * gap + 4], 2 * number + gap, quarter_relief)
    }

    for gap in 0..4 {
      points[2 * gap + 1] =
        @midpoint(points[2 * gap], points[2 * gap + 2], 4 * number + gap, odd_relief)
    }

    if has_rocks {
      for at in 0..group_size {
        points[at] = @with_rock(points[at], group_size * number + at)
      }
    }

    for at in 0..group_size { rows[index * group_size + at] = flooded(points[at]) }
  }
}

inline fn Tiles.relief(self, level: Size) -> SignedRow {
  var relief = [i16(0); lane_count]
  for lane in 0..lane_count {
    relief[lane] = i16(terrain.reliefs[level] * i32(@ruggedness[lane]))
  }

  relief
}

// As in terrain.stet, a point is displaced with a wrapping operator, and none does wrap. Here that
// is because no height is as far from 0 as the ceiling is.
inline fn Tiles.midpoint(self, left: Row, right: Row, number: Size, relief: SignedRow) -> Row {
  noise = @noise(number)
  var row = blank_row
  for lane in 0..lane_count {
    // This is the terrain's displacement, with its shift by 18 made of two 16-bit multiplications.
    quarter_meters = i16((i32(noise[lane]) * i32(relief[lane])) >> 16)
    rise = rounded_product(quarter_meters, 1 << 13)
    row[lane] = u16((u32(left[lane]) + u32(right[lane]) + 1) >> 1) -% u16.wrap(rise)
  }

  row
}

inline fn Tiles.with_rock(self, bare: Row, number: Size) -> Row {
  noise = @noise(number)
  var row = blank_row
  for lane in 0..lane_count {
    row[lane] = bare[lane] -% u16.wrap(rounded_product(noise[lane], @rock_reliefs[lane]))
  }

  row
}

inline fn flooded(dry: Row) -> Row {
  var row = blank_row
  for lane in 0..lane_count { row[lane] = min(dry[lane], sea_depth) }
  row
}

// Multiplies by `fraction` / 32,768, which is one instruction.
inline fn rounded_product(number: i16, fraction: i16) -> i16 {
  i16.wrap((i32(number) * i32(fraction) + (1 << 14)) >> 15)
}

inline fn Tiles.noise(self, number: Size) -> SignedRow {
  spread_number = spread_numbers[number]
  var mixed: WideRow = [[0; lane_count / 2]; 2]
  for half in 0..2 {
    for at in 0..lane_count / 2 {
      spread = @spread_keys[half][at] +% spread_number
      mixed[half][at] = (spread ^ (spread >> 15) ^ @salts[half][at]) *% terrain.mixer
    }
  }

  var noise = [i16(0); lane_count]
  for at in 0..lane_count / 2 {
    noise[2 * at] = i16.wrap(mixed[0][at] >> 16)
    noise[2 * at + 1] = i16.wrap(mixed[1][at] >> 16)
  }

  noise
}
