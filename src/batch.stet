// Draws 32 tiles of the ridge side by side, and compares their points as it goes.
//
// It's the ground that terrain.stet makes, a block of rows at a time, so that it stays in a core's
// fastest cache. Points are compared while they are still in registers, which is quicker than a
// loop of its own would be.
import masks
import ./rows { Depth, Lane, Row, Tiles, blank_row, lane_count }
import ./signature { Height }
import ./terrain { Tile, level_count, tile_size }

// A batch draws every point, or every other one. In that case, a point in a gap between two rows is
// drawn only if it's asked for.
pub type Stride = Int where 1 <= it <= 2
const gaps_per_tile = tile_size / 2

// Rows are drawn in groups. Each begins with a post, which is a point that is drawn beforehand.
pub const group_size = 8
const group_level_count = 3

// A block runs on by one more group, to finish the windows that start in it. The last block runs on
// into the following tile.
const groups_per_block = 16
pub const block_size = groups_per_block * group_size
const row_count = block_size + group_size

// How a point has to stand to the one that is `lag` rows before it.
pub data Comparison { lag: Int where 1 <= it <= group_size, order: Order }
pub type Order = lower | level | higher
pub const most_comparisons = 16

// One bit for each lane.
pub type Lanes = u32

// The tiles that are to be drawn together, and the tile that follows each on the ridge. Lanes from
// `size` on hold nothing of use.
pub type Lineup {
  tiles: Tiles = Tiles.new(),
  following: Tiles = Tiles.new(),
  pub readonly origins: [Size; lane_count] = [0; lane_count],
  pub readonly size: Size = 0,
  has_rocks: Bool = false,
} where size <= lane_count

pub type Batch {
  stride: Stride,
  comparisons: [Comparison],

  // The first point of each group before rocks are added, up to the end of the last block.
  posts: [Row; tile_size / group_size + 2],

  // The block's first group, by its number within the tiles.
  first_group: Int = 0,

  // The block's rows, and then the gap after each. `row_of` says where a point is.
  pub readonly rows: [Row; 2 * row_count],

  // The block's rows before rocks and the sea, which the points in the gaps are made from.
  bare_rows: [Row; row_count],

  // For each comparison and each row, the lanes in which it holds.
  pub readonly verdicts: [[Lanes; row_count]; most_comparisons],
} where comparisons.size <= most_comparisons

// `point` counts from the start of a block.
pub inline fn row_of(point: Size, stride: Stride) -> Size {
  if stride == 1 { point } else { point / 2 + point % 2 * row_count }
}

pub fn Lineup.new() -> Lineup { Lineup {} }

// `origin` is where the tile starts on the ridge.
pub inline fn Lineup.add(edit self, origin: Size, tile: Tile, following: Tile) {
  require @size < lane_count

  @tiles.set(@size, tile)
  @following.set(@size, following)
  @origins[@size] = origin
  @has_rocks |= tile.rock_size != 0
  @size += 1
}

pub fn Lineup.clear(edit self) {
  @size = 0
  @has_rocks = false
}

pub fn Batch.new(stride: Stride, comparisons: [Comparison]) -> Batch {
  Batch {
    stride,
    comparisons,
    posts: [blank_row; tile_size / group_size + 2],
    rows: [blank_row; 2 * row_count],
    bare_rows: [blank_row; row_count],
    verdicts: [[0; row_count]; most_comparisons],
  }
}

inline fn Batch.post_level_count(self) -> Size { level_count - group_level_count - (@stride - 1) }

inline fn Batch.groups_per_tile(self) -> Size { 1 << @post_level_count() }

// Draws each block of the lineup in turn, from left to right, or else only the last one. It passes
// on where the block starts within the tiles.
pub inline fn Batch.each_block(
  edit self,
  lineup: Lineup,
  only_last: Bool,
  visit: fn(edit Batch, Size),
) {
  from = if only_last { @groups_per_tile() - groups_per_block } else { 0 }
  @draw_posts(lineup, from)

  // Each block begins with the group that ended the one before, so the first group goes there.
  @first_group = from - groups_per_block
  @draw_groups(lineup, from, from + 1)
  for first in from..@groups_per_tile() by groups_per_block {
    @move_on()
    end = first + groups_per_block + 1
    @draw_groups(lineup, first + 1, min(end, @groups_per_tile()))
    if end > @groups_per_tile() { @draw_groups(lineup, @groups_per_tile(), end) }
    visit(edit self, first * group_size * @stride)
  }
}

// Draws the point in the gap after a row, and returns it.
pub inline fn Batch.draw_gap(edit self, lineup: Lineup, row: Size) -> Row {
  require @stride == 2, row < row_count - 1

  place = @first_group * group_size + row
  point = if place < gaps_per_tile {
    gap_point(lineup.tiles, @bare_rows[row], @bare_rows[row + 1], place, lineup.has_rocks)
  } else {
    gap_point(lineup.following, @bare_rows[row], @bare_rows[row + 1], place - gaps_per_tile, true)
  }

  @rows[row_count + row] = point
  point
}

inline fn gap_point(tiles: Tiles, left: Row, right: Row, gap: Size, has_rocks: Bool) -> Row {
  require gap < gaps_per_tile

  number = gaps_per_tile + gap
  var point = tiles.midpoint(left, right, number, tiles.relief(level_count - 1))
  if has_rocks { point = tiles.with_rock(point, 2 * number + 1) }
  rows.flooded(point)
}

// Copies out one lane's heights, from a point of the block on. Any in gaps have to be drawn first.
pub inline fn Batch.read_lane(self, lane: Lane, from: Size, edit heights: [Height]) {
  if @stride == 1 {
    for at, row in @rows[from..][..heights.size] { heights[at] = rows.height_at(row[lane]) }
  } else {
    for at, edit height in heights { height = rows.height_at(@rows[row_of(from + at, 2)][lane]) }
  }
}

// Draws the posts of the groups from `from` on, and those that they are made from.
simd fn Batch.draw_posts(edit self, lineup: Lineup, from: Size) {
  tiles = lineup.tiles
  group_count = @groups_per_tile()
  @posts[0] = tiles.left
  @posts[group_count] = tiles.right
  for level in 0..@post_level_count() {
    relief = tiles.relief(level)
    finer_levels = @post_level_count() - level
    width = 1 << finer_levels
    for gap in (from >> finer_levels)..1 << level {
      left = gap * width
      @posts[left + width / 2] =
        tiles.midpoint(@posts[left], @posts[left + width], (1 << level) + gap, relief)
    }
  }

  // The following tile's second post is reached by halving its first gap again and again.
  following = lineup.following
  var post = following.right
  for level in 0..@post_level_count() {
    post = following.midpoint(following.left, post, 1 << level, following.relief(level))
  }

  @posts[group_count + 1] = post
}

simd fn Batch.move_on(edit self) {
  @first_group += groups_per_block
  for at in 0..group_size { @rows[at] = @rows[block_size + at] }
  for at in 0..group_size { @bare_rows[at] = @bare_rows[block_size + at] }
  for index in 0..@comparisons.size {
    for at in 0..group_size { @verdicts[index][at] = @verdicts[index][block_size + at] }
  }
}

// The groups from..to are all in the lineup's own tiles, or all in the following ones.
simd fn Batch.draw_groups(edit self, lineup: Lineup, from: Size, to: Size) {
  require @first_group < from <= to <= @first_group + groups_per_block + 1

  stride = @stride
  group_count = @groups_per_tile()
  is_own = from < group_count
  tiles = if is_own { lineup.tiles } else { lineup.following }
  has_rocks = lineup.has_rocks or not is_own
  first_number = if is_own { group_count } else { 0 }
  half_relief = tiles.relief(@post_level_count())
  quarter_relief = tiles.relief(@post_level_count() + 1)
  eighth_relief = tiles.relief(@post_level_count() + 2)
  for group in from..to {
    // A midpoint numbered n has those numbered 2n and 2n + 1 on either side, a level down.
    number = first_number + group
    var points = [blank_row; group_size + 1]
    points[0] = @posts[group]
    points[8] = @posts[group + 1]
    points[4] = tiles.midpoint(points[0], points[8], number, half_relief)
    for gap in 0..2 {
      points[4 * gap + 2] =
        tiles.midpoint(points[4 * gap], points[4 * gap + 4], 2 * number + gap, quarter_relief)
    }

    for gap in 0..4 {
      points[2 * gap + 1] =
        tiles.midpoint(points[2 * gap], points[2 * gap + 2], 4 * number + gap, eighth_relief)
    }

    row = (group - @first_group) * group_size
    if stride == 2 {
      for at in 0..group_size { @bare_rows[row + at] = points[at] }
    }

    if has_rocks {
      for at in 0..group_size {
        points[at] = tiles.with_rock(points[at], (group_size * number + at) * stride)
      }
    }

    for at in 0..group_size {
      points[at] = rows.flooded(points[at])
      @rows[row + at] = points[at]
    }

    for which, comparison in @comparisons {
      earlier = @rows[row - comparison.lag..][..group_size]
      edit verdicts = @verdicts[which][row..][..group_size]
      match comparison.order {
        :lower => compare(points, earlier, edit verdicts, (depth, other) => depth > other)
        :level => compare(points, earlier, edit verdicts, (depth, other) => depth == other)
        :higher => compare(points, earlier, edit verdicts, (depth, other) => depth < other)
      }
    }
  }
}

inline fn compare(
  points: [Row; group_size + 1],
  earlier: [Row],
  edit verdicts: [Lanes],
  holds: fn(Depth, Depth) -> Bool,
) {
  for at in 0..group_size {
    verdicts[at] = masks.bitmask_x32(lane => holds(points[at][lane], earlier[at][lane]))
  }
}
