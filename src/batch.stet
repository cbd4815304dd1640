// Draws 32 tiles of the ridge side by side, and compares their points as it goes.
//
// It's the ground that terrain.stet makes, a block of rows at a time, so that it stays in a core's
// fastest cache. Points are compared while they are still in registers, which is quicker than a
// loop of its own would be.
import masks
import ./rows { Depth, Lane, Relief, Row, Tiles, blank_row, lane_count }
import ./signature { Height }
import ./terrain { Tile, level_count, tile_size }

part proofs/batch

// A batch draws every point, or every other one. In that case, a point in a gap between two rows is
// drawn only if it's asked for.
pub type Stride = Int where 1 <= it <= 2
const gaps_per_tile = tile_size / 2

// Rows are drawn in groups. Each begins with a post, which is a point that is drawn beforehand.
pub const group_size = 8
const group_level_count = 3

// A block runs on by one more group, to finish the windows that start in it. The last block runs on
// into the following tile.
const groups_per_block = 16
pub const block_size = groups_per_block * group_size
pub const row_count = block_size + group_size

type GroupNumber = Int where -groups_per_block <= it < tile_size / group_size
type Group = [Row; group_size]
type Posts = [Row; tile_size / group_size + 2]

// How a point has to stand to the one that is `lag` rows before it.
pub data Comparison { lag: Int where 1 <= it <= group_size, order: Order }
pub type Order = lower | level | higher
pub const most_comparisons = 16

// One bit for each lane.
pub type Lanes = u32
pub type Verdicts = [Lanes; row_count]

// The tiles that are to be drawn together, and the tile that follows each on the ridge. Lanes from
// `size` on hold nothing of use.
pub type Lineup {
  tiles: Tiles = Tiles.new(),
  following: Tiles = Tiles.new(),
  pub readonly origins: [Size; lane_count] = [0; lane_count],
  pub readonly size: Size = 0,
  has_rocks: Bool = false,
  pub readonly seed: ProofOnly<u64>,
} where size <= lane_count
  claim every lane in 0..@size {
    are_tiles_at(@seed, @origins[lane], @tiles.lanes[lane], @following.lanes[lane])
      and (@has_rocks or @tiles.lanes[lane].rock_size == 0)
  }
  claim every lane in 0..lane_count { @tiles.lanes[lane].right == @following.lanes[lane].left }
  claim every lane in 0..@size {
    every earlier in 0..lane { @origins[earlier] < @origins[lane] }
  }

// One of the lineup's tiles has this point of the ridge.
pub spec fn Lineup.covers(self, position: Int) -> Bool {
  opaque
  @origins[..@size].has(position - position % tile_size)
}

pub spec fn Lineup.is_before(self, position: Int) -> Bool {
  every lane in 0..@size { @origins[lane] < position }
}

pub spec fn are_tiles_at(seed: u64, origin: Int, tile: Tile, following: Tile) -> Bool {
  origin % tile_size == 0
    and tile == terrain.tile_at(seed, origin / tile_size)
    and following == terrain.tile_at(seed, origin / tile_size + 1)
}

// The real height of the ridge, this many points after the start of a lane's tile.
pub spec fn Lineup.ground(self, lane: Lane, point: Int) -> Int {
  terrain.ground(@seed, @origins[lane] + point)
}

pub spec fn Lineup.has_ground(self, row: Row, point: Int) -> Bool {
  opaque
  every lane in 0..@size { rows.height_at(row[lane]) == @ground(lane, point) }
}

pub spec fn Order.holds(self, height: Int, other: Int) -> Bool {
  match self {
    :lower => height < other
    :level => height == other
    :higher => height > other
  }
}

// These are the lanes in which the real ground at two points is in this order.
pub spec fn Lineup.has_verdict(self, lanes: Lanes, order: Order, point: Int, other: Int) -> Bool {
  opaque
  every lane in 0..@size {
    has_bit(lanes, lane) == order.holds(@ground(lane, point), @ground(lane, other))
  }
}

pub type Batch {
  pub readonly stride: Stride,
  pub readonly comparisons: [Comparison],

  // The first point of each group before rocks are added, up to the end of the last block.
  posts: Posts,

  // The block's first group, by its number within the tiles.
  pub readonly first_group: GroupNumber = 0,

  // The block's rows, and then the gap after each. `row_of` says where a point is.
  pub readonly rows: [Row; 2 * row_count],

  // The block's rows before rocks and the sea, which the points in the gaps are made from.
  bare_rows: [Row; row_count],

  // For each comparison and each row, the lanes in which it holds.
  pub readonly verdicts: [Verdicts; most_comparisons],
} where comparisons.size <= most_comparisons

// All of the block's rows are the real ground, and all of its verdicts are true.
pub spec fn Batch.has_block(self, lineup: Lineup) -> Bool {
  opaque
  0 <= @offset() < tile_size and @can_go_on(lineup) and @is_drawn(lineup, 0, row_count)
}

pub proof fn Batch.row_is_ground(self, lineup: Lineup, point: Int) {
  require @has_block(lineup), 0 <= point < @points_in(row_count), @stride == 1 or point % 2 == 0
  claim @has_point(lineup, point)
}

pub proof fn Batch.verdict_is_true(self, lineup: Lineup, which: Size, row: Int, lane: Lane) {
  require @has_block(lineup), which < @comparisons.size, lane < lineup.size
  require @comparisons[which].lag <= row < row_count
  claim has_bit(@verdicts[which][row], lane) == @comparisons[which].order.holds(
    lineup.ground(lane, @offset() + @points_in(row)),
    lineup.ground(lane, @offset() + @points_in(row - @comparisons[which].lag)),
  )

  spec made = @comparisons[which]
  spec grid = @grid(lineup)
  prove grid.has_verdicts(made, @verdicts[which], 0, row_count)
}

// This point of the block is the real ground. One in a gap isn't until it has been drawn.
pub spec fn Batch.has_point(self, lineup: Lineup, point: Int) -> Bool {
  0 <= point < @points_in(row_count)
    and lineup.has_ground(@rows[row_of(point, @stride)], @offset() + point)
}

pub spec fn Batch.points_in(self, rows_on: Int) -> Int {
  if @stride == 1 { rows_on } else { 2 * rows_on }
}

// It's the same block, and may have more of its gaps drawn.
pub spec fn Batch.extends(self, earlier: Batch, lineup: Lineup) -> Bool {
  @has_block(lineup)
    and @stride == earlier.stride
    and @comparisons == earlier.comparisons
    and @first_group == earlier.first_group
    and every point in 0..2 * row_count {
      if earlier.has_point(lineup, point) { @has_point(lineup, point) }
    }
}

// `point` counts from the start of a block.
pub inline fn row_of(point: Size, stride: Stride) -> Size {
  if stride == 1 { point } else { point / 2 + point % 2 * row_count }
}

pub fn Lineup.new(seed: u64) -> Lineup { Lineup { seed: proof_only(seed) } }

// `origin` is where the tile starts on the ridge.
pub inline fn Lineup.add(edit self, origin: Size, tile: Tile, following: Tile) {
  require @size < lane_count
  proved require are_tiles_at(@seed, origin, tile, following), tile.right == following.left
  proved require @is_before(origin)
  claim @seed == old @seed, @size == old @size + 1, @is_before(origin + 1)
  claim every position: Size {
    Int(@covers(position))
      == Int((old self).covers(position)) + Int(origin <= position < origin + tile_size)
  }

  @tiles.set(@size, tile)
  @following.set(@size, following)
  @origins[@size] = origin
  @has_rocks |= tile.rock_size != 0
  @size += 1
}

pub fn Lineup.clear(edit self) {
  @size = 0
  @has_rocks = false
}

pub fn Batch.new(stride: Stride, comparisons: [Comparison]) -> Batch {
  Batch {
    stride,
    comparisons,
    posts: [blank_row; tile_size / group_size + 2],
    rows: [blank_row; 2 * row_count],
    bare_rows: [blank_row; row_count],
    verdicts: [[0; row_count]; most_comparisons],
  }
}

inline fn Batch.post_level_count(self) -> Size { level_count - group_level_count - (@stride - 1) }

inline fn Batch.groups_per_tile(self) -> Size { 1 << @post_level_count() }

// Where the block starts within the tiles.
pub inline fn Batch.offset(self) -> Int { @first_group * group_size * @stride }

pub inline fn Batch.next_offset(self) -> Int { @offset() + block_size * @stride }

// Gets ready to draw the lineup's blocks from left to right, or else only the last one.
pub inline fn Batch.begin(edit self, lineup: Lineup, only_last: Bool) {
  claim @can_go_on(lineup)
  claim @next_offset() == if only_last { tile_size - @points_in(block_size) } else { 0 }

  from = if only_last { @groups_per_tile() - groups_per_block } else { 0 }
  @draw_posts(lineup, from)

  // Each block begins with the group that ended the one before, so the first group goes there.
  @first_group = from - groups_per_block
  @draw_groups(lineup, from, from + 1, proof_only(block_size))
}

pub inline fn Batch.draw_next_block(edit self, lineup: Lineup) {
  proved require @can_go_on(lineup), @next_offset() < tile_size
  claim @has_block(lineup), @offset() == (old self).next_offset()

  @move_on(proof_only(lineup))
  end = @first_group + groups_per_block + 1
  @draw_groups(lineup, @first_group + 1, min(end, @groups_per_tile()), proof_only(0))
  if end > @groups_per_tile() { @draw_groups(lineup, @groups_per_tile(), end, proof_only(0)) }
}

// Draws the point in the gap after a row, and returns it.
pub inline fn Batch.draw_gap(edit self, lineup: Lineup, row: Size) -> Row {
  require @stride == 2, row < row_count - 1
  proved require @has_block(lineup)
  claim @extends(old self, lineup), @has_point(lineup, 2 * row + 1)
  claim lineup.has_ground(result, @offset() + 2 * row + 1)

  place = @first_group * group_size + row
  point = if place < gaps_per_tile {
    gap_point(lineup.tiles, @bare_rows[row], @bare_rows[row + 1], place, lineup.has_rocks)
  } else {
    gap_point(lineup.following, @bare_rows[row], @bare_rows[row + 1], place - gaps_per_tile, true)
  }

  proof lineup.tiles_are_ground(point, 2 * place + 1)
  @rows[row_count + row] = point
  point
}

inline fn gap_point(tiles: Tiles, left: Row, right: Row, gap: Size, has_rocks: Bool) -> Row {
  require gap < gaps_per_tile
  proved require tiles.has_point(left, level_count - 1, gap)
  proved require tiles.has_point(right, level_count - 1, gap + 1)
  claim tiles.has_ground(result, 2 * gap + 1, has_rocks)

  number = gaps_per_tile + gap
  bare = tiles.midpoint(left, right, number, tiles.relief(level_count - 1))
  tiles.finished(bare, 2 * number + 1, has_rocks)
}

// Copies out one lane's heights, from a point of the block on.
pub inline fn Batch.read_lane(
  self,
  lineup: Lineup,
  lane: Lane,
  from: Size,
  edit heights: [Height],
) {
  require lane < lineup.size
  proved require every point in from..from + heights.size { @has_point(lineup, point) }
  claim terrain.is_ground(lineup.seed, lineup.origins[lane] + @offset() + from, heights)

  if @stride == 1 {
    for at, row in @rows[from..][..heights.size] { heights[at] = rows.height_at(row[lane]) }
  } else {
    for at, edit height in heights { height = rows.height_at(@rows[row_of(from + at, 2)][lane]) }
  }

  prove every at in 0..heights.size {
    heights[at] == lineup.ground(lane, @offset() + from + at)
  } by {
    prove @has_point(lineup, from + at)
  }
}

// Draws the posts of the groups from `from` on, and those that they are made from.
simd fn Batch.draw_posts(edit self, lineup: Lineup, from: Size) {
  proved require from < @groups_per_tile()
  claim @has_posts(lineup, from)

  tiles = lineup.tiles
  group_count = @groups_per_tile()
  levels = @post_level_count()
  @posts[0] = tiles.left
  @posts[group_count] = tiles.right
  for level in 0..levels {
    // The posts have this level's points, from the last one at or before `from` on.
    invariant has_level(tiles, @posts, level, 1 << (levels - level), from >> (levels - level))

    finer_levels = levels - level
    add_posts(tiles, level, 1 << finer_levels, from >> finer_levels, edit @posts)
  }

  prove every group in from..group_count + 1 { tiles.has_point(@posts[group], levels, group) }
  proof lineup.tiles_meet(@posts[group_count], levels)
  @posts[group_count + 1] = second_point(lineup.following, levels)
}

// Adds a post in the middle of each of a level's gaps, from `first_gap` on.
inline fn add_posts(tiles: Tiles, level: Size, width: Size, first_gap: Size, edit posts: Posts) {
  proved require level < level_count, width > 0, width % 2 == 0, first_gap <= 1 << level
  proved require has_level(tiles, posts, level, width, first_gap)
  claim has_level(tiles, posts, level + 1, width / 2, 2 * first_gap)

  relief = tiles.relief(level)
  for gap in first_gap..1 << level {
    invariant has_level(tiles, posts, level, width, first_gap)
    invariant every done in first_gap..gap {
      is_post(tiles, posts, level + 1, width / 2, 2 * done + 1)
    }

    left = gap * width
    post = tiles.midpoint(posts[left], posts[left + width], (1 << level) + gap, relief)
    posts[left + width / 2] = post
  }

  prove every index in 2 * first_gap..(2 << level) + 1 {
    is_post(tiles, posts, level + 1, width / 2, index)
  } by {
    if index % 2 == 0 { post_stays(tiles, posts, level, width / 2, index / 2) }
  }
}

// A level's second point is reached by halving the tile's first gap again and again.
inline fn second_point(tiles: Tiles, levels: Size) -> Row {
  proved require levels <= level_count
  claim tiles.has_point(result, levels, 1)

  var point = tiles.right
  for level in 0..levels {
    point = tiles.midpoint(tiles.left, point, 1 << level, tiles.relief(level))
  }

  point
}

simd fn Batch.move_on(edit self, lineup: ProofOnly<Lineup>) {
  proved require @is_drawn(lineup, block_size, row_count)
  claim @is_drawn(lineup, 0, group_size), @first_group == old @first_group + groups_per_block

  @first_group += groups_per_block
  for at in 0..group_size { @rows[at] = @rows[block_size + at] }
  for at in 0..group_size { @bare_rows[at] = @bare_rows[block_size + at] }
  for index in 0..@comparisons.size {
    invariant every which in 0..index {
      every at in 0..group_size {
        @verdicts[which][at] == (old @verdicts)[which][block_size + at]
      }
    }

    invariant every which in index..most_comparisons { @verdicts[which] == (old @verdicts)[which] }

    for at in 0..group_size { @verdicts[index][at] = @verdicts[index][block_size + at] }
  }
}

// The groups from..to are all in the lineup's own tiles, or are the first of the following ones.
// The rows before them are already drawn, from the row `since` on.
simd fn Batch.draw_groups(edit self, lineup: Lineup, from: Size, to: Size, since: ProofOnly<Size>) {
  require @first_group < from <= to <= @first_group + groups_per_block + 1
  proved require to <= @groups_per_tile() or (from == @groups_per_tile() and to == from + 1)
  proved require @has_posts(lineup, from), since <= (from - @first_group) * group_size
  proved require @is_drawn(lineup, since, (from - @first_group) * group_size)
  claim @is_drawn(lineup, since, (to - @first_group) * group_size)

  stride = @stride
  group_count = @groups_per_tile()
  is_own = from < group_count
  tiles = if is_own { lineup.tiles } else { lineup.following }
  has_rocks = lineup.has_rocks or not is_own
  first_number = if is_own { group_count } else { 0 }
  level = @post_level_count()
  reliefs = [tiles.relief(level), tiles.relief(level + 1), tiles.relief(level + 2)]
  spec grid = @grid(lineup)
  for group in from..to {
    invariant grid.has_rows(@rows, since, (group - @first_group) * group_size)
    invariant grid.has_all_verdicts(
      @comparisons,
      @verdicts,
      since,
      (group - @first_group) * group_size,
    )

    number = first_number + group
    prove lineup.has_bare(@posts[group], level, group)
    prove lineup.has_bare(@posts[group + 1], level, group + 1)
    bare = bare_group(tiles, @posts[group], @posts[group + 1], number, reliefs)
    row = (group - @first_group) * group_size
    spec before = self
    if stride == 2 { put_group(bare, row, edit @bare_rows) }
    proof grid.adds_bare_rows(before.bare_rows, @bare_rows, bare, since, row)

    points = finished_group(tiles, bare, number, stride, has_rocks)
    put_group(points, row, edit @rows)
    proof grid.adds_rows(before.rows, @rows, points, since, row)
    compare_group(@comparisons, points, @rows, row, edit @verdicts, proof_only(grid), since)
  }
}

// Fills in the three levels between two posts. A midpoint numbered n has those numbered 2n and
// 2n + 1 on either side, a level down.
inline fn bare_group(
  tiles: Tiles,
  left: Row,
  right: Row,
  number: Size,
  reliefs: [Relief; group_level_count],
) -> Group {
  spec level = reliefs[0].level
  spec gap = number - (1 << level)
  proved require 0 <= level <= level_count - group_level_count, gap >= 0
  proved require every at, relief in reliefs {
    relief.level == level + at and tiles.has_relief(relief)
  }

  proved require tiles.has_point(left, level, gap), tiles.has_point(right, level, gap + 1)
  claim every at in 0..group_size {
    tiles.has_point(result[at], level + 3, group_size * gap + at)
  }

  half = tiles.midpoint(left, right, number, reliefs[0])
  proof point_stays(tiles, left, level, gap)
  proof point_stays(tiles, right, level, gap + 1)
  quarters = [
    left,
    tiles.midpoint(left, half, 2 * number, reliefs[1]),
    half,
    tiles.midpoint(half, right, 2 * number + 1, reliefs[1]),
    right,
  ]

  proof point_stays(tiles, left, level + 1, 2 * gap)
  proof point_stays(tiles, half, level + 1, 2 * gap + 1)
  proof point_stays(tiles, right, level + 1, 2 * gap + 2)
  prove every at in 0..5 { tiles.has_point(quarters[at], level + 2, 4 * gap + at) }
  var points = [blank_row; group_size]
  for at in 0..4 {
    invariant every done in 0..2 * at {
      tiles.has_point(points[done], level + 3, group_size * gap + done)
    }

    proof point_stays(tiles, quarters[at], level + 2, 4 * gap + at)
    points[2 * at] = quarters[at]
    points[2 * at + 1] = tiles.midpoint(quarters[at], quarters[at + 1], 4 * number + at, reliefs[2])
  }

  points
}

inline fn finished_group(
  tiles: Tiles,
  bare: Group,
  number: Size,
  stride: Stride,
  has_rocks: Bool,
) -> Group {
  spec first = group_size * number - if stride == 1 { tile_size } else { gaps_per_tile }
  proved require first >= 0
  proved require every at in 0..group_size {
    tiles.has_point(bare[at], level_count + 1 - stride, first + at)
  }

  claim every at in 0..group_size {
    tiles.has_ground(result[at], (first + at) * stride, has_rocks)
  }

  var points = bare
  if has_rocks {
    for at in 0..group_size {
      points[at] = tiles.finished(bare[at], (group_size * number + at) * stride, true)
    }
  } else {
    for at in 0..group_size {
      points[at] = tiles.finished(bare[at], (group_size * number + at) * stride, false)
    }
  }

  points
}

inline fn put_group(group: Group, row: Size, edit block: [Row]) {
  claim is_put(old block, block, group, row)

  for at in 0..group_size { block[row + at] = group[at] }
}

// Makes every comparison for the group that starts at `row`.
inline fn compare_group(
  comparisons: [Comparison],
  points: Group,
  block: [Row],
  row: Size,
  edit verdicts: [Verdicts; most_comparisons],
  grid: ProofOnly<Grid>,
  since: ProofOnly<Size>,
) {
  proved require since <= row, grid.has_rows(block, since, row + group_size)
  proved require every at in 0..group_size { block[row + at] == points[at] }
  proved require grid.has_all_verdicts(comparisons, verdicts, since, row)
  claim grid.has_all_verdicts(comparisons, verdicts, since, row + group_size)

  for which, comparison in comparisons {
    invariant every other in 0..comparisons.size {
      to = if other < which { row + group_size } else { row }
      grid.has_verdicts(comparisons[other], verdicts[other], since, to)
    }

    spec before = verdicts[which]
    earlier = block[row - comparison.lag..][..group_size]
    match comparison.order {
      :lower => compare(:lower, points, earlier, row, edit verdicts[which])
      :level => compare(:level, points, earlier, row, edit verdicts[which])
      :higher => compare(:higher, points, earlier, row, edit verdicts[which])
    }

    proof grid.adds_verdicts(comparison, before, verdicts[which], block, since, row)
  }
}

// Each call has a constant order, so that the loop has no branch.
inline fn compare(order: Order, points: Group, earlier: [Row], row: Size, edit verdicts: Verdicts) {
  claim row + group_size <= row_count
  claim every at in 0..row { verdicts[at] == (old verdicts)[at] }
  claim every at in 0..group_size {
    is_verdict(verdicts[row + at], order, points[at], earlier[at])
  }

  edit group = verdicts[row..][..group_size]
  for at in 0..group_size { group[at] = verdict(order, points[at], earlier[at]) }
}

// These are depths, so a point that is higher has a smaller one.
inline fn verdict(order: Order, row: Row, other: Row) -> Lanes {
  claim is_verdict(result, order, row, other)

  match order {
    :lower => masks.bitmask_x32(lane => row[lane] > other[lane])
    :level => masks.bitmask_x32(lane => row[lane] == other[lane])
    :higher => masks.bitmask_x32(lane => row[lane] < other[lane])
  }
}
