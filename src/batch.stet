// Draws 32 tiles of the ridge side by side, and compares their points as it goes.
//
// It's the ground that terrain.stet makes, a block of rows at a time, so that it stays in a core's
// fastest cache. Comparing keeps only one of a core's vector units busy, and so costs half as much
// in the middle of drawing as it would in a loop of its own.
import masks
import ./rows { Depth, Row, Tiles, blank_row, lane_count }
import ./terrain { Tile, level_count, tile_size }

// Points are drawn in groups. Each begins with a post, which is a point that is drawn beforehand.
pub const group_size = 8
const post_level_count = level_count - 3
const groups_per_tile = tile_size / group_size

// A block runs on by one more group, to finish the windows that start in it. The last block runs on
// into the following tile.
const groups_per_block = 16
pub const block_size = groups_per_block * group_size
const row_count = block_size + group_size

// How a point has to stand to the one that is `lag` rows before it.
pub data Comparison { lag: Int where 1 <= it <= group_size, order: Order }
pub type Order = lower | level | higher
pub const most_comparisons = 16

// One bit for each lane.
pub type Lanes = u32

// The tiles that are to be drawn together, and the tile that follows each on the ridge. Lanes from
// `size` on hold nothing of use.
pub type Lineup {
  tiles: Tiles = Tiles.new(),
  following: Tiles = Tiles.new(),
  pub readonly origins: [Size; lane_count] = [0; lane_count],
  pub readonly size: Size = 0,
  has_rocks: Bool = false,
} where size <= lane_count

pub type Batch {
  // The first point of each group before rocks are added, up to the end of the last block.
  posts: [Row; groups_per_tile + 2],

  // The block that was drawn last.
  pub readonly rows: [Row; row_count],

  // For each comparison and each row, the lanes in which it holds.
  pub readonly verdicts: [[Lanes; row_count]; most_comparisons],
  comparisons: [Comparison],
} where comparisons.size <= most_comparisons

pub fn Lineup.new() -> Lineup { Lineup {} }

// `origin` is where the tile starts on the ridge.
pub inline fn Lineup.add(edit self, origin: Size, tile: Tile, following: Tile) {
  require @size < lane_count

  @tiles.set(@size, tile)
  @following.set(@size, following)
  @origins[@size] = origin
  @has_rocks |= tile.rock_size != 0
  @size += 1
}

pub fn Lineup.clear(edit self) {
  @size = 0
  @has_rocks = false
}

pub fn Batch.new(comparisons: [Comparison]) -> Batch {
  Batch {
    posts: [blank_row; groups_per_tile + 2],
    rows: [blank_row; row_count],
    verdicts: [[0; row_count]; most_comparisons],
    comparisons,
  }
}

// Draws each block of the lineup in turn, from left to right, and passes on where it starts within
// the tiles.
pub inline fn Batch.each_block(edit self, lineup: Lineup, visit: fn(edit Batch, Size)) {
  @draw_posts(lineup)

  // Each block begins with the group that ended the one before, so the first group goes there.
  @draw_groups(lineup.tiles, lineup.has_rocks, 0, 0, groups_per_block, groups_per_block + 1)
  for first in 0..groups_per_tile by groups_per_block {
    @carry_last_group()
    if first + groups_per_block < groups_per_tile {
      @draw_groups(lineup.tiles, lineup.has_rocks, first + 1, first + 1, 1, groups_per_block + 1)
    } else {
      @draw_groups(lineup.tiles, lineup.has_rocks, first + 1, first + 1, 1, groups_per_block)
      @draw_groups(
        lineup.following,
        true,
        0,
        groups_per_tile,
        groups_per_block,
        groups_per_block + 1,
      )
    }

    visit(edit self, first * group_size)
  }
}

simd fn Batch.draw_posts(edit self, lineup: Lineup) {
  tiles = lineup.tiles
  @posts[0] = tiles.left
  @posts[groups_per_tile] = tiles.right
  var width = groups_per_tile, number = 1
  for level in 0..post_level_count {
    relief = tiles.relief(level)
    var left = 0
    while left < groups_per_tile {
      @posts[left + width / 2] = tiles.midpoint(@posts[left], @posts[left + width], number, relief)
      left += width
      number += 1
    }

    width /= 2
  }

  // The following tile's second post is reached by halving its first gap again and again.
  following = lineup.following
  var post = following.right
  for level in 0..post_level_count {
    post = following.midpoint(following.left, post, 1 << level, following.relief(level))
  }

  @posts[groups_per_tile + 1] = post
}

simd fn Batch.carry_last_group(edit self) {
  for at in 0..group_size { @rows[at] = @rows[block_size + at] }
  for index in 0..@comparisons.size {
    for at in 0..group_size { @verdicts[index][at] = @verdicts[index][block_size + at] }
  }
}

// Fills the block's groups from..to, starting with group number `first` of these tiles.
simd fn Batch.draw_groups(
  edit self,
  tiles: Tiles,
  has_rocks: Bool,
  first: Size,
  first_post: Size,
  from: Size,
  to: Size,
) {
  require 1 <= from <= to <= groups_per_block + 1
  require first + to - from <= groups_per_tile, first_post + to - from <= groups_per_tile + 1

  half_relief = tiles.relief(post_level_count)
  quarter_relief = tiles.relief(post_level_count + 1)
  eighth_relief = tiles.relief(post_level_count + 2)
  for index in 0..to - from {
    // A midpoint numbered n has those numbered 2n and 2n + 1 on either side, a level down.
    number = groups_per_tile + first + index
    var points = [blank_row; group_size + 1]
    points[0] = @posts[first_post + index]
    points[8] = @posts[first_post + index + 1]
    points[4] = tiles.midpoint(points[0], points[8], number, half_relief)
    for gap in 0..2 {
      points[4 * gap + 2] =
        tiles.midpoint(points[4 * gap], points[4 * gap + 4], 2 * number + gap, quarter_relief)
    }

    for gap in 0..4 {
      points[2 * gap + 1] =
        tiles.midpoint(points[2 * gap], points[2 * gap + 2], 4 * number + gap, eighth_relief)
    }

    if has_rocks {
      for at in 0..group_size {
        points[at] = tiles.with_rock(points[at], group_size * number + at)
      }
    }

    row = (from + index) * group_size
    for at in 0..group_size {
      points[at] = rows.flooded(points[at])
      @rows[row + at] = points[at]
    }

    for which, comparison in @comparisons {
      earlier = @rows[row - comparison.lag..][..group_size]
      edit verdicts = @verdicts[which][row..][..group_size]
      match comparison.order {
        :lower => compare(points, earlier, edit verdicts, (depth, other) => depth > other)
        :level => compare(points, earlier, edit verdicts, (depth, other) => depth == other)
        :higher => compare(points, earlier, edit verdicts, (depth, other) => depth < other)
      }
    }
  }
}

inline fn compare(
  points: [Row; group_size + 1],
  earlier: [Row],
  edit verdicts: [Lanes],
  holds: fn(Depth, Depth) -> Bool,
) {
  for at in 0..group_size {
    verdicts[at] = masks.bitmask_x32(lane => holds(points[at][lane], earlier[at][lane]))
  }
}
