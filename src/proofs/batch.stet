// What a batch has drawn so far, and why that is the real ground.
part of batch

// Where a block's rows are. `first` is the number of rows before it in its tiles.
spec data Grid { lineup: Lineup, stride: Stride, first: Int }

spec fn Batch.grid(self, lineup: Lineup) -> Grid {
  Grid { lineup, stride: @stride, first: @first_group * group_size }
}

// A row's point, from the start of its tile.
spec fn Grid.point(self, row: Int) -> Int {
  if @stride == 1 { @first + row } else { 2 * (@first + row) }
}

spec fn Grid.has_rows(self, block: [Row], from: Int, to: Int) -> Bool {
  0 <= from
    and to <= block.size
    and every row in from..to { @lineup.has_ground(block[row], @point(row)) }
}

spec fn Grid.has_bare_rows(self, block: [Row], from: Int, to: Int) -> Bool {
  opaque
  @stride == 1
    or (0 <= from
      and to <= block.size
      and every row in from..to { @lineup.has_bare(block[row], level_count - 1, @first + row) })
}

spec fn Grid.has_verdicts(self, made: Comparison, verdicts: Verdicts, from: Int, to: Int) -> Bool {
  opaque
  0 <= from and to <= row_count and every row in from + made.lag..to {
    @lineup.has_verdict(verdicts[row], made.order, @point(row), @point(row - made.lag))
  }
}

spec fn Grid.has_all_verdicts(
  self,
  comparisons: [Comparison],
  verdicts: [Verdicts; most_comparisons],
  from: Int,
  to: Int,
) -> Bool {
  comparisons.size <= most_comparisons and every which in 0..comparisons.size {
    @has_verdicts(comparisons[which], verdicts[which], from, to)
  }
}

spec fn Batch.is_drawn(self, lineup: Lineup, from: Int, to: Int) -> Bool {
  grid = @grid(lineup)
  grid.has_rows(@rows, from, to)
    and grid.has_bare_rows(@bare_rows, from, to)
    and grid.has_all_verdicts(@comparisons, @verdicts, from, to)
}

spec fn Batch.has_posts(self, lineup: Lineup, from: Int) -> Bool {
  from >= 0 and every group in from..@groups_per_tile() + 2 {
    lineup.has_bare(@posts[group], @post_level_count(), group)
  }
}

// It has what the next block is made from.
pub spec fn Batch.can_go_on(self, lineup: Lineup) -> Bool {
  -groups_per_block <= @first_group < @groups_per_tile()
    and @first_group % groups_per_block == 0
    and @has_posts(lineup, @first_group + groups_per_block)
    and @is_drawn(lineup, block_size, row_count)
}

// A level's points are numbered on into the following tiles. The corner belongs to both.
spec fn Lineup.has_bare(self, row: Row, level: Int, index: Int) -> Bool {
  0 <= level <= level_count
    and (index > 1 << level or @tiles.has_point(row, level, index))
    and (index < 1 << level or @following.has_point(row, level, index - (1 << level)))
}

proof fn Lineup.tiles_meet(self, row: Row, level: Int) {
  require 0 <= level <= level_count
  claim @tiles.has_point(row, level, 1 << level) == @following.has_point(row, level, 0)

  // Both are the corner that the two tiles share.
  prove every lane in 0..lane_count {
    @tiles.lanes[lane].point(level, 1 << level) == @following.lanes[lane].point(level, 0)
  } by {
    @tiles.lanes[lane].keeps_corners(level)
  }
}

proof fn Lineup.tiles_are_ground(self, row: Row, point: Int) {
  require 0 <= point < 2 * tile_size
  require point >= tile_size or @tiles.has_ground(row, point, @has_rocks)
  require point < tile_size or @following.has_ground(row, point - tile_size, true)
  claim @has_ground(row, point)
}

proof fn point_stays(tiles: Tiles, row: Row, level: Int, index: Int) {
  require 0 <= level < level_count, index >= 0, tiles.has_point(row, level, index)
  claim tiles.has_point(row, level + 1, 2 * index)
}

// A level's points are `width` posts apart.
spec fn is_post(tiles: Tiles, posts: Posts, level: Int, width: Int, index: Int) -> Bool {
  opaque
  0 <= index * width < posts.size and tiles.has_point(posts[index * width], level, index)
}

spec fn has_level(tiles: Tiles, posts: Posts, level: Int, width: Int, from: Int) -> Bool {
  0 <= level <= level_count
    and every index in from..(1 << level) + 1 { is_post(tiles, posts, level, width, index) }
}

proof fn post_stays(tiles: Tiles, posts: Posts, level: Int, half: Int, index: Int) {
  require 0 <= level < level_count, index >= 0, is_post(tiles, posts, level, 2 * half, index)
  claim is_post(tiles, posts, level + 1, half, 2 * index)
}

// The group is at `row`, and the rows before it are as they were.
spec fn is_put(was: [Row], now: [Row], group: Group, row: Int) -> Bool {
  0 <= row <= now.size - group_size
    and now.size == was.size
    and every at in 0..row { now[at] == was[at] }
    and every at in row..row + group_size { now[at] == group[at - row] }
}

proof fn Grid.adds_bare_rows(self, was: [Row], now: [Row], group: Group, from: Size, row: Size) {
  spec place = @first + row

  require place >= 0, place % group_size == 0, @has_bare_rows(was, from, row)
  require @stride == 1 or is_put(was, now, group, row)
  require @stride == 1 or every at in 0..group_size {
    if place < gaps_per_tile {
      @lineup.tiles.has_point(group[at], level_count - 1, place + at)
    } else {
      @lineup.following.has_point(group[at], level_count - 1, place + at - gaps_per_tile)
    }
  }

  claim @has_bare_rows(now, from, row + group_size)

  @lineup.tiles_meet(group[0], level_count - 1)
}

proof fn Grid.adds_rows(self, was: [Row], now: [Row], group: Group, from: Size, row: Size) {
  require 0 <= @point(row) <= tile_size, (@first + row) % group_size == 0
  require @has_rows(was, from, row), is_put(was, now, group, row)
  require every at in 0..group_size {
    if @point(row) < tile_size {
      @lineup.tiles.has_ground(group[at], @point(row + at), @lineup.has_rocks)
    } else {
      @lineup.following.has_ground(group[at], @point(row + at) - tile_size, true)
    }
  }

  claim @has_rows(now, from, row + group_size)
}

spec fn is_verdict(lanes: Lanes, order: Order, row: Row, other: Row) -> Bool {
  opaque
  every lane in 0..lane_count {
    has_bit(lanes, lane) == order.holds(rows.height_at(row[lane]), rows.height_at(other[lane]))
  }
}

proof fn Grid.adds_verdicts(
  self,
  made: Comparison,
  was: Verdicts,
  now: Verdicts,
  block: [Row],
  from: Size,
  row: Size,
) {
  require made.lag <= row <= row_count - group_size, @has_rows(block, from, row + group_size)
  require @has_verdicts(made, was, from, row), every at in 0..row { now[at] == was[at] }
  require every at in 0..group_size {
    is_verdict(now[row + at], made.order, block[row + at], block[row + at - made.lag])
  }

  claim @has_verdicts(made, now, from, row + group_size)
}
