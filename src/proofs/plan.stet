// What a plan's checks and gaps mean, and why a match passes all of them.
part of plan

spec fn is_on_row(heights: [Height], stride: Stride, shift: Int, at: Int) -> Bool {
  0 <= at < heights.size and (stride == 1 or (shift + at) % 2 == 0)
}

// The signature itself passes the check.
spec fn Check.is_for(
  self,
  heights: [Height],
  stride: Stride,
  shift: Int,
  made: [Comparison],
) -> Bool {
  @comparison < made.size and @is_passed(heights, stride, shift, made[@comparison])
}

spec fn Check.is_passed(
  self,
  heights: [Height],
  stride: Stride,
  shift: Int,
  made: Comparison,
) -> Bool {
  opaque
  later = @offset * stride - shift
  earlier = later - made.lag * stride
  0 <= earlier < later < heights.size
    and made.order.holds(heights[later], heights[earlier]) == @has_to_hold
}

// Undoes `batch.row_of`, for a batch that has gaps.
spec fn point_at(row: Int) -> Int {
  if row < batch.row_count { 2 * row } else { 2 * (row - batch.row_count) + 1 }
}

// The point is in the window, and is drawn by the time that this gap is.
spec fn is_known(heights: [Height], shift: Int, after: Int, point: Int) -> Bool {
  shift <= point < shift + heights.size and (point % 2 == 0 or point <= 2 * after + 1)
}

// The signature itself is within the gap's bounds.
spec fn Gap.is_for(self, heights: [Height], shift: Int) -> Bool {
  opaque
  (own, floor, ceiling) = (2 * @after + 1, point_at(@floor.row), point_at(@ceiling.row))
  is_known(heights, shift, @after, own)
    and is_known(heights, shift, @after, floor)
    and is_known(heights, shift, @after, ceiling)
    and heights[floor - shift] + @floor.clearance <= heights[own - shift]
    and heights[own - shift] + @ceiling.clearance <= heights[ceiling - shift]
    and @floor.clearance <= 1
    and @ceiling.clearance <= 1
}

spec fn are_gaps_for(heights: [Height], stride: Stride, shift: Int, gaps: [Gap]) -> Bool {
  gaps.size == (if stride == 1 { 0 } else { (shift + heights.size) / 2 })
    and every at, gap in gaps { gap.after == at and gap.is_for(heights, shift) }
}

spec fn Gap.clears(self, depth: Int, floor: Int, ceiling: Int) -> Bool {
  depth + @floor.clearance <= floor and ceiling + @ceiling.clearance <= depth
}

spec fn lanes_at(lanes: LaneVectors, row: Size) -> Lanes {
  require row < block_size

  lanes[row / rows_per_vector][row % rows_per_vector]
}

spec fn is_applied(
  was: LaneVectors,
  now: LaneVectors,
  verdicts: [Lanes],
  flip: Lanes,
  done: Int,
) -> Bool {
  verdicts.size == block_size and every row in 0..block_size {
    lanes_at(now, row)
      == if row < done { lanes_at(was, row) & (verdicts[row] ^ flip) } else { lanes_at(was, row) }
  }
}

spec fn are_in_use(lanes: [Lanes; block_size], lanes_in_use: Size) -> Bool {
  every row in 0..block_size {
    every lane in lanes_in_use..64 { not has_bit(lanes[row], lane) }
  }
}

spec fn has_gap(block: Batch, lineup: Lineup, after: Int) -> Bool {
  block.has_point(lineup, 2 * after + 1)
}

// Each window that remains has its first `count` gaps drawn.
spec fn has_gaps(block: Batch, lineup: Lineup, lanes: [Lanes; block_size], count: Int) -> Bool {
  every row in 0..block_size {
    if lanes[row] != 0 {
      every after in row..row + count { has_gap(block, lineup, after) }
    }
  }
}

proof fn Plan.matches_pass(self, check: Check, block: Batch, lineup: Lineup) {
  require block.has_block(lineup), block.stride == @stride
  require check.is_for(@heights, @stride, @shift, block.comparisons)
  claim every row in 0..block_size {
    every lane in 0..lineup.size {
      if @is_match(lineup, block.offset(), row, lane) {
        has_bit(block.verdicts[check.comparison][check.offset + row], lane) == check.has_to_hold
      }
    }
  } by {
    block.verdict_is_true(lineup, check.comparison, check.offset + row, lane)
  }
}

proof fn Plan.matches_clear(self, gap: Gap, block: Batch, lineup: Lineup, row: Size, point: Row) {
  require block.has_block(lineup), block.stride == 2, @stride == 2, row < block_size
  require gap.is_for(@heights, @shift)
  require every after in row..row + gap.after + 1 { has_gap(block, lineup, after) }
  require lineup.has_ground(point, block.offset() + 2 * (row + gap.after) + 1)
  claim every lane in 0..lineup.size {
    if @is_match(lineup, block.offset(), row, lane) {
      gap.clears(
        point[lane],
        block.rows[row + gap.floor.row][lane],
        block.rows[row + gap.ceiling.row][lane],
      )
    }
  } by {
    @bound_is_ground(gap.floor, gap.after, block, lineup, row, lane)
    @bound_is_ground(gap.ceiling, gap.after, block, lineup, row, lane)
  }
}

proof fn Plan.bound_is_ground(
  self,
  bound: Bound,
  last_gap: Size,
  block: Batch,
  lineup: Lineup,
  row: Size,
  lane: Lane,
) {
  spec point = 2 * row + point_at(bound.row)

  require block.has_block(lineup), block.stride == 2, row < block_size, lane < lineup.size
  require is_known(@heights, @shift, last_gap, point_at(bound.row))
  require every after in row..row + last_gap + 1 { has_gap(block, lineup, after) }

  claim rows.height_at(block.rows[row + bound.row][lane])
    == lineup.ground(lane, block.offset() + point)

  if point % 2 == 0 {
    block.row_is_ground(lineup, point)
  } else {
    prove has_gap(block, lineup, point / 2)
  }
}

proof fn Plan.windows_are_drawn(self, block: Batch, lineup: Lineup, lanes: [Lanes; block_size]) {
  require block.has_block(lineup),
    block.stride == @stride,
    has_gaps(block, lineup, lanes, @gaps.size)
  claim every row in 0..block_size {
    if lanes[row] != 0 {
      is_drawn(block, lineup, @start(row), @start(row) + @heights.size)
    }
  } by {
    prove every point in @start(row)..@start(row) + @heights.size { block.has_point(lineup, point) }
  }
}
