// How the sieve tests the windows of a block, 32 at a time.
//
// First come the points on rows, each against its neighbor in rank, by comparisons that the batch
// has already made. Then come the points in any gaps, which are drawn for the windows that remain.
import masks
import ./batch { Batch, Comparison, Lanes, Lineup, Stride, block_size }
import ./bits { take_first_bit }
import ./rows { Depth, Lane, Row }
import ./signature { Height, Rule }
import ./terrain

part proofs/plan

// From this size on, windows that get through are rare enough to let in some more for the sake of
// fewer comparisons. "Not lower" then stands in for "higher", and the other way round.
const fewest_points_to_loosen = 12

// A vector holds the verdicts for this many rows.
const rows_per_vector = 16
const vector_count = block_size / rows_per_vector
type LaneVectors = [[Lanes; rows_per_vector]; vector_count]

// One of the batch's comparisons has to hold, or else to fail, this many rows on from the window's
// start.
type Check { comparison: Size, offset: Int where 0 <= it <= batch.group_size, has_to_hold: Bool }

// A gap to draw, and the two points that its own has to lie between, of those that are known by
// then. All are in rows from the window's start.
type Gap { after: Int where 0 <= it < batch.group_size, floor: Bound, ceiling: Bound }

// The clearance is 0 for a point that has to be level, and otherwise 1. A point with nothing on one
// side is its own bound there.
type Bound { row: Int where 0 <= it < block_size + 2 * batch.group_size, clearance: Depth }

// How to test the windows that start on a row, or else those that start in the gap after one.
pub type Plan {
  pub readonly heights: ProofOnly<List<Height>>,
  pub readonly stride: Stride,
  pub readonly shift: Size,
  checks: List<Check>,
  gaps: List<Gap>,
}
  claim @shift < @stride, @heights.size <= longest_window(@stride)
  claim are_gaps_for(@heights, @stride, @shift, @gaps)

// A longer window could run past the group that a block has to spare.
fn longest_window(stride: Stride) -> Size {
  if stride == 1 { batch.group_size + 1 } else { 2 * batch.group_size }
}

// Each check asks of its comparison only what is true of the signature itself.
pub spec fn Plan.fits(self, comparisons: [Comparison]) -> Bool {
  every check in @checks { check.is_for(@heights, @stride, @shift, comparisons) }
}

// The plan's window at this row and lane of the block at `offset` is a match on the real ridge.
pub spec fn Plan.is_match(self, lineup: Lineup, offset: Int, row: Int, lane: Lane) -> Bool {
  terrain.is_match(@heights, lineup.seed, lineup.origins[lane] + offset + @start(row))
}

pub spec fn Plan.start(self, row: Int) -> Int {
  if @stride == 1 { row } else { 2 * row + @shift }
}

pub spec fn Plan.keeps_matches(
  self,
  lineup: Lineup,
  offset: Int,
  lanes: [Lanes; block_size],
) -> Bool {
  every row in 0..block_size {
    every lane in 0..lineup.size {
      if @is_match(lineup, offset, row, lane) { has_bit(lanes[row], lane) }
    }
  }
}

pub spec fn is_drawn(block: Batch, lineup: Lineup, start: Int, end: Int) -> Bool {
  opaque
  every point in start..end { block.has_point(lineup, point) }
}

// The windows of one plan that haven't been ruled out: their lanes for each row, and a bit for each
// row that has any.
pub data Remaining { lanes: [Lanes; block_size], rows: [u64; block_size / 64] }

// The bits for the rows are right, and no lane remains that isn't in use.
pub spec fn Remaining.is_tidy(self, lanes_in_use: Size) -> Bool {
  every row in 0..block_size { has_bit(@rows[row / 64], row % 64) == (@lanes[row] != 0) }
    and are_in_use(@lanes, lanes_in_use)
}

pub fn Remaining.new() -> Remaining {
  Remaining { lanes: [0; block_size], rows: [0; block_size / 64] }
}

// Plans for windows that start `shift` points after a row, and adds the comparisons that they need.
pub fn Plan.new(
  heights: [Height],
  stride: Stride,
  shift: Size,
  edit comparisons: List<Comparison>,
) -> Plan {
  require shift < stride, heights.size <= longest_window(stride)
  claim result.heights == heights, result.stride == stride, result.shift == shift
  claim result.fits(comparisons), (old comparisons).is_prefix_of(comparisons)

  points = List.filled_by(heights.size, at => at)
  on_rows = points.filter(at => (shift + at) % stride == 0).sorted_by(at => heights[at])
  var checks = List<Check>()
  for rank in 1..on_rows.size {
    earlier = min(on_rows[rank - 1], on_rows[rank])
    later = max(on_rows[rank - 1], on_rows[rank])
    checks.push(Check.new(heights, stride, shift, earlier, later, edit comparisons))
  }

  gaps = if stride == 1 { List<Gap>() } else { gaps_for(heights, shift, on_rows) }
  Plan { heights: proof_only(heights), stride, shift, checks, gaps }
}

// Checks that two points on rows are in the signature's order, or at least not in the opposite one.
fn Check.new(
  heights: [Height],
  stride: Stride,
  shift: Size,
  earlier: Int,
  later: Int,
  edit comparisons: List<Comparison>,
) -> Check {
  proved require is_on_row(heights, stride, shift, earlier),
    is_on_row(heights, stride, shift, later)
  claim result.is_for(heights, stride, shift, comparisons)
  claim (old comparisons).is_prefix_of(comparisons)

  comparison = Comparison {
    lag: (later - earlier) / stride,
    order: order(heights[later], heights[earlier]),
  }

  opposite = Comparison { ..comparison, order: order(heights[earlier], heights[later]) }
  used = if heights.size >= fewest_points_to_loosen and comparisons.has(opposite) {
    opposite
  } else {
    comparison
  }

  index = comparisons.find(used) else comparisons.size
  if index == comparisons.size { comparisons.push(used) }
  Check { comparison: index, offset: (shift + later) / stride, has_to_hold: used == comparison }
}

// The gaps of a window, from left to right.
fn gaps_for(heights: [Height], shift: Size, on_rows: [Int]) -> List<Gap> {
  proved require shift < 2, heights.size <= 2 * batch.group_size
  proved require every at in on_rows { is_on_row(heights, 2, shift, at) }
  claim are_gaps_for(heights, 2, shift, result)

  gap_count = (shift + heights.size) / 2
  in_turn = on_rows + List.filled_by(gap_count, after => 2 * after + 1 - shift)
  heights_in_turn = in_turn.map(at => heights[at])
  rules = signature.rules_for(heights_in_turn)
  rows_in_turn = in_turn.map(at => batch.row_of(shift + at, 2))
  var gaps = List<Gap>()
  for after in 0..gap_count {
    invariant gaps.size == after
    invariant every at, gap in gaps { gap.after == at and gap.is_for(heights, shift) }

    turn = on_rows.size + after
    prove every known in 0..turn + 1 {
      point_at(rows_in_turn[known]) == shift + in_turn[known]
        and is_known(heights, shift, after, shift + in_turn[known])
        and heights_in_turn[known] == heights[in_turn[known]]
    }

    gaps.push(Gap.new(rules[turn], rows_in_turn, turn, after))
  }

  gaps
}

fn order(height: Height, other: Height) -> batch.Order {
  if height < other { :lower } else if height > other { :higher } else { :level }
}

// The rule names points by their turn, which is the order in which they become known.
fn Gap.new(rule: Rule, rows_in_turn: [Size], turn: Size, after: Size) -> Gap {
  (floor, ceiling) = match rule {
    :anywhere => (turn, turn)
    :level_with(same) => (same, same)
    :above(lower) => (lower, turn)
    :below(higher) => (turn, higher)
    :between(lower, higher) => (lower, higher)
  }

  Gap {
    after,
    floor: Bound { row: rows_in_turn[floor], clearance: u16(floor != turn and floor != ceiling) },
    ceiling: Bound {
      row: rows_in_turn[ceiling],
      clearance: u16(ceiling != turn and floor != ceiling),
    },
  }
}

// Works out which of the block's windows remain.
pub simd fn Plan.rule_out(self, edit block: Batch, lineup: Lineup, edit remaining: Remaining) {
  proved require block.has_block(lineup), block.stride == @stride, @fits(block.comparisons)

  // No match is ruled out, and every window that remains has all of its points drawn.
  claim @keeps_matches(lineup, block.offset(), remaining.lanes)
  claim every row in 0..block_size {
    if remaining.lanes[row] != 0 {
      is_drawn(block, lineup, @start(row), @start(row) + @heights.size)
    }
  }

  claim block.extends(old block, lineup), remaining.is_tidy(lineup.size)

  @check_rows(block, lineup, edit remaining)

  // Each gap is drawn for all the windows before the next, so that no branch depends on a height.
  for done, gap in @gaps {
    var any_left: u64 = 0
    for word in 0..block_size / 64 {
      invariant has_gaps(block, lineup, remaining.lanes, done)
      invariant every row in 0..64 * word {
        if remaining.lanes[row] != 0 { any_left != 0 and has_gap(block, lineup, row + done) }
      }

      @check_gap(gap, word, edit block, lineup, edit remaining)
      any_left |= remaining.rows[word]
    }

    if any_left == 0 { break }
  }

  proof @windows_are_drawn(block, lineup, remaining.lanes)
}

// Starts afresh, with the windows that pass every check.
inline fn Plan.check_rows(self, block: Batch, lineup: Lineup, edit remaining: Remaining) {
  proved require block.has_block(lineup), block.stride == @stride, @fits(block.comparisons)
  claim @keeps_matches(lineup, block.offset(), remaining.lanes), remaining.is_tidy(lineup.size)

  in_use = Lanes((u64(1) << lineup.size) - 1)
  var lanes = [[in_use; rows_per_vector]; vector_count]
  for check in @checks {
    invariant every row in 0..block_size {
      every lane in lineup.size..64 { not has_bit(lanes_at(lanes, row), lane) }
    }

    invariant every row in 0..block_size {
      every lane in 0..lineup.size {
        if @is_match(lineup, block.offset(), row, lane) { has_bit(lanes_at(lanes, row), lane) }
      }
    }

    proof @matches_pass(check, block, lineup)
    check.apply(block.verdicts[check.comparison], edit lanes)
  }

  remaining.set(lanes)
}

inline fn Check.apply(self, all_verdicts: batch.Verdicts, edit lanes: LaneVectors) {
  claim every row in 0..block_size {
    every lane in 0..64 {
      has_bit(lanes_at(lanes, row), lane)
        == (has_bit(lanes_at(old lanes, row), lane)
          and has_bit(all_verdicts[@offset + row], lane) == @has_to_hold)
    }
  }

  verdicts = all_verdicts[@offset..][..block_size]
  flip = if @has_to_hold { 0 } else { Lanes.max_value() }
  for vector in 0..vector_count {
    for at in 0..rows_per_vector {
      invariant is_applied(old lanes, lanes, verdicts, flip, rows_per_vector * vector + at)

      lanes[vector][at] &= verdicts[rows_per_vector * vector + at] ^ flip
    }
  }
}

inline fn Remaining.set(edit self, lanes: LaneVectors) {
  claim every row in 0..block_size { @lanes[row] == lanes_at(lanes, row) }
  claim every row in 0..block_size { has_bit(@rows[row / 64], row % 64) == (@lanes[row] != 0) }

  var words = [u64(0); block_size / 64]
  for vector in 0..vector_count {
    invariant every row in 0..block_size {
      has_bit(words[row / 64], row % 64)
        == (row < rows_per_vector * vector and lanes_at(lanes, row) != 0)
    }

    for at in 0..rows_per_vector { @lanes[rows_per_vector * vector + at] = lanes[vector][at] }
    first = rows_per_vector * vector
    words[first / 64] = with_vector(words[first / 64], first % 64, lanes[vector])
  }

  @rows = words
}

// Sets a bit, from `first` on, for each of the vector's rows that has a lane left.
inline fn with_vector(word: u64, first: Size, vector: [Lanes; rows_per_vector]) -> u64 {
  proved require first <= 64 - rows_per_vector
  claim every bit in 0..64 {
    has_bit(result, bit)
      == (has_bit(word, bit)
        or (first <= bit < first + rows_per_vector and vector[bit - first] != 0))
  }

  word | (u64(masks.bitmask_x16(at => vector[at] != 0)) << first)
}

// Draws and tests one gap of the windows that remain, in the 64 rows that a word stands for.
inline fn Plan.check_gap(
  self,
  gap: Gap,
  word: Size,
  edit block: Batch,
  lineup: Lineup,
  edit remaining: Remaining,
) {
  proved require block.has_block(lineup), block.stride == 2, @stride == 2, word < block_size / 64
  proved require gap.is_for(@heights, @shift), remaining.is_tidy(lineup.size)
  proved require @keeps_matches(lineup, block.offset(), remaining.lanes)
  proved require has_gaps(block, lineup, remaining.lanes, gap.after)
  claim block.extends(old block, lineup), remaining.is_tidy(lineup.size)
  claim @keeps_matches(lineup, block.offset(), remaining.lanes)
  claim every row in 0..block_size {
    if remaining.lanes[row] != 0 {
      (old remaining).lanes[row] != 0
        and (row / 64 != word or has_gap(block, lineup, row + gap.after))
    }
  }

  var rest = remaining.rows[word], kept: u64 = 0
  while rest != 0 {
    invariant block.extends(old block, lineup), are_in_use(remaining.lanes, lineup.size)
    invariant @keeps_matches(lineup, (old block).offset(), remaining.lanes)
    invariant every row in 0..block_size {
      row / 64 == word or remaining.lanes[row] == (old remaining).lanes[row]
    }

    invariant every row in 64 * word..64 * word + 64 {
      (remaining.lanes[row] != 0) == (has_bit(rest, row % 64) or has_bit(kept, row % 64))
        and (remaining.lanes[row] == 0 or (old remaining).lanes[row] != 0)
    }

    invariant every row in 64 * word..64 * word + 64 {
      if has_bit(kept, row % 64) {
        not has_bit(rest, row % 64) and has_gap(block, lineup, row + gap.after)
      }
    }

    bit = take_first_bit(edit rest)
    row = 64 * word + bit
    point = block.draw_gap(lineup, row + gap.after)
    floor = block.rows[row + gap.floor.row]
    ceiling = block.rows[row + gap.ceiling.row]
    proof @matches_clear(gap, block, lineup, row, point)
    remaining.lanes[row] = gap.lanes_allowed(remaining.lanes[row], point, floor, ceiling)
    kept = with_bit(kept, bit, remaining.lanes[row] != 0)
  }

  remaining.rows[word] = kept
}

// These are depths, so a point that is higher has a smaller one.
inline fn Gap.lanes_allowed(self, lanes: Lanes, point: Row, floor: Row, ceiling: Row) -> Lanes {
  claim every lane in 0..64 {
    if has_bit(result, lane) { has_bit(lanes, lane) }
  }

  claim every lane in 0..rows.lane_count {
    if has_bit(lanes, lane) and @clears(point[lane], floor[lane], ceiling[lane]) {
      has_bit(result, lane)
    }
  }

  lanes & masks.bitmask_x32(lane => {
    (point[lane].saturating_add(@floor.clearance) <= floor[lane])
      & (ceiling[lane].saturating_add(@ceiling.clearance) <= point[lane])
  })
}

inline fn with_bit(word: u64, bit: masks.Lane64, is_set: Bool) -> u64 {
  claim every at in 0..64 {
    has_bit(result, at) == (has_bit(word, at) or (is_set and at == bit))
  }

  word | (u64(is_set) << bit)
}
