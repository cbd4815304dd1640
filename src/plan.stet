// How the sieve tests the windows of a block, 32 at a time.
//
// First come the points on rows, each against its neighbor in rank, by comparisons that the batch
// has already made. Then come the points in any gaps, which are drawn for the windows that remain.
import masks
import ./batch { Batch, Comparison, Lanes, Lineup, Stride, block_size }
import ./rows { Depth, Row }
import ./signature { Height, Rule }

// From this size on, windows that get through are rare enough to let in some more for the sake of
// fewer comparisons. "Not lower" then stands in for "higher", and the other way round.
const fewest_points_to_loosen = 12

// A vector holds the verdicts for this many rows.
const rows_per_part = 16
const part_count = block_size / rows_per_part

// One of the batch's comparisons has to hold, or else to fail, this many rows on from the window's
// start.
type Check { comparison: Size, offset: Int where 0 <= it <= batch.group_size, has_to_hold: Bool }

// A gap to draw, and the two points that its own has to lie between, of those that are known by
// then. All are in rows from the window's start.
type Gap { after: Int where 0 <= it < batch.group_size, floor: Bound, ceiling: Bound }

// The clearance is 0 for a point that has to be level, and otherwise 1. A point with nothing on one
// side is its own bound there.
type Bound { row: Int where 0 <= it < block_size + 2 * batch.group_size, clearance: Depth }

// How to test the windows that start on a row, or else those that start in the gap after one.
pub type Plan { checks: List<Check>, gaps: List<Gap> }

// The windows of one plan that haven't been ruled out: their lanes for each row, and a bit for each
// row that has any.
pub data Remaining { lanes: [Lanes; block_size], rows: [u64; block_size / 64] }

pub fn Remaining.new() -> Remaining {
  Remaining { lanes: [0; block_size], rows: [0; block_size / 64] }
}

// Plans for windows that start `shift` points after a row, and adds the comparisons that they need.
pub fn Plan.new(
  heights: [Height],
  stride: Stride,
  shift: Size,
  edit comparisons: List<Comparison>,
) -> Plan {
  points = List.filled_by(heights.size, at => at)
  on_rows = points.filter(at => (shift + at) % stride == 0).sorted_by(at => heights[at])
  var checks = List<Check>()
  for rank in 1..on_rows.size {
    earlier = min(on_rows[rank - 1], on_rows[rank])
    later = max(on_rows[rank - 1], on_rows[rank])
    comparison = Comparison {
      lag: (later - earlier) / stride,
      order: order(heights[later], heights[earlier]),
    }

    opposite = Comparison { ..comparison, order: order(heights[earlier], heights[later]) }
    used = if heights.size >= fewest_points_to_loosen and comparisons.has(opposite) {
      opposite
    } else {
      comparison
    }

    index = comparisons.find(used) else comparisons.size
    if index == comparisons.size { comparisons.push(used) }
    checks.push(Check {
      comparison: index,
      offset: (shift + later) / stride,
      has_to_hold: used == comparison,
    })
  }

  in_turn = on_rows + points.filter(at => (shift + at) % stride != 0)
  rules = signature.rules_for(in_turn.map(at => heights[at]))
  rows_in_turn = in_turn.map(at => batch.row_of(shift + at, stride))
  var gaps = List<Gap>()
  for turn in on_rows.size..in_turn.size {
    gaps.push(Gap.new(rules[turn], rows_in_turn, turn, (shift + in_turn[turn]) / 2))
  }

  Plan { checks, gaps }
}

fn order(height: Height, other: Height) -> batch.Order {
  if height < other { :lower } else if height > other { :higher } else { :level }
}

// The rule names points by their turn, which is the order in which they become known.
fn Gap.new(rule: Rule, rows_in_turn: [Size], turn: Size, after: Size) -> Gap {
  (floor, ceiling) = match rule {
    :anywhere => (turn, turn)
    :level_with(same) => (same, same)
    :above(lower) => (lower, turn)
    :below(higher) => (turn, higher)
    :between(lower, higher) => (lower, higher)
  }

  Gap {
    after,
    floor: Bound { row: rows_in_turn[floor], clearance: u16(floor != turn and floor != ceiling) },
    ceiling: Bound {
      row: rows_in_turn[ceiling],
      clearance: u16(ceiling != turn and floor != ceiling),
    },
  }
}

// Works out which of the block's windows remain.
pub simd fn Plan.rule_out(self, edit block: Batch, lineup: Lineup, edit remaining: Remaining) {
  in_use = Lanes((u64(1) << lineup.size) - 1)
  var lanes = [[in_use; rows_per_part]; part_count]
  for check in @checks {
    verdicts = block.verdicts[check.comparison][check.offset..][..block_size]
    flip = if check.has_to_hold { 0 } else { Lanes.max_value() }
    for part in 0..part_count {
      for at in 0..rows_per_part {
        lanes[part][at] &= verdicts[rows_per_part * part + at] ^ flip
      }
    }
  }

  var words = [u64(0); block_size / 64]
  for part in 0..part_count {
    for at in 0..rows_per_part { remaining.lanes[rows_per_part * part + at] = lanes[part][at] }
    first = rows_per_part * part
    words[first / 64] |= u64(masks.bitmask_x16(at => lanes[part][at] != 0)) << (first % 64)
  }

  remaining.rows = words

  // Each gap is drawn for all the windows before the next, so that no branch depends on a height.
  for gap in @gaps {
    var any_left: u64 = 0
    for word in 0..block_size / 64 {
      var kept: u64 = 0
      each_bit(remaining.rows[word], bit => {
        row = 64 * word + bit
        point = block.draw_gap(lineup, row + gap.after)
        floor = block.rows[row + gap.floor.row]
        ceiling = block.rows[row + gap.ceiling.row]
        remaining.lanes[row] &= gap.lanes_allowed(point, floor, ceiling)
        kept |= u64(remaining.lanes[row] != 0) << bit
      })

      remaining.rows[word] = kept
      any_left |= kept
    }

    if any_left == 0 { break }
  }
}

// These are depths, so a point that is higher has a smaller one.
inline fn Gap.lanes_allowed(self, point: Row, floor: Row, ceiling: Row) -> Lanes {
  masks.bitmask_x32(lane => {
    (point[lane].saturating_add(@floor.clearance) <= floor[lane])
      & (ceiling[lane].saturating_add(@ceiling.clearance) <= point[lane])
  })
}

// Visits the place of each bit that is set, from the lowest up.
pub inline fn each_bit(mask: u64, visit: fn(masks.Lane64)) {
  var rest = mask
  while rest != 0 {
    visit(masks.first_set_bit(rest))
    rest = masks.clear_first_set_bit(rest)
  }
}
