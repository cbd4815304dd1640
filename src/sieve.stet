// Picks out the few stretches of a ridge that are worth scanning for a signature.
//
// The sieve only rules windows out, 32 at a time, by comparing points that the signature puts next
// to each other in rank. What's left goes to the scan in signature.stet, which finds the matches.
//
// Most of the time goes on drawing points. If the signature is long enough, every other point rules
// out nearly every window, so the points in the gaps are drawn only for the windows that remain.
import masks
import ./batch { Batch, Comparison, Lanes, Lineup, Stride, block_size }
import ./rows { Depth, Lane, Row, lane_count }
import ./signature { Height, Rule }
import ./terrain { Tile, tile_size }

// The sieve looks at no more than this many points at the start of a signature.
pub const most_points = 2 * batch.group_size

// A window of this size has five points on rows, however it lies. With only four, so many windows
// get through that drawing their gaps costs more than drawing them all.
const fewest_points_to_skip = 10

// From this size on, windows that get through are rare enough to let in some more for the sake of
// fewer comparisons. "Not lower" then stands in for "higher", and the other way round.
const fewest_points_to_loosen = 12

// One of the sieve's comparisons has to hold, or else to fail, this many rows on from the window's
// start.
type Check { comparison: Size, offset: Int where 0 <= it <= batch.group_size, has_to_hold: Bool }

// A gap to draw, and the two points that its own has to lie between, of those that are known by
// then. All are in rows from the window's start.
type Gap { after: Int where 0 <= it < batch.group_size, floor: Bound, ceiling: Bound }

// The clearance is 0 for a point that has to be level, and otherwise 1. A point with nothing on one
// side is its own bound there.
type Bound { row: Int where 0 <= it < block_size + 2 * batch.group_size, clearance: Depth }

// How to test the windows that start on a row, or else those that start in the gap after one.
type Plan { checks: List<Check>, gaps: List<Gap> }

pub type Sieve {
  pub readonly size: Size,
  stride: Stride,

  // However a window lies, one of its odd points has to turn at least this sharply to match.
  sharpest_turn: Int,

  // Pairs of points that are equally far apart often need the same comparison, and share it.
  comparisons: List<Comparison>,
  plans: List<Plan>,
} where 0 < size <= most_points and plans.size == stride

// The windows of one plan that haven't been ruled out: their lanes for each row, and a bit for each
// row that has any.
type Remaining { lanes: [Lanes; block_size], rows: [u64; block_size / 64] }

// A bare tile is half the work of a rocky one, as long as its whole lineup is bare. One that is too
// gentle for the signature can only have a match that runs on into the following tile.
type Kind = rocky | bare | too_gentle

// The points start..end of one lane of a block.
type Stretch { lane: Lane, start: Size, end: Size }

pub fn Sieve.new(scribble: [Height]) -> Sieve {
  require scribble.size > 0

  heights = scribble.first_items(most_points)
  stride = if heights.size < fewest_points_to_skip { 1 } else { 2 }
  var comparisons = List<Comparison>()
  plans = List.filled_by(stride, shift => Plan.new(heights, stride, shift, edit comparisons))
  sharpest_turn = min(sharpest_turn_from(heights, 1), sharpest_turn_from(heights, 2))
  Sieve { size: heights.size, stride, sharpest_turn, comparisons, plans }
}

// Looks at every other point, and returns the most ranks that a peak or a dip is from its two
// neighbors together. Heights are whole meters, so in a match it's at least that many meters.
fn sharpest_turn_from(heights: [Height], first: Size) -> Int {
  levels = Set.of(heights)
  ranks = heights.map(height => levels.count(level => level < height))
  var sharpest = 0
  for at in first..ranks.size - 1 by 2 {
    (rise, fall) = (ranks[at] - ranks[at - 1], ranks[at] - ranks[at + 1])
    if rise * fall > 0 { sharpest = max(sharpest, (rise + fall).abs()) }
  }

  sharpest
}

// Plans for windows that start `shift` points after a row, and adds the comparisons that they need.
fn Plan.new(
  heights: [Height],
  stride: Stride,
  shift: Size,
  edit comparisons: List<Comparison>,
) -> Plan {
  points = List.filled_by(heights.size, at => at)
  on_rows = points.filter(at => (shift + at) % stride == 0).sorted_by(at => heights[at])
  var checks = List<Check>()
  for rank in 1..on_rows.size {
    earlier = min(on_rows[rank - 1], on_rows[rank])
    later = max(on_rows[rank - 1], on_rows[rank])
    comparison = Comparison {
      lag: (later - earlier) / stride,
      order: order(heights[later], heights[earlier]),
    }

    opposite = Comparison { ..comparison, order: order(heights[earlier], heights[later]) }
    used = if heights.size >= fewest_points_to_loosen and comparisons.has(opposite) {
      opposite
    } else {
      comparison
    }

    index = comparisons.find(used) else comparisons.size
    if index == comparisons.size { comparisons.push(used) }
    checks.push(Check {
      comparison: index,
      offset: (shift + later) / stride,
      has_to_hold: used == comparison,
    })
  }

  in_turn = on_rows + points.filter(at => (shift + at) % stride != 0)
  rules = signature.rules_for(in_turn.map(at => heights[at]))
  rows_in_turn = in_turn.map(at => batch.row_of(shift + at, stride))
  var gaps = List<Gap>()
  for turn in on_rows.size..in_turn.size {
    gaps.push(Gap.new(rules[turn], rows_in_turn, turn, (shift + in_turn[turn]) / 2))
  }

  Plan { checks, gaps }
}

fn order(height: Height, other: Height) -> batch.Order {
  if height < other { :lower } else if height > other { :higher } else { :level }
}

// The rule names points by their turn, which is the order in which they become known.
fn Gap.new(rule: Rule, rows_in_turn: [Size], turn: Size, after: Size) -> Gap {
  (floor, ceiling) = match rule {
    :anywhere => (turn, turn)
    :level_with(same) => (same, same)
    :above(lower) => (lower, turn)
    :below(higher) => (turn, higher)
    :between(lower, higher) => (lower, higher)
  }

  Gap {
    after,
    floor: Bound { row: rows_in_turn[floor], clearance: u16(floor != turn and floor != ceiling) },
    ceiling: Bound {
      row: rows_in_turn[ceiling],
      clearance: u16(ceiling != turn and floor != ceiling),
    },
  }
}

// Passes on stretches of the points in start..end, in no particular order, with where each begins.
// A window there that ranks like the signature's first `size` points is wholly inside exactly one.
pub fn Sieve.each_stretch(self, seed: u64, start: Size, end: Size, visit: fn(Size, [Height])) {
  var ground = Batch.new(@stride, @comparisons)
  var remaining = [Remaining { lanes: [0; block_size], rows: [0; block_size / 64] }; 2]
  var stretches = List<Stretch>(), heights = [Height(0); signature.longest_marked]
  @each_lineup(seed, start / tile_size, (end - @size) / tile_size + 1, (lineup, kind) => {
    ground.each_block(lineup, kind is :too_gentle, (edit block, offset) => {
      @sift(edit block, lineup, edit remaining, edit stretches)
      for stretch in stretches {
        origin = lineup.origins[stretch.lane] + offset
        from = max(stretch.start, start - origin)
        to = min(stretch.end, end - origin)
        if to - from < @size { continue }

        block.read_lane(stretch.lane, from, edit heights[..to - from])
        visit(origin + from, heights[..to - from])
      }
    })
  })
}

// Deals out the tiles numbered from..to, into lineups of one kind each.
inline fn Sieve.each_lineup(self, seed: u64, from: Int, to: Int, visit: fn(Lineup, Kind)) {
  var lineups = [Lineup.new(); Kind.all.size]
  terrain.each_tile(seed, from, to, (index, tile, following) => {
    kind = @kind_of(tile)
    edit lineup = lineups[Int(kind)]
    lineup.add(index * tile_size, tile, following)
    if lineup.size == lane_count {
      visit(lineup, kind)
      lineup.clear()
    }
  })

  for kind in Kind.all {
    if lineups[Int(kind)].size > 0 { visit(lineups[Int(kind)], kind) }
  }
}

inline fn Sieve.kind_of(self, tile: Tile) -> Kind {
  if tile.sharpest_turn() < @sharpest_turn {
    :too_gentle
  } else if tile.rock_size == 0 {
    :bare
  } else {
    :rocky
  }
}

// Lists the stretches of a block that have a window left in them.
inline fn Sieve.sift(
  self,
  edit block: Batch,
  lineup: Lineup,
  edit remaining: [Remaining; 2],
  edit stretches: List<Stretch>,
) {
  for shift, plan in @plans { plan.rule_out(edit block, lineup, edit remaining[shift]) }

  // Windows that overlap go into one stretch, so that the scan reads their points only once.
  var ends = [u16(0); lane_count], latest = [u16(0); lane_count]
  stretches.clear()
  for word in 0..block_size / 64 {
    each_bit(remaining[0].rows[word] | remaining[1].rows[word], bit => {
      row = 64 * word + bit
      for shift in 0..@stride {
        start = row * @stride + shift
        each_bit(remaining[shift].lanes[row], lane => {
          if start < ends[lane] and stretches[latest[lane]].can_reach(start + @size) {
            stretches[latest[lane]].end = start + @size
          } else {
            latest[lane] = u16(stretches.size)
            stretches.push(Stretch { lane, start, end: start + @size })
          }

          ends[lane] = u16(start + @size)
        })
      }
    })
  }
}

inline fn Stretch.can_reach(self, end: Size) -> Bool { end - @start <= signature.longest_marked }

simd fn Plan.rule_out(self, edit block: Batch, lineup: Lineup, edit remaining: Remaining) {
  var lanes = [[Lanes((u64(1) << lineup.size) - 1); 16]; block_size / 16]
  for check in @checks {
    verdicts = block.verdicts[check.comparison][check.offset..][..block_size]
    flip = if check.has_to_hold { 0 } else { Lanes.max_value() }
    for part in 0..block_size / 16 {
      for at in 0..16 { lanes[part][at] &= verdicts[16 * part + at] ^ flip }
    }
  }

  var words = [u64(0); block_size / 64]
  for part in 0..block_size / 16 {
    for at in 0..16 { remaining.lanes[16 * part + at] = lanes[part][at] }
    words[part / 4] |= u64(masks.bitmask_x16(at => lanes[part][at] != 0)) << (16 * (part % 4))
  }

  remaining.rows = words

  // Each gap is drawn for all the windows before the next, so that no branch depends on a height.
  for gap in @gaps {
    var any_left: u64 = 0
    for word in 0..block_size / 64 {
      var kept: u64 = 0
      each_bit(remaining.rows[word], bit => {
        row = 64 * word + bit
        point = block.draw_gap(lineup, row + gap.after)
        floor = block.rows[row + gap.floor.row]
        ceiling = block.rows[row + gap.ceiling.row]
        remaining.lanes[row] &= gap.lanes_allowed(point, floor, ceiling)
        kept |= u64(remaining.lanes[row] != 0) << bit
      })

      remaining.rows[word] = kept
      any_left |= kept
    }

    if any_left == 0 { break }
  }
}

// These are depths, so a point that is higher has a smaller one.
inline fn Gap.lanes_allowed(self, point: Row, floor: Row, ceiling: Row) -> Lanes {
  masks.bitmask_x32(lane => {
    (point[lane].saturating_add(@floor.clearance) <= floor[lane])
      & (ceiling[lane].saturating_add(@ceiling.clearance) <= point[lane])
  })
}

inline fn each_bit(mask: u64, visit: fn(masks.Lane64)) {
  var rest = mask
  while rest != 0 {
    visit(masks.first_set_bit(rest))
    rest = masks.clear_first_set_bit(rest)
  }
}
