// Picks out the few stretches of a ridge that are worth scanning for a signature.
//
// The sieve only rules windows out, 32 at a time, by comparing points that the signature puts next
// to each other in rank. What's left goes to the scan in signature.stet, which finds the matches.
import masks
import ./batch { Batch, Lane, Lineup, block_size, group_size, groups_per_block, lane_count }
import ./signature { Height }
import ./terrain { Tile, tile_size }

// The sieve looks at no more than this many points at the start of a signature.
pub const most_points = batch.overhang

// One bit for each lane.
type Lanes = u32

// Two points, by how far they are from the start of a group. `low` has to be lower than `high`, or
// else level with it.
type Pair { low: Offset, high: Offset, is_level: Bool }
type Offset = Int where 0 <= it < group_size + most_points

// The lanes in which a pair is in order, for each group of a block and its overhang.
type Verdicts = [Lanes; groups_per_block + 2]

// One of the sieve's pairs, moved along by a number of groups.
type Check { pair: Size, groups_on: Int where 0 <= it <= 2 }

pub type Sieve {
  pub readonly size: Size,

  // Windows that start at different points often need the same pair, and it's compared only once.
  pairs: List<Pair>,

  // A window's phase is where it starts within its group. These are the checks for each phase.
  checks: List<List<Check>>,
} where 0 < size <= most_points and checks.size == group_size

// The rows start..end of one lane.
type Stretch { lane: Lane, start: Size, end: Size }

// Scratch space, which is kept from one block to the next.
type Workspace {
  verdicts: List<Verdicts>,
  stretches: List<Stretch> = [],
  heights: List<Height> = [],
}

pub fn Sieve.new(signature: [Height]) -> Sieve {
  require signature.size > 0

  heights = signature.first_items(most_points)
  by_rank = List.filled_by(heights.size, at => at).sorted_by(at => heights[at])
  var pairs = List<Pair>(), checks = List.filled(group_size, List<Check>())
  for phase in 0..group_size {
    for rank in 1..by_rank.size {
      (low, high) = (by_rank[rank - 1], by_rank[rank])
      groups_on = (phase + min(low, high)) / group_size
      shift = phase - groups_on * group_size
      pair = Pair { low: low + shift, high: high + shift, is_level: heights[low] == heights[high] }
      index = pairs.find(pair) else pairs.size
      if index == pairs.size { pairs.push(pair) }
      checks[phase].push(Check { pair: index, groups_on })
    }
  }

  Sieve { size: heights.size, pairs, checks }
}

// Passes on stretches of the points in start..end, in no particular order, with where each begins.
// A window there that ranks like the signature's first `size` points is wholly inside exactly one.
pub fn Sieve.each_stretch(self, seed: u64, start: Size, end: Size, visit: fn(Size, [Height])) {
  var ground = Batch.new()
  var work = Workspace { verdicts: List.filled(@pairs.size, [0; groups_per_block + 2]) }
  each_lineup(seed, start / tile_size, (end - @size) / tile_size + 1, lineup => {
    ground.each_block(lineup, (edit block, offset) => {
      @sift(block, Lanes((u64(1) << lineup.size) - 1), edit work)
      for stretch in work.stretches {
        origin = lineup.origins[stretch.lane] + offset
        from = max(stretch.start, start - origin)
        to = min(stretch.end, end - origin)
        if to - from < @size { continue }

        work.heights.clear()
        for row in block.rows[from..to] { work.heights.push(batch.height_at(row[stretch.lane])) }
        visit(origin + from, work.heights)
      }
    })
  })
}

// Deals out the tiles numbered from..to. A tile with no rocks is half the work, as long as it's in
// a lineup that has none.
inline fn each_lineup(seed: u64, from: Int, to: Int, visit: fn(Lineup)) {
  var lineups = [Lineup.new(); 2], tile = Tile.new(seed, from)
  for index in from..to {
    following = Tile.new(seed, index + 1)
    edit lineup = lineups[Int(tile.rock_size != 0)]
    lineup.add(index * tile_size, tile, following)
    if lineup.size == lane_count {
      visit(lineup)
      lineup.clear()
    }

    tile = following
  }

  for lineup in lineups {
    if lineup.size > 0 { visit(lineup) }
  }
}

// Lists the stretches of a block that have a window left in them.
simd fn Sieve.sift(self, block: Batch, in_use: Lanes, edit work: Workspace) {
  for index, pair in @pairs { compare(block, pair, edit work.verdicts[index]) }

  var left = [[Lanes(0); groups_per_block]; group_size], phases_left = [u8(0); groups_per_block]
  for phase in 0..group_size {
    var lanes = [in_use; groups_per_block]
    for check in @checks[phase] {
      verdicts = work.verdicts[check.pair]
      for group in 0..groups_per_block { lanes[group] &= verdicts[group + check.groups_on] }
    }

    left[phase] = lanes
    for group in 0..groups_per_block {
      phases_left[group] |= if lanes[group] != 0 { u8(1) << phase } else { 0 }
    }
  }

  // Windows that overlap go into one stretch, so that the scan reads their points only once.
  var ends = [u16(0); lane_count], latest = [u16(0); lane_count]
  work.stretches.clear()
  for first_row in 0..block_size by 64 {
    var rows = phases_left.load_le64(first_row / group_size)
    while rows != 0 {
      row = first_row + masks.first_set_bit(rows)
      rows = masks.clear_first_set_bit(rows)
      var lanes = u64(left[row % group_size][row / group_size])
      while lanes != 0 {
        lane = masks.first_set_bit(lanes)
        lanes = masks.clear_first_set_bit(lanes)
        if row < ends[lane] {
          work.stretches[latest[lane]].end = row + @size
        } else {
          latest[lane] = u16(work.stretches.size)
          work.stretches.push(Stretch { lane, start: row, end: row + @size })
        }

        ends[lane] = u16(row + @size)
      }
    }
  }
}

inline fn compare(block: Batch, pair: Pair, edit verdicts: Verdicts) {
  count = (block.rows.size - max(pair.low, pair.high)).ceil_div(group_size)
  if pair.is_level {
    for group in 0..count {
      low = block.rows[group * group_size + pair.low]
      high = block.rows[group * group_size + pair.high]
      verdicts[group] = masks.bitmask_x32(lane => low[lane] == high[lane])
    }
  } else {
    for group in 0..count {
      low = block.rows[group * group_size + pair.low]
      high = block.rows[group * group_size + pair.high]
      verdicts[group] = masks.bitmask_x32(lane => low[lane] > high[lane])
    }
  }
}
