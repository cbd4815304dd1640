// Picks out the few stretches of a ridge that are worth scanning for a signature.
//
// The sieve only rules windows out, 32 at a time, by comparing points that the signature puts next
// to each other in rank. What's left goes to the scan in signature.stet, which finds the matches.
import masks
import ./batch { Batch, Comparison, Lanes, Lineup, block_size }
import ./rows { Lane, lane_count }
import ./signature { Height }
import ./terrain { Tile, tile_size }

// The sieve looks at no more than this many points at the start of a signature.
pub const most_points = batch.group_size + 1

// One of the sieve's comparisons has to hold this many rows into the window.
type Check { comparison: Size, offset: Int where 0 <= it <= batch.group_size }

pub type Sieve {
  pub readonly size: Size,

  // Pairs of points that are equally far apart often need the same comparison, and share it.
  comparisons: List<Comparison>,
  checks: List<Check>,
} where 0 < size <= most_points

// The rows start..end of one lane.
type Stretch { lane: Lane, start: Size, end: Size }

pub fn Sieve.new(signature: [Height]) -> Sieve {
  require signature.size > 0

  heights = signature.first_items(most_points)
  by_rank = List.filled_by(heights.size, at => at).sorted_by(at => heights[at])
  var comparisons = List<Comparison>(), checks = List<Check>()
  for rank in 1..by_rank.size {
    earlier = min(by_rank[rank - 1], by_rank[rank])
    later = max(by_rank[rank - 1], by_rank[rank])
    comparison = Comparison { lag: later - earlier, order: order(heights[later], heights[earlier]) }
    index = comparisons.find(comparison) else comparisons.size
    if index == comparisons.size { comparisons.push(comparison) }
    checks.push(Check { comparison: index, offset: later })
  }

  Sieve { size: heights.size, comparisons, checks }
}

fn order(height: Height, other: Height) -> batch.Order {
  if height < other { :lower } else if height > other { :higher } else { :level }
}

// Passes on stretches of the points in start..end, in no particular order, with where each begins.
// A window there that ranks like the signature's first `size` points is wholly inside exactly one.
pub fn Sieve.each_stretch(self, seed: u64, start: Size, end: Size, visit: fn(Size, [Height])) {
  var ground = Batch.new(@comparisons)
  var stretches = List<Stretch>(), heights = List<Height>()
  each_lineup(seed, start / tile_size, (end - @size) / tile_size + 1, lineup => {
    ground.each_block(lineup, (edit block, offset) => {
      @sift(block, Lanes((u64(1) << lineup.size) - 1), edit stretches)
      for stretch in stretches {
        origin = lineup.origins[stretch.lane] + offset
        from = max(stretch.start, start - origin)
        to = min(stretch.end, end - origin)
        if to - from < @size { continue }

        heights.clear()
        for row in block.rows[from..to] { heights.push(rows.height_at(row[stretch.lane])) }
        visit(origin + from, heights)
      }
    })
  })
}

// Deals out the tiles numbered from..to. A tile with no rocks is half the work, as long as it's in
// a lineup that has none.
inline fn each_lineup(seed: u64, from: Int, to: Int, visit: fn(Lineup)) {
  var lineups = [Lineup.new(); 2], tile = Tile.new(seed, from)
  for index in from..to {
    following = Tile.new(seed, index + 1)
    edit lineup = lineups[Int(tile.rock_size != 0)]
    lineup.add(index * tile_size, tile, following)
    if lineup.size == lane_count {
      visit(lineup)
      lineup.clear()
    }

    tile = following
  }

  for lineup in lineups {
    if lineup.size > 0 { visit(lineup) }
  }
}

// Lists the stretches of a block that have a window left in them.
simd fn Sieve.sift(self, block: Batch, in_use: Lanes, edit stretches: List<Stretch>) {
  var left = [[in_use; 16]; block_size / 16]
  for check in @checks {
    verdicts = block.verdicts[check.comparison][check.offset..][..block_size]
    for part in 0..block_size / 16 {
      for at in 0..16 { left[part][at] &= verdicts[16 * part + at] }
    }
  }

  var lanes_left = [Lanes(0); block_size], words = [u64(0); block_size / 64]
  for part in 0..block_size / 16 {
    for at in 0..16 { lanes_left[16 * part + at] = left[part][at] }
    words[part / 4] |= u64(masks.bitmask_x16(at => left[part][at] != 0)) << (16 * (part % 4))
  }

  // Windows that overlap go into one stretch, so that the scan reads their points only once.
  var ends = [u16(0); lane_count], latest = [u16(0); lane_count]
  stretches.clear()
  for word in 0..block_size / 64 {
    var starts = words[word]
    while starts != 0 {
      row = 64 * word + masks.first_set_bit(starts)
      starts = masks.clear_first_set_bit(starts)
      var lanes = u64(lanes_left[row])
      while lanes != 0 {
        lane = masks.first_set_bit(lanes)
        lanes = masks.clear_first_set_bit(lanes)
        if row < ends[lane] {
          stretches[latest[lane]].end = row + @size
        } else {
          latest[lane] = u16(stretches.size)
          stretches.push(Stretch { lane, start: row, end: row + @size })
        }

        ends[lane] = u16(row + @size)
      }
    }
  }
}
