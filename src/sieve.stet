// Picks out the few stretches of a ridge that are worth scanning for a signature.
//
// The sieve only rules windows out, 32 at a time, by comparing points that the signature puts next
// to each other in rank. What's left goes to the scan in signature.stet, which finds the matches.
//
// Most of the time goes on drawing points. If the signature is long enough, every other point rules
// out nearly every window, so the points in the gaps are drawn only for the windows that remain.
import ./batch { Batch, Comparison, Lineup, Stride, block_size }
import ./plan { Plan, Remaining }
import ./rows { lane_count }
import ./signature { Height }
import ./gathering { Stretch, times_held }
import ./terrain { Tile, tile_size }
import ./turns

// The sieve looks at no more than this many points at the start of a signature.
pub const most_points = 2 * batch.group_size

// A window of this size has five points on rows, however it lies. With only four, so many windows
// get through that drawing their gaps costs more than drawing them all.
const fewest_points_to_skip = 10

pub type Sieve {
  pub readonly heights: ProofOnly<List<Height>>,
  pub readonly size: Size,
  stride: Stride,

  // However a window lies, one of its odd points has to turn at least this sharply to match.
  sharpest_turn: Int,

  // Pairs of points that are equally far apart often need the same comparison, and share it.
  comparisons: List<Comparison>,
  plans: List<Plan>,
} where 0 < size <= most_points and plans.size == stride
  claim @heights.size == @size, turns.needs_turn(@heights, @sharpest_turn)
  claim are_plans_for(@heights, @stride, @comparisons, @plans)

spec fn are_plans_for(
  heights: [Height],
  stride: Stride,
  made: [Comparison],
  plans: [Plan],
) -> Bool {
  every shift, each in plans {
    each.heights == heights and each.stride == stride and each.shift == shift and each.fits(made)
  }
}

// A bare tile is little over half the work of a rocky one, as long as its whole lineup is bare. One
// that is too gentle for the signature can only have a match that runs on into the following tile.
type Kind = rocky | bare | too_gentle

pub fn Sieve.new(scribble: [Height]) -> Sieve {
  require scribble.size > 0
  claim result.heights == scribble.first_items(most_points)

  heights = scribble.first_items(most_points)
  stride = if heights.size < fewest_points_to_skip { 1 } else { 2 }
  var comparisons = List<Comparison>()
  var plans: List<Plan> = [Plan.new(heights, stride, 0, edit comparisons)]
  if stride == 2 { plans.push(Plan.new(heights, stride, 1, edit comparisons)) }
  sharpest_turn = turns.needed_by(heights)
  Sieve {
    heights: proof_only(heights),
    size: heights.size,
    stride,
    sharpest_turn,
    comparisons,
    plans,
  }
}

// Passes on stretches of the points in start..end, in no particular order, with where each begins.
// A window there that ranks like the signature's first `size` points is wholly inside exactly one.
// None is longer than `signature.longest_marked`.
pub fn Sieve.each_stretch(self, seed: u64, start: Size, end: Size, visit: fn(Size, [Height])) {
  require start + @size <= end

  var block = Batch.new(@stride, @comparisons)
  var remaining = [Remaining.new(); 2]
  var stretches = List<Stretch>(), heights = [Height(0); signature.longest_marked]
  @each_lineup(seed, start / tile_size, (end - @size) / tile_size + 1, (lineup, kind) => {
    block.begin(lineup, kind is :too_gentle)
    while block.next_offset() < tile_size {
      block.draw_next_block(lineup)
      @sift(edit block, lineup, edit remaining, edit stretches)
      for stretch in stretches {
        origin = lineup.origins[stretch.lane] + block.offset()
        from = max(stretch.start, start - origin)
        to = min(stretch.end, end - origin)
        if to - from < @size { continue }

        block.read_lane(lineup, stretch.lane, from, edit heights[..to - from])
        visit(origin + from, heights[..to - from])
      }
    }
  })
}

// Deals out the tiles numbered from..to, into lineups of one kind each.
inline fn Sieve.each_lineup(self, seed: u64, from: Int, to: Int, visit: fn(Lineup, Kind)) {
  var lineups = [Lineup.new(seed); Kind.all.size]
  terrain.each_tile(seed, from, to, (index, tile, following) => {
    kind = @kind_of(tile)
    edit lineup = lineups[Int(kind)]
    lineup.add(index * tile_size, tile, following)
    if lineup.size == lane_count {
      visit(lineup, kind)
      lineup.clear()
    }
  })

  for kind in Kind.all {
    if lineups[Int(kind)].size > 0 { visit(lineups[Int(kind)], kind) }
  }
}

inline fn Sieve.kind_of(self, tile: Tile) -> Kind {
  if tile.sharpest_turn() < @sharpest_turn {
    :too_gentle
  } else if tile.rock_size == 0 {
    :bare
  } else {
    :rocky
  }
}

// Lists the stretches of a block that have a window left in them.
inline fn Sieve.sift(
  self,
  edit block: Batch,
  lineup: Lineup,
  edit remaining: [Remaining; 2],
  edit stretches: List<Stretch>,
) {
  proved require block.has_block(lineup), @can_use(block)
  claim block.extends(old block, lineup), @has_sifted(block, lineup, stretches)

  @plans[0].rule_out(edit block, lineup, edit remaining[0])
  spec halfway = block
  if @stride == 2 { @plans[1].rule_out(edit block, lineup, edit remaining[1]) }
  prove every start in 0..2 * block_size {
    if plan.is_drawn(halfway, lineup, start, start + @size) {
      plan.is_drawn(block, lineup, start, start + @size)
    }
  }

  prove every start in 0..2 * block_size {
    if gathering.lanes_left(remaining, @stride, start) != 0 {
      plan.is_drawn(block, lineup, start, start + @size)
    }
  } by {
    unfold gathering.lanes_left(remaining, @stride, start)
    cases @stride == 1, start % 2 == 0
  }

  prove every lane in 0..lineup.size {
    every start in 0..block.points_in(block_size) {
      if terrain.is_match(@heights, lineup.seed, lineup.origins[lane] + block.offset() + start) {
        has_bit(gathering.lanes_left(remaining, @stride, start), lane)
      }
    }
  } by {
    unfold gathering.lanes_left(remaining, @stride, start)
    cases @stride == 1, start % 2 == 0
  }

  gathering.gather(block, proof_only(lineup), remaining, @size, edit stretches)
}

spec fn Sieve.can_use(self, block: Batch) -> Bool {
  block.stride == @stride and block.comparisons == @comparisons
}

// Each match that starts in the block is in exactly one of the stretches.
spec fn Sieve.has_sifted(self, block: Batch, lineup: Lineup, stretches: [Stretch]) -> Bool {
  every stretch in stretches { stretch.is_ready(block, lineup, @size) }
    and every lane in 0..lineup.size {
      every start in 0..block.points_in(block_size) {
        if terrain.is_match(@heights, lineup.seed, lineup.origins[lane] + block.offset() + start) {
          times_held(stretches, lane, start, @size) == 1
        }
      }
    }
}
