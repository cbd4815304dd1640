// Picks out the few stretches of a ridge that are worth scanning for a signature.
//
// The sieve only rules windows out, 32 at a time, by comparing points that the signature puts next
// to each other in rank. What's left goes to the scan in signature.stet, which finds the matches.
//
// Most of the time goes on drawing points. If the signature is long enough, every other point rules
// out nearly every window, so the points in the gaps are drawn only for the windows that remain.
import ./batch { Batch, Comparison, Lineup, Stride, block_size }
import ./gathering { Stretch, times_held }
import ./goals { Goal }
import ./intervals { Interval }
import ./plan { Plan, Remaining }
import ./rows { lane_count }
import ./signature { Height }
import ./terrain { Tile, is_match, tile_size }
import ./turns

part proofs/sieve

// The sieve looks at no more than this many points at the start of a signature.
pub const most_points = 2 * batch.group_size

// A window of this size has five points on rows, however it lies. With only four, so many windows
// get through that drawing their gaps costs more than drawing them all.
const fewest_points_to_skip = 10

pub type Sieve {
  pub readonly heights: ProofOnly<List<Height>>,
  pub readonly size: Size,
  stride: Stride,

  // However a window lies, one of its odd points has to turn at least this sharply to match.
  sharpest_turn: Int,

  // Pairs of points that are equally far apart often need the same comparison, and share it.
  comparisons: List<Comparison>,
  plans: List<Plan>,
} where 0 < size <= most_points and plans.size == stride
  claim @heights.size == @size, turns.needs_turn(@heights, @sharpest_turn)
  claim are_plans_for(@heights, @stride, @comparisons, @plans)

// A bare tile is little over half the work of a rocky one, as long as its whole lineup is bare. One
// that is too gentle for the signature can only have a match that runs on into the following tile.
type Kind = rocky | bare | too_gentle

pub fn Sieve.new(scribble: [Height]) -> Sieve {
  require scribble.size > 0
  claim result.heights == scribble.first_items(most_points)

  heights = scribble.first_items(most_points)
  stride = if heights.size < fewest_points_to_skip { 1 } else { 2 }
  var comparisons = List<Comparison>()
  var plans: List<Plan> = [Plan.new(heights, stride, 0, edit comparisons)]
  if stride == 2 { plans.push(Plan.new(heights, stride, 1, edit comparisons)) }
  sharpest_turn = turns.needed_by(heights)
  Sieve {
    heights: proof_only(heights),
    size: heights.size,
    stride,
    sharpest_turn,
    comparisons,
    plans,
  }
}

// Takes the stretches that get through a sieve.
pub trait Receiver {
  spec goal(self) -> Goal

  // How many of the stretches so far held the match that starts here.
  spec times_given(self, start: Size) -> Int

  // No stretch is longer than `signature.longest_marked`.
  receive(edit self, origin: Size, heights: [Height])
    proved require terrain.is_ground(@goal().seed, origin, heights)
    proved require origin + heights.size <= Size.largest()
    claim @goal() == (old self).goal()
    claim every start: Size {
      if @goal().is_at(start) {
        @times_given(start)
          == (old self).times_given(start)
            + Int(origin <= start <= origin + heights.size - @goal().heights.size)
      }
    }
}

// Passes on stretches of the real ground in start..end, in no particular order.
pub fn Sieve.pass<R: Receiver + Owned>(self, seed: u64, start: Size, end: Size, edit receiver: R) {
  spec goal = Goal { heights: @heights, seed }
  require start + @size <= end
  proved require receiver.goal() == goal
  claim receiver.goal() == goal

  // A match there is wholly inside exactly one of them, and a match elsewhere is in none.
  claim every at: Size {
    if goal.is_at(at) {
      receiver.times_given(at) == (old receiver).times_given(at) + Int(start <= at <= end - @size)
    }
  }

  var work = Work { block: Batch.new(@stride, @comparisons) }
  var lineups = [Lineup.new(seed); Kind.all.size]
  interval = Interval { start, end }
  (first, last) = (start / tile_size, (end - @size) / tile_size)
  var walk = terrain.Walk.new(seed, first)

  // The tiles are dealt out into lineups of one kind each.
  for index in first..last + 1 {
    invariant walk.index == index, walk.seed == seed, receiver.goal() == goal, @can_use(work.block)
    invariant every at: Size {
      if goal.is_at(at) {
        receiver.times_given(at)
          == (old receiver).times_given(at)
            + if interval.holds(at, @size) {
              Int(at < index * tile_size) - times_waiting(lineups, at)
            } else {
              0
            }
      }
    }

    kind = @kind_of(walk.tile)
    @deal(walk, kind, edit lineups)
    if lineups[Int(kind)].size == lane_count {
      @empty(edit lineups, kind, interval, edit work, edit receiver)
    }

    walk.step()
  }

  @empty(edit lineups, :rocky, interval, edit work, edit receiver)
  @empty(edit lineups, :bare, interval, edit work, edit receiver)
  @empty(edit lineups, :too_gentle, interval, edit work, edit receiver)
  prove every at: Size { times_waiting(lineups, at) == 0 }
}

// One for each kind of tile.
type Lineups = [Lineup; 3]

// The memory that one block after another is sifted in.
type Work {
  block: Batch,
  remaining: [Remaining; 2] = [Remaining.new(); 2],
  stretches: List<Stretch> = [],
  heights: [Height; signature.longest_marked] = [0; signature.longest_marked],
}

inline fn Sieve.deal(self, walk: terrain.Walk, kind: Kind, edit lineups: Lineups) {
  spec origin = walk.index * tile_size
  proved require kind == @kind_of(walk.tile), @are_waiting(lineups, walk.seed, origin)
  claim @are_waiting(lineups, walk.seed, origin + tile_size)
  claim every at: Size {
    times_waiting(lineups, at)
      == times_waiting(old lineups, at) + Int(origin <= at < origin + tile_size)
  }

  prove if kind is :too_gentle { @is_gentle_at(walk.seed, origin) }
  lineups[Int(kind)].add(walk.index * tile_size, walk.tile, walk.following)
}

// Sifts the tiles that are waiting in one of the lineups.
inline fn Sieve.empty<R: Receiver>(
  self,
  edit lineups: Lineups,
  kind: Kind,
  interval: Interval,
  edit work: Work,
  edit receiver: R,
) {
  spec goal = Goal { heights: @heights, seed: (old lineups)[Int(kind)].seed }
  proved require receiver.goal() == goal, @can_use(work.block)
  proved require @is_too_gentle(lineups[Int(Kind.too_gentle)])
  claim receiver.goal() == goal, @can_use(work.block)
  claim lineups[Int(kind)].size == 0, lineups[Int(kind)].seed == goal.seed
  claim every other in 0..3 {
    other == Int(kind) or identical(lineups[other], (old lineups)[other])
  }

  claim every at: Size {
    if goal.is_at(at) {
      receiver.times_given(at)
        == (old receiver).times_given(at)
          + if interval.holds(at, @size) {
            times_waiting(old lineups, at) - times_waiting(lineups, at)
          } else {
            0
          }
    }
  }

  edit lineup = lineups[Int(kind)]
  if lineup.size > 0 {
    @pass_lineup(lineup, kind is :too_gentle, interval, edit work, edit receiver)
  }

  lineup.clear()
}

fn Sieve.pass_lineup<R: Receiver>(
  self,
  lineup: Lineup,
  is_too_gentle: Bool,
  interval: Interval,
  edit work: Work,
  edit receiver: R,
) {
  spec goal = Goal { heights: @heights, seed: lineup.seed }
  proved require receiver.goal() == goal, @can_use(work.block)
  proved require not is_too_gentle or @is_too_gentle(lineup)
  claim receiver.goal() == goal, @can_use(work.block)
  claim every at: Size {
    if goal.is_at(at) {
      receiver.times_given(at)
        == (old receiver).times_given(at) + Int(interval.holds(at, @size) and lineup.covers(at))
    }
  }

  work.block.begin(lineup, is_too_gentle)
  proof if is_too_gentle { @gentle_matches_run_on(lineup) }
  while work.block.next_offset() < tile_size {
    invariant every at: Size {
      if goal.is_at(at) {
        receiver.times_given(at)
          == (old receiver).times_given(at) + Int(
            interval.holds(at, @size)
              and lineup.covers(at)
              and at % tile_size < work.block.next_offset()
          )
      }
    }

    decreases tile_size - work.block.next_offset()

    work.block.draw_next_block(lineup)
    @sift(edit work.block, lineup, edit work.remaining, edit work.stretches)
    @hand_over(work.block, lineup, work.stretches, interval, edit work.heights, edit receiver)
    prove every at: Size {
      if goal.is_at(at) {
        @times_placed(work.stretches, lineup, work.block.offset(), at) == Int(
          lineup.covers(at) and work.block.offset() <= at % tile_size < work.block.next_offset()
        )
      }
    } by {
      @block_holds_its_own(work.block, lineup, work.stretches, at)
    }
  }
}

// Passes on the parts of a block's stretches that are in the interval.
inline fn Sieve.hand_over<R: Receiver>(
  self,
  block: Batch,
  lineup: Lineup,
  stretches: [Stretch],
  interval: Interval,
  edit heights: [Height; signature.longest_marked],
  edit receiver: R,
) {
  spec goal = Goal { heights: @heights, seed: lineup.seed }
  proved require receiver.goal() == goal
  proved require every stretch in stretches { stretch.is_ready(block, lineup, @size) }
  claim receiver.goal() == goal
  claim every at: Size {
    if goal.is_at(at) {
      receiver.times_given(at)
        == (old receiver).times_given(at)
          + if interval.holds(at, @size) {
            @times_placed(stretches, lineup, block.offset(), at)
          } else {
            0
          }
    }
  }

  for done, stretch in stretches {
    invariant every at: Size {
      if goal.is_at(at) {
        receiver.times_given(at)
          == (old receiver).times_given(at)
            + if interval.holds(at, @size) {
              @times_placed(stretches[..done], lineup, block.offset(), at)
            } else {
              0
            }
      }
    }

    origin = lineup.origins[stretch.lane] + block.offset()

    from = max(stretch.start, interval.start - origin)
    to = min(stretch.end, interval.end - origin)
    if to - from < @size { continue }

    block.read_lane(lineup, stretch.lane, from, edit heights[..to - from])
    receiver.receive(origin + from, heights[..to - from])
  }
}

inline fn Sieve.kind_of(self, tile: Tile) -> Kind {
  if tile.sharpest_turn() < @sharpest_turn {
    :too_gentle
  } else if tile.rock_size == 0 {
    :bare
  } else {
    :rocky
  }
}

// Lists the stretches of a block that have a window left in them.
inline fn Sieve.sift(
  self,
  edit block: Batch,
  lineup: Lineup,
  edit remaining: [Remaining; 2],
  edit stretches: List<Stretch>,
) {
  proved require block.has_block(lineup), @can_use(block)
  claim block.extends(old block, lineup), @has_sifted(block, lineup, stretches)

  @plans[0].rule_out(edit block, lineup, edit remaining[0])
  if @stride == 2 { @plans[1].rule_out(edit block, lineup, edit remaining[1]) }

  prove every start in 0..2 * block_size {
    if gathering.lanes_left(remaining, @stride, start) != 0 {
      plan.is_drawn(block, lineup, start, start + @size)
    }
  }

  prove every lane in 0..lineup.size {
    every start in 0..block.points_in(block_size) {
      if terrain.is_match(@heights, lineup.seed, lineup.origins[lane] + block.offset() + start) {
        has_bit(gathering.lanes_left(remaining, @stride, start), lane)
      }
    }
  }

  gathering.gather(block, proof_only(lineup), remaining, @size, edit stretches)
}
