// Which matches the sieve has yet to pass on, and why each belongs to just one block.
part of sieve

spec fn are_plans_for(
  heights: [Height],
  stride: Stride,
  made: [Comparison],
  plans: [Plan],
) -> Bool {
  every shift, each in plans {
    each.heights == heights and each.stride == stride and each.shift == shift and each.fits(made)
  }
}

spec fn times_waiting(lineups: Lineups, at: Int) -> Int {
  Int(lineups[0].covers(at)) + Int(lineups[1].covers(at)) + Int(lineups[2].covers(at))
}

spec fn Sieve.are_waiting(self, lineups: Lineups, seed: u64, limit: Int) -> Bool {
  every lineup in lineups { lineup.seed == seed and lineup.is_before(limit) }
    and @is_too_gentle(lineups[Int(Kind.too_gentle)])
}

spec fn Sieve.is_too_gentle(self, lineup: Lineup) -> Bool {
  every lane in 0..lineup.size { @is_gentle_at(lineup.seed, lineup.origins[lane]) }
}

spec fn Sieve.is_gentle_at(self, seed: u64, origin: Int) -> Bool {
  opaque
  terrain.tile_at(seed, origin / tile_size).sharpest_turn() < @sharpest_turn
}

// How many of the stretches of the block at `offset` hold the window at this point of the ridge.
spec fn Sieve.times_placed(
  self,
  stretches: [Stretch],
  lineup: Lineup,
  offset: Int,
  at: Int,
) -> Int {
  opaque
  stretches.count(each => each.holds(each.lane, at - lineup.origins[each.lane] - offset, @size))
}

// A match belongs to the one tile and the one block that it starts in.
proof fn Sieve.block_holds_its_own(
  self,
  block: Batch,
  lineup: Lineup,
  stretches: [Stretch],
  at: Size,
) {
  require block.has_block(lineup), @has_sifted(block, lineup, stretches)
  require is_match(@heights, lineup.seed, at)
  claim @times_placed(stretches, lineup, block.offset(), at)
    == Int(lineup.covers(at) and block.offset() <= at % tile_size < block.next_offset())

  spec origin = at - at % tile_size
  spec offset = block.offset()
  spec start = at % tile_size - offset
  prove every each in stretches {
    if each.holds(each.lane, at - lineup.origins[each.lane] - offset, @size) {
      each.lane < lineup.size
        and lineup.origins[each.lane] == origin
        and 0 <= start < block.points_in(block_size)
    }
  }

  if lineup.origins[..lineup.size].find(origin) is some(lane)
      and 0 <= start < block.points_in(block_size) {
    prove times_held(stretches, lane, start, @size) == 1
  }
}

// A match that starts in a tile that is too gentle for it starts in that tile's last block.
proof fn Sieve.gentle_matches_run_on(self, lineup: Lineup) {
  require @is_too_gentle(lineup)
  claim every at: Size {
    if is_match(@heights, lineup.seed, at) and lineup.covers(at) {
      at % tile_size + @size > tile_size
    }
  }
}

spec fn Sieve.can_use(self, block: Batch) -> Bool {
  block.stride == @stride and block.comparisons == @comparisons
}

// Each match that starts in the block is in exactly one of the stretches.
spec fn Sieve.has_sifted(self, block: Batch, lineup: Lineup, stretches: [Stretch]) -> Bool {
  every stretch in stretches { stretch.is_ready(block, lineup, @size) }
    and every lane in 0..lineup.size {
      every start in 0..block.points_in(block_size) {
        if terrain.is_match(@heights, lineup.seed, lineup.origins[lane] + block.offset() + start) {
          times_held(stretches, lane, start, @size) == 1
        }
      }
    }
}
