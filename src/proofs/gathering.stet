// What has been gathered so far.
part of gathering

spec fn Latest.is_for(self, stretches: [Stretch], size: Int) -> Bool {
  opaque
  every stretch in stretches { stretch.start + size <= stretch.end <= @ends[stretch.lane] }
    and every lane in 0..lane_count {
      @ends[lane] == 0
        or (stretches.get(@places[lane]) is some(last)
          and last.lane == lane
          and last.end == @ends[lane])
    }
}

// A block, and the windows of this size that its plans have left.
spec data Sifted { block: Batch, lineup: Lineup, remaining: [Remaining; 2], size: Int }

spec fn Sifted.lanes(self, start: Int) -> Lanes { lanes_left(@remaining, @block.stride, start) }

spec fn Sifted.is_valid(self) -> Bool {
  @size > 0
    and every shift in 0..@block.stride { @remaining[shift].is_tidy(@lineup.size) }
    and every start in 0..2 * block_size {
      if @lanes(start) != 0 { is_drawn(@block, @lineup, start, start + @size) }
    }
}

spec fn Sifted.is_ready(self, stretch: Stretch) -> Bool { stretch.is_ready(@block, @lineup, @size) }

spec fn Sifted.are_ready(self, stretches: [Stretch]) -> Bool {
  every stretch in stretches { @is_ready(stretch) }
}

spec fn Sifted.holds_all(self, stretches: [Stretch], limit: Int) -> Bool {
  every lane in 0..lane_count {
    every start in 0..limit {
      if has_bit(@lanes(start), lane) { times_held(stretches, lane, start, @size) == 1 }
    }
  }
}

// The windows that start before `limit` have been gathered, and no others.
spec fn Sifted.is_gathered(self, stretches: [Stretch], latest: Latest, limit: Int) -> Bool {
  opaque
  latest.is_for(stretches, @size)
    and @are_ready(stretches)
    and @holds_all(stretches, limit)
    and every end in latest.ends { end < limit + @size }
}

// Rows whose bits aren't set have nothing to gather.
proof fn Sifted.skips_rows(
  self,
  stretches: [Stretch],
  latest: Latest,
  word: Size,
  from: Size,
  to: Size,
) {
  require @is_valid(), word < block_size / 64, from <= to <= 64
  require every bit in from..to {
    not has_bit(@remaining[0].rows[word] | @remaining[1].rows[word], bit)
  }

  require @is_gathered(stretches, latest, @block.points_in(64 * word + from))
  claim @is_gathered(stretches, latest, @block.points_in(64 * word + to))

  prove every row in 64 * word + from..64 * word + to {
    @remaining[0].lanes[row] == 0 and (@block.stride == 1 or @remaining[1].lanes[row] == 0)
  } by {
    prove not has_bit(@remaining[0].rows[word] | @remaining[1].rows[word], row % 64)
  }
}
