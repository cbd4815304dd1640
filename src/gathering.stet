// Gathers the windows that remain in a block into stretches.
//
// Windows that overlap go into one stretch, so that the scan reads their points only once.
import ./batch { Batch, Lanes, Lineup, block_size }
import ./bits { take_first_bit }
import ./plan { Remaining, is_drawn }
import ./rows { Lane, lane_count }
import ./signature

part proofs/gathering

// The points start..end of one lane of a block.
pub data Stretch { lane: Lane, start: Size, end: Size }

pub spec fn Stretch.holds(self, lane: Int, start: Int, size: Int) -> Bool {
  @lane == lane and @start <= start <= @end - size
}

pub spec fn times_held(stretches: [Stretch], lane: Int, start: Int, size: Int) -> Int {
  stretches.count(stretch => stretch.holds(lane, start, size))
}

// Its windows all start in the block, and its points are all drawn.
pub spec fn Stretch.is_ready(self, block: Batch, lineup: Lineup, size: Int) -> Bool {
  @lane < lineup.size
    and @end - size < block.points_in(block_size)
    and is_drawn(block, lineup, @start, @end)
}

// The lanes in which the window that starts at this point of the block remains.
pub spec fn lanes_left(remaining: [Remaining; 2], stride: Int, start: Int) -> Lanes {
  opaque
  (shift, row) = if stride == 1 { (0, start) } else { (start % 2, start / 2) }
  if start >= 0 and row < block_size { remaining[shift].lanes[row] } else { 0 }
}

pub inline fn gather(
  block: Batch,
  lineup: ProofOnly<Lineup>,
  remaining: [Remaining; 2],
  size: Size,
  edit stretches: List<Stretch>,
) {
  spec sifted = Sifted { block, lineup, remaining, size }
  proved require sifted.is_valid()

  // Each window that remains is in exactly one stretch.
  claim every lane in 0..lane_count {
    every start in 0..2 * block_size {
      if has_bit(lanes_left(remaining, block.stride, start), lane) {
        times_held(stretches, lane, start, size) == 1
      }
    }
  }

  claim every stretch in stretches { stretch.is_ready(block, lineup, size) }

  var latest = Latest {}
  stretches.clear()
  for word in 0..block_size / 64 {
    invariant sifted.is_gathered(stretches, latest, block.points_in(64 * word))

    spec rows_left = remaining[0].rows[word] | remaining[1].rows[word]
    spec var next = 0
    var rest = remaining[0].rows[word] | remaining[1].rows[word]
    while rest != 0 {
      invariant every bit in 0..64 {
        has_bit(rest, bit) == (bit >= next and has_bit(rows_left, bit))
      }

      // The rows before `next` are done.
      invariant sifted.is_gathered(stretches, latest, block.points_in(64 * word + next))

      bit = take_first_bit(edit rest)
      row = 64 * word + bit
      proof sifted.skips_rows(stretches, latest, word, next, bit)
      for shift in 0..block.stride {
        invariant sifted.is_gathered(stretches, latest, block.points_in(row) + shift)

        start = row * block.stride + shift
        latest.add_all(proof_only(sifted), remaining[shift].lanes[row], start, size, edit stretches)
      }

      spec next = bit + 1
    }

    proof sifted.skips_rows(stretches, latest, word, next, 64)
  }
}

// Each lane's latest stretch: where it is in the list, and where it ends, or 0 if there's none.
type Latest {
  places: [u16; lane_count] = [0; lane_count],
  ends: [u16; lane_count] = [0; lane_count],
}

inline fn Latest.add_all(
  edit self,
  sifted: ProofOnly<Sifted>,
  lanes: Lanes,
  start: Size,
  size: Size,
  edit stretches: List<Stretch>,
) {
  proved require sifted.is_valid(), sifted.size == size, lanes == sifted.lanes(start)
  proved require start < sifted.block.points_in(block_size),
    sifted.is_gathered(stretches, self, start)
  claim sifted.is_gathered(stretches, self, start + 1)

  var rest = u64(lanes)
  while rest != 0 {
    invariant @is_for(stretches, size),
      sifted.are_ready(stretches),
      sifted.holds_all(stretches, start)
    invariant every lane in 0..64 {
      if has_bit(rest, lane) { has_bit(lanes, lane) }
    }

    invariant every lane in 0..lane_count {
      if has_bit(lanes, lane) and not has_bit(rest, lane) {
        times_held(stretches, lane, start, size) == 1 and @ends[lane] == start + size
      } else {
        @ends[lane] < start + size
      }
    }

    lane = take_first_bit(edit rest)
    @add(sifted, Stretch { lane, start, end: start + size }, edit stretches)
  }
}

// Adds one window, which starts after any other of its lane.
inline fn Latest.add(
  edit self,
  sifted: ProofOnly<Sifted>,
  window: Stretch,
  edit stretches: List<Stretch>,
) {
  spec size = sifted.size
  proved require window.end == window.start + size, @ends[window.lane] < window.end
  proved require @is_for(stretches, size), sifted.are_ready(stretches), sifted.is_ready(window)
  claim @is_for(stretches, size), sifted.are_ready(stretches)
  claim every lane in 0..lane_count {
    @ends[lane] == if lane == window.lane { window.end } else { Int((old @ends)[lane]) }
  }

  claim times_held(stretches, window.lane, window.start, size) == 1
  claim every lane in 0..lane_count {
    every start in 0..2 * block_size {
      if times_held(old stretches, lane, start, size) == 1 {
        times_held(stretches, lane, start, size) == 1
      }
    }
  }

  place = @places[window.lane]
  if window.start < @ends[window.lane]
      and window.end - stretches[place].start <= signature.longest_marked {
    stretches[place].end = window.end
  } else {
    @places[window.lane] = u16(stretches.size)
    stretches.push(window)
  }

  @ends[window.lane] = u16(window.end)
}
