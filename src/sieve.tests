import ./model { slow_matches }

type Collector { stretches: List<(Size, List<Height>)> = [] }

// Nothing is proved about a test's receiver.
Collector is Receiver {
  spec fn goal(self) -> Goal { Goal { heights: [], seed: 0 } }
  spec fn times_given(self, _start: Size) -> Int { 0 }
  fn receive(edit self, origin: Size, heights: [Height]) { @stretches.push((origin, copy heights)) }
}

fn Sieve.each_stretch(self, seed: u64, start: Size, end: Size, visit: fn(Size, [Height])) {
  var collector = Collector {}
  @pass(seed, start, end, edit collector)
  for (origin, heights) in collector.stretches { visit(origin, heights) }
}

// Ranks every window of every stretch the slow way.
fn matches_in_stretches(scribble: [Height], seed: u64, start: Size, end: Size) -> List<Int> {
  ridge = terrain.heights(seed, start, end)
  var starts = List<Int>()
  Sieve.new(scribble).each_stretch(seed, start, end, (from, heights) => {
    expect heights.size <= signature.longest_marked
    expect heights == ridge[from - start..][..heights.size]
    for at in slow_matches(scribble, heights) { starts.push(from - start + at) }
  })

  starts.sorted()
}

fn expect_each_match_once(scribble: [Height], seed: u64, start: Size, end: Size) {
  expect matches_in_stretches(scribble, seed, start, end)
    == slow_matches(scribble, terrain.heights(seed, start, end))
}

test "a window is kept at every phase, and across the ends of blocks and tiles" {
  size = each(1..=most_points)
  seam = each(block_size, 2 * block_size, tile_size)
  for start in seam - most_points - 1..=seam {
    expect_each_match_once(terrain.heights(4, start, start + size), 4, seam - 20, seam + 20)
  }
}

type Start = Int where 0 <= it <= 1 << 55
type ScribbleSize = Int where 1 <= it <= most_points

test "each match is in exactly one stretch, anywhere on any ridge" (
  seed: u64,
  start: Start,
  size: ScribbleSize,
  before: u8,
  after: u8,
) {
  scribble = terrain.heights(seed, start + before, start + before + size)
  expect_each_match_once(scribble, seed, start, start + before + size + after)
}

test "no tile is lost or repeated when there are more than fill a lineup" {
  end = 70 * tile_size
  expect_each_match_once(each([Height(1), 1], [Height(2), 1, 3]), 1, 5, end)
}

test "overlapping windows share a stretch, until it's as long as the scan takes" {
  sea = terrain.heights(1, 0, 400_000)
      .chunks(block_size)
      .list()
      .find_where(block => block.all(height => height == terrain.sea_level))
    else panic("no sea")

  var sizes = List<Int>()
  Sieve.new([1, 1, 1]).each_stretch(1, sea * block_size, (sea + 1) * block_size, (_, heights) => {
    sizes.push(heights.size)
  })

  expect sizes == [64, 64, 4]
}

test "nearly all of the ridge is ruled out" {
  var kept = 0
  Sieve.new([5, 9, 7, 1, 8, 5, 3, 6, 2, 4])
    .each_stretch(1, 0, 200_000, (_, heights) => { kept += heights.size })

  expect kept < 100
}

// The gentlest tiles can just make the first of these, and not the second.
test "no tile is passed over that has a match, even at the limit of its sharpness" {
  scribble: List<Height> = each([1, 3, 2, 4], [2, 4, 1, 3], [4, 5, 1, 3, 2], [3, 2, 5, 1, 4])
  expect_each_match_once(scribble, 1, 0, 40 * tile_size)
}

test "a match that runs on from a tile that is too gentle for it is found" {
  var tried = 0
  for index in 0..60 {
    seam = (index + 1) * tile_size
    for (before, size) in [(1, 6), (3, 9), (2, 10), (4, most_points)] {
      scribble = terrain.heights(1, seam - before, seam - before + size)
      if Sieve.new(scribble).kind_of(Tile.new(1, index)) is not :too_gentle { continue }
      expect_each_match_once(scribble, 1, seam - 20, seam + 20)
      tried += 1
    }
  }

  expect tried > 10
}

test "a long signature needs only one comparison for rising and falling at each distance" {
  lags = Sieve.new([5, 11, 10, 2, 2, 8, 7, 3, 9, 4, 1, 6]).comparisons.map(used => used.lag)
  expect lags.sorted().map(lag => Int(lag)) == [1, 2, 3]
}

test "no tile is too gentle for a stretch of its own ground" {
  size = each(5, most_points)
  for index in 0..40 {
    tile = Tile.new(1, index)
    if tile.ruggedness > 2 { continue }

    ground = terrain.heights(1, index * tile_size, (index + 1) * tile_size)
    for start in 0..=tile_size - size {
      expect Sieve.new(ground[start..start + size]).kind_of(tile) is not :too_gentle
    }
  }
}
