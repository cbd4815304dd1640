// Measures how much a stretch of ground looks like a scribble, by their real heights.
import ./signature { Height }

// A likeness is in tenths of a percent.
pub const perfect = 1000

spec fn lowest_of(run: [Int]) -> Int {
  claim run.size == 0 or run.has(result), every height in run { result <= height }

  last = run.last() else return 0
  if run.size == 1 { last } else { min(lowest_of(run[..run.size - 1]), last) }
}

spec fn highest_of(run: [Int]) -> Int {
  claim run.size == 0 or run.has(result), every height in run { result >= height }

  last = run.last() else return 0
  if run.size == 1 { last } else { max(highest_of(run[..run.size - 1]), last) }
}

pub spec fn span_of(run: [Int]) -> Int { highest_of(run) - lowest_of(run) }

// A point's scaled height is its rise above the lowest, over this. So a level run is all 0.
spec fn scale_of(run: [Int]) -> Int { max(span_of(run), 1) }

// How far apart the scaled runs are at one point, as a fraction over the product of their scales.
spec fn distance_at(run: [Int], other: [Int], at: Int) -> Int {
  rise = (run.get(at) else 0) - lowest_of(run)
  other_rise = (other.get(at) else 0) - lowest_of(other)
  (rise * scale_of(other) - other_rise * scale_of(run)).abs()
}

spec fn distance_before(run: [Int], other: [Int], end: Int) -> Int {
  decreases end
  claim result >= 0

  if end <= 0 {
    0
  } else {
    distance_before(run, other, end - 1) + distance_at(run, other, end - 1)
  }
}

// 1 minus the average distance, rounded down.
pub spec fn likeness_of(run: [Int], other: [Int]) -> Int {
  opaque

  claim result <= perfect

  whole = max(run.size, 1) * scale_of(run) * scale_of(other)
  (perfect * (whole - distance_before(run, other, run.size))).floor_div(whole)
}

pub spec fn widened(stretch: [Height]) -> List<Int> { stretch.map(height => Int(height)) }

// A scribble, ready to be compared. Two of its heights may be further apart than an Int can say.
pub type Shape { pub readonly heights: ProofOnly<List<Int>>, rises: List<u64>, scale: u64 }
  claim @rises.size == @heights.size > 0, @scale == scale_of(@heights)
  claim every at, rise in @rises { rise == @heights[at] - lowest_of(@heights) }

pub fn Shape.new(heights: [Int]) -> Shape {
  require heights.size > 0
  claim result.heights == heights

  lowest = heights.min() else panic("a scribble has a point")
  highest = heights.max() else panic("a scribble has a point")
  Shape {
    heights: proof_only(heights),
    rises: heights.map(height => u64(i128(height) - lowest)),
    scale: u64(max(i128(highest) - lowest, 1)),
  }
}

pub fn Shape.size(self) -> Size { @rises.size }

// The meters between a stretch's lowest and highest points.
pub inline fn span(stretch: [Height]) -> Int {
  require stretch.size > 0
  claim result == span_of(widened(stretch))

  highest = stretch.max() else panic("a stretch has a point")
  Int(highest) - (stretch.min() else panic("a stretch has a point"))
}

pub fn Shape.likeness(self, stretch: [Height]) -> Int {
  require stretch.size == @size()
  claim result == likeness_of(@heights, widened(stretch))

  lowest = stretch.min() else panic("a stretch has a point")
  stretch_scale = u32(max(span(stretch), 1))
  prove lowest == lowest_of(widened(stretch)), stretch_scale == scale_of(widened(stretch))
  var distance: i128 = 0
  for at, height in stretch {
    invariant distance == distance_before(@heights, widened(stretch), at)

    rise = u32(Int(height) - lowest)
    distance += (i128(@rises[at]) * stretch_scale - i128(rise) * @scale).abs()
  }

  whole = i128(@scale) * stretch_scale * stretch.size
  Int((perfect * (whole - distance)).floor_div(whole))
}

// Rounding never hides a flaw: at 100%, the scaled runs meet at every point.
pub proof fn only_perfect_is_perfect(run: [Int], other: [Int]) {
  claim (likeness_of(run, other) == perfect)
    == every at in 0..run.size { distance_at(run, other, at) == 0 }

  no_distance_is_lost(run, other, run.size)
}

proof fn no_distance_is_lost(run: [Int], other: [Int], end: Int) {
  decreases end
  claim (distance_before(run, other, end) == 0)
    == every at in 0..end { distance_at(run, other, at) == 0 }

  if end > 0 { no_distance_is_lost(run, other, end - 1) }
}

pub fn as_percent(likeness: Int) -> Text { "{likeness / 10}.{likeness % 10}%" }
