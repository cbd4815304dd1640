// The slow way, written from the spec's words. It calls nothing in the program.

// A point's rank is the number of points that are lower, so equal heights share one.
fn ranking(heights: [i32]) -> List<Int> {
  heights.map(height => heights.count(other => other < height))
}

// Ranks every window, and returns the starts of those that rank as the scribble does.
pub fn slow_matches(scribble: [i32], ridge: [i32]) -> List<Int> {
  wanted = ranking(scribble)
  var starts = List<Int>()
  for start in 0..=ridge.size - scribble.size {
    if ranking(ridge[start..start + scribble.size]) == wanted { starts.push(start) }
  }

  starts
}
