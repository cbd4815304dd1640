// Cuts an interval of the ridge into smaller ones, with no window lost or repeated.
//
// A window belongs to the interval that it starts in. Each interval runs on past its seam just far
// enough to finish its own last window, so it never holds the whole of a window that isn't its own.
import ./goals { Goal, lists_each_match_once, matches_in, matches_join }
import ./intervals { Interval }

part proofs/divisions

pub type Positive = Size where it > 0

pub data Division { whole: Interval, window_size: Positive, windows_each: Positive }

pub fn Division.new(whole: Interval, window_size: Positive, fewest_windows: Positive) -> Division {
  // The overlaps never cost more than the ridge itself does, however long a window is.
  claim result.whole == whole, result.window_size == window_size
  claim max(result.count() - 1, 0) * (window_size - 1) <= max(whole.end - whole.start, 0)

  Division { whole, window_size, windows_each: max(fewest_windows, window_size) }
}

pub fn Division.count(self) -> Size {
  max(@whole.end - @whole.start - @window_size + 1, 0).ceil_div(@windows_each)
}

pub fn Division.interval(self, index: Size) -> Interval {
  require index < @count()
  claim @whole.start <= result.start < result.end <= @whole.end
  claim result.end - result.start < @windows_each + @window_size

  start = @whole.start + index * @windows_each
  Interval { start, end: min(start + @windows_each + @window_size - 1, @whole.end) }
}

// The index of the interval that has the window which starts here.
pub fn Division.owner(self, start: Size) -> Int { (start - @whole.start) / @windows_each }

// The matches that lie wholly inside an interval.
pub spec fn matches_inside(interval: Interval, goal: Goal, size: Positive) -> List<Size> {
  matches_in(goal, interval.start, interval.end - size + 1)
}
