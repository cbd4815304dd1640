// The slow way, written from the spec's words. It calls nothing in the program.
import big { Integer }

// A point's rank is the number of points that are lower, so equal heights share one.
fn ranking(heights: [i32]) -> List<Int> {
  heights.map(height => heights.count(other => other < height))
}

// Ranks every window, and returns the starts of those that rank as the scribble does.
pub fn slow_matches(scribble: [i32], ridge: [i32]) -> List<Int> {
  wanted = ranking(scribble)
  var starts = List<Int>()
  for start in 0..=ridge.size - scribble.size {
    if ranking(ridge[start..start + scribble.size]) == wanted { starts.push(start) }
  }

  starts
}

type Fraction { top: Integer, bottom: Integer }

fn fraction(top: Int, bottom: Int) -> Fraction {
  Fraction { top: Integer.from_int(top), bottom: Integer.from_int(bottom) }
}

fn Fraction.minus(self, other: Fraction) -> Fraction {
  top = @top.mul(other.bottom).sub(other.top.mul(@bottom))
  Fraction { top, bottom: @bottom.mul(other.bottom) }
}

// The lowest point is 0 and the highest is 1. A level run is all 0.
fn scaled(run: [Int]) -> List<Fraction> {
  levels = run.sorted().map(height => Integer.from_int(height))
  bottom = levels[run.size - 1].sub(levels[0])
  if bottom.is_zero() { return run.map(_ => fraction(0, 1)) }
  run.map(height => Fraction { top: Integer.from_int(height).sub(levels[0]), bottom })
}

// 1 minus the average distance between the scaled runs, rounded down to a tenth of a percent.
pub fn slow_likeness(scribble: [Int], stretch: [i32]) -> Int {
  ground = scaled(stretch.map(height => Int(height)))
  var rest = fraction(1, 1)
  for at, point in scaled(scribble) {
    gap = point.minus(ground[at])
    rest = rest.minus(Fraction { top: gap.top.abs(), bottom: gap.bottom.mul_int(scribble.size) })
  }

  tenths = rest.top.mul_int(1000).div_rounded(rest.bottom, :floor) else panic("it has a bottom")
  tenths.to_int() else panic("a likeness is small")
}

// Returns the start, likeness and span of each of these windows, from the best to the worst.
pub fn slow_order(scribble: [Int], ridge: [i32], starts: [Int]) -> List<(Int, Int, Int)> {
  judged = starts.map(start => {
    window = ridge[start..start + scribble.size]
    levels = window.sorted()
    (start, slow_likeness(scribble, window), Int(levels[levels.size - 1]) - levels[0])
  })

  judged.sorted_by(((start, likeness, span)) => (-likeness, -span, start))
}
