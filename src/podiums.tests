import random
import ./model { slow_order }

fn standings_of(scribble: [Int], ridge: [Height], starts: [Int], keep: Size) -> Standings {
  var podium = Podium.new(Frozen.of(Shape.new(scribble)), 0, keep)
  for start in starts { podium.add(0, ridge, start) }
  podium.standings()
}

test "the greater likeness comes first, then the greater span, and then the earlier start" {
  ridge: [Height] = [0, 10, 90, 5, 6, 7, 5, 7, 9, 1, 3, 5]
  standings = standings_of([1, 2, 3], ridge, each([0, 3, 6, 9], [9, 6, 3, 0]), 4)
  expect standings.best.map(entry => entry.start) == [6, 9, 3, 0]
}

// The first is a little more alike, but both are 99.9%.
test "likenesses are compared as they're rounded" {
  ridge: [Height] = [0, 500, 1001, 0, 1000, 2004]
  expect standings_of([1, 2, 3], ridge, [0, 3], 1).best
    == [Match { start: 3, likeness: 999, span: 2004 }]
}

type Few = Int where 1 <= it <= 5

test "a podium keeps the best, whatever order they come in" (seed: u64, size: Few, keep: u8) {
  var rng = random.new(seed)
  scribble = List.filled_by(size, _ => rng.below(4))
  ridge = List.filled_by(size + rng.below(40), _ => Height(rng.below(5)))
  var starts = List.filled_by(ridge.size - size + 1, start => start)
  rng.shuffle(edit starts)

  standings = standings_of(scribble, ridge, starts, keep)
  expect standings.count == starts.size
  expect standings.best.map(entry => (Int(entry.start), entry.likeness, entry.span))
    == slow_order(scribble, ridge, starts).first_items(keep)
}
