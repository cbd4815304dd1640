import ./first_search { ScribbleSize, find_matches }
import ./model { slow_order }
import ./pieces { fewest_windows_per_piece }
import ./sieve
import ./signature { Height }
import ./terrain

fn expect_slow_standings(
  scribble: [Height],
  seed: u64,
  length: Size,
  keep: Size,
  threads: Positive,
) {
  signature = Signature.new(scribble)
  own_heights = scribble.map(height => Int(height))
  ridge = terrain.heights(seed, 0, length)
  starts = signature.find_in(ridge).map(start => Int(start))
  standings = find_best(signature, Frozen.of(Shape.new(own_heights)), seed, length, keep, threads)
  expect standings.count == starts.size
  expect standings.best.map(entry => (Int(entry.start), entry.likeness, entry.span))
    == slow_order(own_heights, ridge, starts).first_items(keep)
}

test "the best matches of any ridge are those that judging every match gives" (
  seed: u64,
  start: u8,
  size: ScribbleSize,
  after: u8,
  keep: u8,
) {
  end = start + size
  expect_slow_standings(terrain.heights(seed, start, end), seed, end + after, keep, 1)
}

// The one perfect match lies across the first seam, when there is one.
test "the best matches are the same however many pieces and threads there are" {
  start = fewest_windows_per_piece - 2
  (keep, threads) = each((0, 1), (7, 1), (most_kept_on_podiums, 1), (most_kept_on_podiums, 3))
  scribble = terrain.heights(5, start, start + 6)
  expect_slow_standings(scribble, 5, 2 * fewest_windows_per_piece + 50_000, keep, threads)
}

test "the best of level ground is the earliest, with signatures of any length" {
  scribble = List.filled(each(1, 2, 3, sieve.most_points + 1), Height(1))
  signature = Signature.new(scribble)
  shape = Frozen.of(Shape.new(List.filled(scribble.size, 1)))
  expect find_best(signature, shape, 1, 300_000, 500, 2).best.map(entry => entry.start)
    == find_matches(signature, 1, 300_000, 500).first_starts
}
