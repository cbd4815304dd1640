import random
import ./model { slow_matches }
import ./terrain

fn search_list(scribble: [Height], ridge: [Height], keep: Size, per_piece: Positive) -> Findings {
  find_matches(
    Signature.new(scribble),
    ridge.size,
    keep,
    (start, end) => copy ridge[start..end],
    per_piece,
  )
}

fn slow_findings(scribble: [Height], ridge: [Height], keep: Size) -> Findings {
  starts = slow_matches(scribble, ridge)
  Findings { count: starts.size, first_starts: starts.first_items(keep).map(start => Size(start)) }
}

// Every window matches here, so every seam has matches across it at every offset.
test "on level ground each window is found once, however small the pieces" {
  scribble = List.filled(each(1, 2, 5), Height(0))
  ridge = List.filled(each(0, 4, 5, 6, 23), Height(9))
  expect search_list(scribble, ridge, 99, each(1..8)) == slow_findings(scribble, ridge, 99)
}

test "the first matches stay in order when there are more pieces than runs" {
  ridge = List.filled_by(5 * run_count, at => Height(at % 3))
  keep = each(0, 1, 700, 5000)
  expect search_list([1, 2], ridge, keep, 2) == slow_findings([1, 2], ridge, keep)
}

type Few = Int where 1 <= it <= 6

test "any division agrees with the slow way" (seed: u32, size: Few, per_piece: Few, keep: u8) {
  var rng = random.new(u64(seed))
  ridge = List.filled_by(size + rng.below(150), _ => Height(rng.below(3)))
  scribble = ridge.last_items(size)
  expect search_list(scribble, ridge, keep, per_piece) == slow_findings(scribble, ridge, keep)
}

test "a match across a real seam in the real terrain is found" {
  ridge = terrain.heights(5, 0, default_windows_per_piece + 100)
  start = default_windows_per_piece - 2
  scribble = ridge[start..start + 5]
  findings = find_matches(
    Signature.new(scribble),
    ridge.size,
    ridge.size,
    (from, to) => terrain.heights(5, from, to),
  )

  expect findings.first_starts.has(start)
  expect findings == slow_findings(scribble, ridge, ridge.size)
}
