import random
import ./divisions { Positive }
import ./model { slow_matches }
import ./pieces { fewest_windows_per_piece }
import ./sieve
import ./signature { Height }
import ./terrain

// With so few, even small pieces are often scanned again.
const kept_on_trial = 2

fn search_list(scribble: [Height], ridge: [Height], keep: Size, per_piece: Positive) -> Findings {
  signature = Signature.new(scribble)
  whole = Interval { start: 0, end: ridge.size }
  division = Division { whole, window_size: scribble.size, windows_each: per_piece }
  search_pieces(
    division,
    proof_only(Goal { heights: scribble, seed: 0 }),
    keep,
    kept_on_trial,
    (piece, wanted) => {
      var tally = Tally.new(wanted)
      tally.add_all(piece.start, signature.find_in(ridge[piece.start..piece.end]))
      tally.findings()
    },
  )
}

fn slow_findings(scribble: [Height], ridge: [Height], keep: Size) -> Findings {
  starts = slow_matches(scribble, ridge)
  Findings { count: starts.size, first_starts: starts.first_items(keep).map(start => Size(start)) }
}

// Every window matches here, so every seam has matches across it at every offset.
test "on level ground each window is found once, however small the pieces" {
  scribble = List.filled(each(1, 2, 5), Height(0))
  ridge = List.filled(each(0, 4, 5, 6, 23), Height(9))
  expect search_list(scribble, ridge, 99, each(1..8)) == slow_findings(scribble, ridge, 99)
}

test "the first matches stay in order when there are over a thousand pieces" {
  ridge = List.filled_by(5 * most_pieces, at => Height(at % 3))
  keep = each(0, 1, 700, 5000)
  expect search_list([1, 2], ridge, keep, 2) == slow_findings([1, 2], ridge, keep)
}

type Few = Int where 1 <= it <= 6

test "any division agrees with the slow way" (seed: u32, size: Few, per_piece: Few, keep: u8) {
  var rng = random.new(u64(seed))
  ridge = List.filled_by(size + rng.below(150), _ => Height(rng.below(3)))
  scribble = ridge.last_items(size)
  expect search_list(scribble, ridge, keep, per_piece) == slow_findings(scribble, ridge, keep)
}

test "a match across a real seam in the real terrain is found" {
  ridge = terrain.heights(5, 0, fewest_windows_per_piece + 100)
  start = fewest_windows_per_piece - 2
  scribble = ridge[start..start + 5]
  findings = find_matches(Signature.new(scribble), 5, ridge.size, ridge.size)
  expect findings.first_starts.has(start)
  expect findings == slow_findings(scribble, ridge, ridge.size)
}

// The plain search generates the whole ridge at once, and scans it with no sieve.
pub fn expect_plain_findings(scribble: [Height], seed: u64, length: Size, keep: Size) {
  signature = Signature.new(scribble)
  starts = signature.find_in(terrain.heights(seed, 0, length))
  expect find_matches(signature, seed, length, keep)
    == Findings { count: starts.size, first_starts: starts.first_items(keep) }
}

test "level ground is found as the plain search finds it, with signatures of any length" {
  size = each(1, 2, 3, sieve.most_points, sieve.most_points + 1, 100)
  expect_plain_findings(List.filled(size, Height(1)), 1, 300_000, 500)
}

test "more matches are shown than a piece keeps on trial, from one piece or from several" {
  keep = each(most_kept_on_trial, most_kept_on_trial + 1, 60_000)
  expect_plain_findings([1, 2, 3], 1, fewest_windows_per_piece + 40_000, keep)
}

pub type ScribbleSize = Int where 1 <= it <= 20

test "any stretch of any ridge is found as the plain search finds it" (
  seed: u64,
  start: u16,
  size: ScribbleSize,
  after: u8,
  keep: u8,
) {
  end = start + size
  expect_plain_findings(terrain.heights(seed, start, end), seed, end + after, keep)
}

// The claims say nothing about a call that panics, as a sum might this far along.
test "the end of the longest ridge is searched like any other place" {
  size = each(1, 3, 9, 10, sieve.most_points, sieve.most_points + 1)
  piece = Interval { start: Size.largest() - 3000, end: Size.largest() }
  ridge = terrain.heights(6, piece.start, piece.end)
  scribble = ridge.last_items(size)
  starts = slow_matches(scribble, ridge).map(start => Size(piece.start + start))
  expect scan_piece(Signature.new(scribble), 6, piece, ridge.size)
    == Findings { count: starts.size, first_starts: starts }
}
