// Scans a long ridge in pieces, on all cores.
import parallel
import ./divisions { Division, Positive, matches_inside }
import ./goals { Goal, lists_each_match_once, matches_in }
import ./intervals { Interval }
import ./likeness { Shape }
import ./podiums { Contest, Parts, Podium, Standings }
import ./scanning { scan_into }
import ./signature { Signature }
import ./tallies { Findings, Tally }
import ./terrain

part proofs/search

// Threads take a piece at a time. There are many, so that no thread is left waiting at the end. A
// piece's last lineups have empty lanes, so a small one is wasteful.
const most_pieces = 512
pub const fewest_windows_per_piece = 1 << 18

// Until all of the pieces are counted, nobody knows which have the first matches. Each keeps no
// more than this many meanwhile, and is scanned again if it turns out that more of them are wanted.
const most_kept_on_trial = 1024

// Any piece may have all of the best matches, so each keeps as many as are wanted. There are fewer
// pieces if they'd keep more than this many together, but still one for each thread.
const most_kept_on_podiums = 1 << 14

// Counts the matches among the first `length` points of a ridge, and keeps the starts of the first
// `keep`.
pub fn find_matches(signature: Signature, seed: u64, length: Size, keep: Size) -> Findings {
  spec goal = Goal { heights: signature.heights, seed }
  claim result.sum_up(matches_in(goal, 0, length - signature.size() + 1), keep)

  division = divide_ridge(length, signature.size(), most_pieces)
  search_pieces(division, proof_only(goal), keep, most_kept_on_trial, (piece, wanted) => {
    scan_piece(signature, seed, piece, wanted)
  })
}

// Counts the same matches, and keeps the `keep` that are most like the shape.
pub fn find_best(
  signature: Signature,
  shape: Frozen<Shape>,
  seed: u64,
  length: Size,
  keep: Size,
  threads: Positive,
) -> Standings {
  spec goal = Goal { heights: signature.heights, seed }
  spec contest = Contest { scribble: shape.heights, seed }
  require shape.size() == signature.size()
  claim result.sum_up(contest, matches_in(goal, 0, length - signature.size() + 1), keep)

  piece_limit = max(min(most_kept_on_podiums / max(keep, 1), most_pieces), threads)
  division = divide_ridge(length, signature.size(), piece_limit)
  pieces = parallel.filled_by(division.count(), index => {
    judge_piece(signature, shape, seed, division.interval(index), keep)
  })

  var standings = Standings {}
  for index, piece in pieces {
    invariant standings.sum_up(contest, division.matches_before(goal, index), keep)

    spec earlier = division.matches_before(goal, index)
    spec later = division.matches_in_interval(goal, index)
    proof division.interval_follows(goal, index)
    proof division.interval_has_new_matches(goal, index)
    standings = standings.joined(piece, keep, proof_only(Parts { contest, earlier, later }))
  }

  standings
}

fn divide_ridge(length: Size, window_size: Positive, piece_limit: Positive) -> Division {
  windows_each =
    max(length.ceil_div(piece_limit).round_up(terrain.tile_size), fewest_windows_per_piece)
  Division.new(Interval { start: 0, end: length }, window_size, windows_each)
}

// Has `scan` count the matches in each piece and keep some of the first, and joins the results.
fn search_pieces(
  pieces: Division,
  goal: ProofOnly<Goal>,
  keep: Size,
  keep_on_trial: Size,
  scan: pure fn(Interval, Size) -> Findings,
) -> Findings {
  proved require every index in 0..pieces.count() {
    every wanted: Size {
      if scan(pieces.interval(index), wanted) returns findings {
        findings.sum_up(pieces.matches_in_interval(goal, index), wanted)
      }
    }
  }

  claim result.sum_up(matches_inside(pieces.whole, goal, pieces.window_size), keep)

  trials = parallel.filled_by(
    pieces.count(),
    index => scan(pieces.interval(index), min(keep, keep_on_trial)),
  )
  prove every index, trial in trials {
    trial.sum_up(pieces.matches_in_interval(goal, index), min(keep, keep_on_trial))
  }

  shares = shares_of(trials, keep)
  found = parallel.filled_by(trials.size, index => {
    if shares[index] <= keep_on_trial {
      trials[index]
    } else {
      scan(pieces.interval(index), shares[index])
    }
  })

  prove every index, piece in found {
    kept = if shares[index] <= keep_on_trial { min(keep, keep_on_trial) } else { shares[index] }
    piece.sum_up(pieces.matches_in_interval(goal, index), kept)
  }

  var findings = Findings {}
  for index, later in found {
    invariant findings.sum_up(pieces.matches_before(goal, index), keep)
    invariant findings.count == total(trials[..index])

    proof pieces.interval_follows(goal, index)
    findings.add_later(later, keep)
  }

  findings
}

// Returns how many of the first `keep` matches are in each piece.
fn shares_of(pieces: [Findings], keep: Size) -> List<Size> {
  claim result.size == pieces.size, are_shares(pieces, keep, result)

  var shares = List<Size>(), wanted = keep
  for index, piece in pieces {
    invariant wanted == max(keep - total(pieces[..index]), 0)

    share = min(piece.count, wanted)
    shares.push(share)
    wanted -= share
  }

  shares
}

fn scan_piece(signature: Signature, seed: u64, piece: Interval, keep: Size) -> Findings {
  spec goal = Goal { heights: signature.heights, seed }
  claim result.sum_up(matches_inside(piece, goal, signature.size()), keep)

  tally = scan_into(signature, seed, piece, Tally.new(keep))
  findings = tally.findings()
  proof lists_each_match_once(goal, piece.start, piece.end - signature.size() + 1)
  proof tally.sums_up(findings, matches_inside(piece, goal, signature.size()))
  findings
}

fn judge_piece(
  signature: Signature,
  shape: Frozen<Shape>,
  seed: u64,
  piece: Interval,
  keep: Size,
) -> Standings {
  spec goal = Goal { heights: signature.heights, seed }
  spec contest = Contest { scribble: shape.heights, seed }
  claim result.sum_up(contest, matches_inside(piece, goal, signature.size()), keep)

  podium = scan_into(signature, seed, piece, Podium.new(shape, seed, keep))
  spec filled = podium
  standings = podium.standings()
  proof lists_each_match_once(goal, piece.start, piece.end - signature.size() + 1)
  proof filled.sums_up(standings, matches_inside(piece, goal, signature.size()))
  standings
}
