// The plain search, which counts the matches and keeps the first few.
//
// The ridge is cut into pieces, and those are scanned on all cores, each into a tally of its own.
// Their findings are then joined, from left to right.
import parallel
import ./divisions { Division, matches_inside }
import ./goals { Goal, lists_each_match_once, matches_in }
import ./intervals { Interval }
import ./pieces { divide_ridge, most_pieces }
import ./scanning { scan_into }
import ./signature { Signature }
import ./tallies { Findings, Tally }

// Until all of the pieces are counted, nobody knows which have the first matches. Each keeps no
// more than this many meanwhile, and is scanned again if it turns out that more of them are wanted.
const most_kept_on_trial = 1024

// Counts the matches among the first `length` points of a ridge, and keeps the starts of the first
// `keep`.
pub fn find_matches(signature: Signature, seed: u64, length: Size, keep: Size) -> Findings {
  spec goal = Goal { heights: signature.heights, seed }
  claim result.sum_up(matches_in(goal, 0, length - signature.size() + 1), keep)

  pieces = divide_ridge(length, signature.size(), most_pieces)
  search_pieces(pieces, proof_only(goal), keep, most_kept_on_trial, (piece, wanted) => {
    scan_piece(signature, seed, piece, wanted)
  })
}

// Has `scan` count the matches in each piece and keep some of the first, and joins the results.
fn search_pieces(
  pieces: Division,
  goal: ProofOnly<Goal>,
  keep: Size,
  keep_on_trial: Size,
  scan: pure fn(Interval, Size) -> Findings,
) -> Findings {
  proved require every index in 0..pieces.count() {
    every wanted: Size {
      if scan(pieces.interval(index), wanted) returns findings {
        findings.sum_up(pieces.matches_in_interval(goal, index), wanted)
      }
    }
  }

  claim result.sum_up(matches_inside(pieces.whole, goal, pieces.window_size), keep)

  trials = parallel.filled_by(pieces.count(), index => {
    scan(pieces.interval(index), min(keep, keep_on_trial))
  })

  prove every index, trial in trials {
    trial.sum_up(pieces.matches_in_interval(goal, index), min(keep, keep_on_trial))
  }

  shares = shares_of(trials, keep)
  found = parallel.filled_by(trials.size, index => {
    if shares[index] <= keep_on_trial {
      trials[index]
    } else {
      scan(pieces.interval(index), shares[index])
    }
  })

  prove every index, later in found {
    kept = if shares[index] <= keep_on_trial { min(keep, keep_on_trial) } else { shares[index] }
    later.sum_up(pieces.matches_in_interval(goal, index), kept)
  }

  var findings = Findings {}
  for index, later in found {
    invariant findings.sum_up(pieces.matches_before(goal, index), keep)
    invariant findings.count == total(trials[..index])

    proof pieces.interval_follows(goal, index)
    findings.add_later(later, keep)
  }

  findings
}

// Returns how many of the first `keep` matches are in each piece.
fn shares_of(trials: [Findings], keep: Size) -> List<Size> {
  claim result.size == trials.size, are_shares(trials, keep, result)

  var shares = List<Size>(), wanted = keep
  for index, trial in trials {
    invariant wanted == max(keep - total(trials[..index]), 0)

    share = min(trial.count, wanted)
    shares.push(share)
    wanted -= share
  }

  shares
}

spec fn total(trials: [Findings]) -> Int { trials.sum(trial => trial.count) }

spec fn are_shares(trials: [Findings], keep: Size, shares: [Size]) -> Bool {
  shares.size <= trials.size and every index, share in shares {
    share == min(trials[index].count, max(keep - total(trials[..index]), 0))
  }
}

fn scan_piece(signature: Signature, seed: u64, piece: Interval, keep: Size) -> Findings {
  spec goal = Goal { heights: signature.heights, seed }
  claim result.sum_up(matches_inside(piece, goal, signature.size()), keep)

  tally = scan_into(signature, seed, piece, Tally.new(keep))
  findings = tally.findings()
  proof lists_each_match_once(goal, piece.start, piece.end - signature.size() + 1)
  proof tally.sums_up(findings, matches_inside(piece, goal, signature.size()))
  findings
}
