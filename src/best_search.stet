// The search for --best, which counts the matches and keeps the best likenesses.
//
// The ridge is cut into pieces, and those are scanned on all cores, each into a podium of its own.
// Their standings are then merged.
import parallel
import ./divisions { Positive, matches_inside }
import ./goals { Goal, lists_each_match_once, matches_in }
import ./intervals { Interval }
import ./likeness { Shape }
import ./pieces { divide_ridge, most_pieces }
import ./podiums { Contest, SeamSides, Podium, Standings }
import ./scanning { scan_into }
import ./signature { Signature }

// Any piece may have all of the best matches, so each keeps as many as are wanted. There are fewer
// pieces if they'd keep more than this many together, but still one for each thread.
const most_kept_on_podiums = 1 << 14

// Counts the matches among the first `length` points of a ridge, and keeps the `keep` that are most
// like the shape.
pub fn find_best(
  signature: Signature,
  shape: Frozen<Shape>,
  seed: u64,
  length: Size,
  keep: Size,
  threads: Positive,
) -> Standings {
  spec goal = Goal { heights: signature.heights, seed }
  spec contest = Contest { scribble: shape.heights, seed }
  require shape.size() == signature.size()
  claim result.sum_up(contest, matches_in(goal, 0, length - signature.size() + 1), keep)

  piece_limit = max(min(most_kept_on_podiums / max(keep, 1), most_pieces), threads)
  pieces = divide_ridge(length, signature.size(), piece_limit)
  judged = parallel.filled_by(pieces.count(), index => {
    judge_piece(signature, shape, seed, pieces.interval(index), keep)
  })

  var standings = Standings {}
  for index, of_piece in judged {
    invariant standings.sum_up(contest, pieces.matches_before(goal, index), keep)

    spec earlier = pieces.matches_before(goal, index)
    spec later = pieces.matches_in_interval(goal, index)
    proof pieces.interval_follows(goal, index)
    proof pieces.interval_has_new_matches(goal, index)
    standings = standings.joined(of_piece, keep, proof_only(SeamSides { contest, earlier, later }))
  }

  standings
}

fn judge_piece(
  signature: Signature,
  shape: Frozen<Shape>,
  seed: u64,
  piece: Interval,
  keep: Size,
) -> Standings {
  spec goal = Goal { heights: signature.heights, seed }
  spec contest = Contest { scribble: shape.heights, seed }
  claim result.sum_up(contest, matches_inside(piece, goal, signature.size()), keep)

  podium = scan_into(signature, seed, piece, Podium.new(shape, seed, keep))
  spec filled = podium
  standings = podium.standings()
  proof lists_each_match_once(goal, piece.start, piece.end - signature.size() + 1)
  proof filled.sums_up(standings, matches_inside(piece, goal, signature.size()))
  standings
}
