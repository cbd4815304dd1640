// Finds a scribble's best matches, with fewer points if that's what it takes to have any.
import ./likeness { Shape }
import ./podiums { Contest, Standings }
import ./scribble { Scribble }
import ./search
import ./sieve { Goal }
import ./signature { Height, Signature }
import ./terrain

// This limit is the owner's. Each number that is tried costs a scan of the whole ridge.
const most_reduced_points = 32

// The heights that were searched for, and what was found.
pub data Outcome { heights: List<Int>, ranks: List<Height>, standings: Standings }

pub fn find(entered: Scribble, seed: u64, length: Size, keep: Size, threads: Int) -> Outcome {
  require threads > 0

  first = attempt(entered.heights, seed, length, keep, threads)
  if first.standings.count > 0 or length == 0 or not entered.is_drawing() { return first }

  // A match at one number of points says nothing about another, so none can be skipped.
  for points in reverse 1..min(entered.heights.size, most_reduced_points + 1) {
    outcome = attempt(entered.reduced(points), seed, length, keep, threads)
    if outcome.standings.count > 0 { return outcome }
  }

  panic("one point matches anywhere")
}

fn attempt(take heights: List<Int>, seed: u64, length: Size, keep: Size, threads: Int) -> Outcome {
  ranks = scribble.ranks(heights)
  shape = Frozen.of(Shape.new(heights))
  standings = search.find_best(Signature.new(ranks), shape, seed, length, keep, threads)
  Outcome { heights, ranks, standings }
}
