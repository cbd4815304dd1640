// Finds a scribble's best matches, with fewer points if that's what it takes to have any.
import ./best_search
import ./goals { Goal }
import ./likeness { Shape }
import ./podiums { Contest, Standings }
import ./ranking
import ./scribble { Scribble }
import ./signature { Height, Signature }
import ./terrain { is_match }

// This limit is the owner's. Each number that is tried costs a scan of the whole ridge.
const most_reduced_points = 32

// The heights that were searched for, and what was found.
pub data Outcome { heights: List<Int>, ranks: List<Height>, standings: Standings }

// The standings are those of the real ridge's matches for these heights.
pub spec fn Outcome.is_right(self, seed: u64, length: Size, keep: Size) -> Bool {
  goal = Goal { heights: @ranks, seed }
  starts = goals.matches_in(goal, 0, length - @ranks.size + 1)
  ranking.rank_alike(@ranks, @heights)
    and @standings.sum_up(Contest { scribble: @heights, seed }, starts, keep)
}

// Some window of the real ridge ranks as these heights do.
pub spec fn has_match(heights: [Int], seed: u64, length: Size) -> Bool {
  opaque
  any start in 0..length - heights.size + 1 { is_match(heights, seed, start) }
}

pub fn find(entered: Scribble, seed: u64, length: Size, keep: Size, threads: Int) -> Outcome {
  spec is_stuck =
    entered.is_drawing() and length > 0 and not has_match(entered.heights, seed, length)

  // The owner's limit is written out again here. If the claim took it from `most_reduced_points`, a
  // slip there would change both, and go unnoticed.
  spec most_allowed = min(entered.heights.size - 1, 32)

  require threads > 0
  claim result.is_right(seed, length, keep)

  // Only a drawing with no match is reduced, and then to the most points allowed that have one.
  claim if is_stuck {
    1 <= result.heights.size <= most_allowed
      and result.heights == entered.reduced(result.heights.size)
      and have_no_match(entered, result.heights.size + 1, most_allowed + 1, seed, length)
  } else {
    result.heights == entered.heights
  }

  claim if entered.is_drawing() and length > 0 { result.standings.count > 0 }

  var outcome = attempt(entered.heights, seed, length, keep, threads)
  if outcome.standings.count > 0 or length == 0 or not entered.is_drawing() { return outcome }

  // A match at one number of points says nothing about another, so none can be skipped. The last is
  // a single point, which matches anywhere.
  too_many = min(entered.heights.size, most_reduced_points + 1)
  for points in reverse 1..too_many {
    invariant points > 1, have_no_match(entered, points, too_many, seed, length)

    outcome = attempt(entered.reduced(points), seed, length, keep, threads)
    if outcome.standings.count > 0 { break }
  }

  outcome
}

spec fn have_no_match(drawing: Scribble, from: Int, to: Int, seed: u64, length: Size) -> Bool {
  every points in from..to {
    if drawing.reduced(points) returns heights { not has_match(heights, seed, length) }
  }
}

fn attempt(take heights: List<Int>, seed: u64, length: Size, keep: Size, threads: Int) -> Outcome {
  claim result.heights == old heights, result.is_right(seed, length, keep)
  claim (result.standings.count > 0) == has_match(result.heights, seed, length)
  claim if result.heights.size == 1 and length > 0 { result.standings.count > 0 }

  ranks = ranking.ranks(heights)
  shape = Frozen.of(Shape.new(heights))
  standings = best_search.find_best(Signature.new(ranks), shape, seed, length, keep, threads)
  proof ranks_match_alike(heights, ranks, seed, length)
  Outcome { heights, ranks, standings }
}

proof fn ranks_match_alike(heights: [Int], ranks: [Height], seed: u64, length: Size) {
  spec goal = Goal { heights: ranks, seed }

  require heights.size > 0, ranking.rank_alike(ranks, heights)

  claim (goals.matches_in(goal, 0, length - ranks.size + 1).size > 0)
    == has_match(heights, seed, length)
  claim if heights.size == 1 and length > 0 { has_match(heights, seed, length) }

  // The list is empty just when no window matches, and ranks match where their heights do.
  goals.lists_some_match(goal, length - ranks.size + 1)
}
