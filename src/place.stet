// Goes back to a match by the point where it starts, without searching the ridge.
import ./best
import ./goals { Goal }
import ./likeness { Shape }
import ./podiums { Contest }
import ./ranking
import ./signature { Signature }
import ./terrain

// A point of the ridge, as the user names it.
pub data Point { number: Size }

pub Point is Shown {
  fn text(self) -> Text { @number.with_commas() }
}

pub Point is FromText {
  misfit = "must be plain digits, or have its commas as in 168,908,108"

  fn read(text: Str) -> Point? { Point { number: try read_point(text) } }
}

// Reads plain digits, or digits with commas as a heading has them. A number that is too large for a
// Size is read as the largest, which is past the last point of any ridge.
fn read_point(text: Str) -> Size? {
  groups = text.split(',').list()
  if groups.size > 1 {
    if groups[0].size is not 1..=3 or groups[0].starts_with("0") { return none }
    if groups[1..].any(group => group.size != 3) { return none }
  }

  groups.join("").parse_size_clamped()
}

// Returns the likeness of the match that starts here, or none if no match does.
pub fn likeness_at(heights: [Int], seed: u64, length: Size, start: Size) -> Int? {
  spec contest = Contest { scribble: heights, seed }
  claim (result is not none)
    == (start + heights.size <= length and terrain.is_match(heights, seed, start))
  claim if result is some(score) { score == contest.likeness_at(start) }

  end = start + heights.size
  if end > length { return none }

  stretch = terrain.heights(seed, start, end)
  ranks = ranking.ranks(heights)
  if not Signature.new(ranks).find_in(stretch).has(0) { return none }

  prove likeness.widened(stretch) == contest.window(start)
  Shape.new(heights).likeness(stretch)
}

// Each match that a search with --best lists is there, with the same likeness.
pub proof fn best_matches_are_there(outcome: best.Outcome, seed: u64, length: Size, keep: Size) {
  require outcome.ranks.size > 0, outcome.is_right(seed, length, keep)
  claim every entry in outcome.standings.best {
    if likeness_at(outcome.heights, seed, length, entry.start) returns score {
      score == entry.likeness
    }
  }

  spec goal = Goal { heights: outcome.ranks, seed }
  goals.lists_each_match_once(goal, 0, length - outcome.ranks.size + 1)
}
