// What a search is proved to find. All of this is for claims, and none of it runs.
import ./signature { Height }
import ./tallies
import ./terrain { is_match }

part proofs/goals

// The windows that are looked for: those of a seed's ridge that rank as these heights do.
pub spec data Goal { heights: List<Height>, seed: u64 }

pub spec fn Goal.is_at(self, start: Int) -> Bool { is_match(@heights, @seed, start) }

// The slow way: the windows that start in from..to, and rank on the real ridge as the heights do.
pub spec fn matches_in(goal: Goal, from: Size, to: Int) -> List<Size> {
  require to <= Size.largest()
  decreases to - from

  if to <= from { return [] }
  earlier = matches_in(goal, from, to - 1)
  if goal.is_at(to - 1) { earlier + [Size(to - 1)] } else { earlier }
}
