// What the slow way's list of matches holds, and how two such lists join.
part of goals

pub proof fn lists_each_match_once(goal: Goal, from: Size, to: Int) {
  spec starts = matches_in(goal, from, to)

  require to <= Size.largest()
  decreases to - from

  claim tallies.are_in_order(starts), every start in starts { start < to }
  claim every at: Size {
    starts.count_of(at) == Int(from <= at < to and goal.is_at(at))
  }

  if from < to { lists_each_match_once(goal, from, to - 1) }
}

pub proof fn lists_some_match(goal: Goal, to: Int) {
  require to <= Size.largest()
  decreases to
  claim (matches_in(goal, 0, to).size > 0) == any start in 0..to { goal.is_at(start) }

  if to > 0 { lists_some_match(goal, to - 1) }
}

pub proof fn matches_join(goal: Goal, from: Size, seam: Size, to: Size) {
  require from <= seam <= to
  decreases to - seam
  claim matches_in(goal, from, to) == matches_in(goal, from, seam) + matches_in(goal, seam, to)

  if seam < to { matches_join(goal, from, seam, to - 1) }
}
