// Why the matches of the pieces, one after another, are those of the whole ridge.
part of search

spec fn total(pieces: [Findings]) -> Int { pieces.sum(piece => piece.count) }

spec fn are_shares(pieces: [Findings], keep: Size, shares: [Size]) -> Bool {
  shares.size <= pieces.size and every index, share in shares {
    share == min(pieces[index].count, max(keep - total(pieces[..index]), 0))
  }
}

spec fn is_new<K: Keeper>(keeper: K, goal: Goal) -> Bool {
  keeper.is_for(goal) and every at: Size { keeper.times_found(at) == 0 }
}

// The keeper has gained each match that starts in from..to once, and nothing else.
spec fn adds_matches<K: Keeper>(was: K, now: K, goal: Goal, from: Int, to: Int) -> Bool {
  now.is_for(goal) and identical(now.terms(), was.terms()) and every at: Size {
    now.times_found(at) == was.times_found(at) + Int(from <= at < to and goal.is_at(at))
  }
}

spec fn times_held(stretches: [Interval], start: Int, size: Int) -> Int {
  stretches.count(stretch => stretch.holds(start, size))
}

proof fn beginning_matches(heights: [Height], beginning: [Height], seed: u64, start: Int) {
  require beginning.is_prefix_of(heights)
  claim if is_match(heights, seed, start) { is_match(beginning, seed, start) }
}

proof fn rising_starts_differ(starts: [Size], origin: Size) {
  require every i in 1..starts.size { starts[i - 1] < starts[i] }
  claim every at: Size {
    starts.count(start => origin + start == at) == Int(at >= origin and starts.has(at - origin))
  }

  claim every start in starts { start <= starts[starts.size - 1] }

  if starts.size > 0 { rising_starts_differ(starts[..starts.size - 1], origin) }
}
