// Why the matches of the pieces, one after another, are those of the whole ridge.
part of search

spec fn Piece.matches(self, goal: Goal, size: Positive) -> List<Size> {
  matches_in(goal, @start, @end - size + 1)
}

spec fn Division.matches_in_piece(self, goal: Goal, index: Size) -> List<Size> {
  require index < @piece_count()

  @piece(index).matches(goal, @window_size)
}

spec fn Division.matches_before(self, goal: Goal, index: Size) -> List<Size> {
  matches_in(goal, @whole.start, @seam(index))
}

// The windows that start before this belong to the pieces before `index`.
spec fn Division.seam(self, index: Int) -> Int {
  min(@whole.start + index * @windows_per_piece, @whole.end - @window_size + 1)
}

proof fn Division.piece_is_between_seams(self, index: Size) {
  require index < @piece_count()
  claim @whole.start <= @seam(index) < @seam(index + 1)
  claim @piece(index).start == @seam(index),
    @piece(index).end - @window_size + 1 == @seam(index + 1)
}

proof fn Division.piece_follows(self, goal: Goal, index: Size) {
  require index < @piece_count()
  claim @matches_before(goal, index + 1)
    == @matches_before(goal, index) + @matches_in_piece(goal, index)

  matches_join(goal, @whole.start, @seam(index), @seam(index + 1))
}

proof fn Division.piece_has_new_matches(self, goal: Goal, index: Size) {
  require index < @piece_count()
  claim every start in @matches_before(goal, index) {
    not @matches_in_piece(goal, index).has(start)
  }

  lists_each_match_once(goal, @whole.start, @seam(index))
  lists_each_match_once(goal, @seam(index), @seam(index + 1))
}

spec fn total(pieces: [Findings]) -> Int { pieces.sum(piece => piece.count) }

spec fn are_shares(pieces: [Findings], keep: Size, shares: [Size]) -> Bool {
  shares.size <= pieces.size and every index, share in shares {
    share == min(pieces[index].count, max(keep - total(pieces[..index]), 0))
  }
}

spec fn is_new<K: Keeper>(keeper: K, goal: Goal) -> Bool {
  keeper.is_for(goal) and every at: Size { keeper.times_found(at) == 0 }
}

// The keeper has gained each match that starts in from..to once, and nothing else.
spec fn adds_matches<K: Keeper>(was: K, now: K, goal: Goal, from: Int, to: Int) -> Bool {
  now.is_for(goal) and identical(now.terms(), was.terms()) and every at: Size {
    now.times_found(at) == was.times_found(at) + Int(from <= at < to and goal.is_at(at))
  }
}

spec fn times_held(stretches: [Piece], start: Int, size: Int) -> Int {
  stretches.count(stretch => stretch.holds(start, size))
}

proof fn beginning_matches(heights: [Height], beginning: [Height], seed: u64, start: Int) {
  require beginning.is_prefix_of(heights)
  claim if is_match(heights, seed, start) { is_match(beginning, seed, start) }
}

proof fn rising_starts_differ(starts: [Size], origin: Size) {
  require every i in 1..starts.size { starts[i - 1] < starts[i] }
  claim every at: Size {
    starts.count(start => origin + start == at) == Int(at >= origin and starts.has(at - origin))
  }

  claim every start in starts { start <= starts[starts.size - 1] }

  if starts.size > 0 { rising_starts_differ(starts[..starts.size - 1], origin) }
}
