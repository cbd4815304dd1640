// Why the matches of the intervals, one after another, are those of the whole.
part of divisions

pub spec fn Division.matches_in_interval(self, goal: Goal, index: Size) -> List<Size> {
  require index < @count()

  matches_inside(@interval(index), goal, @window_size)
}

pub spec fn Division.matches_before(self, goal: Goal, index: Size) -> List<Size> {
  matches_in(goal, @whole.start, @seam(index))
}

// The windows that start before this belong to the intervals before `index`.
pub spec fn Division.seam(self, index: Int) -> Int {
  min(@whole.start + index * @windows_each, @whole.end - @window_size + 1)
}

pub proof fn Division.interval_is_between_seams(self, index: Size) {
  require index < @count()
  claim @whole.start <= @seam(index) < @seam(index + 1)
  claim @interval(index).start == @seam(index),
    @interval(index).end - @window_size + 1 == @seam(index + 1)
}

pub proof fn Division.interval_follows(self, goal: Goal, index: Size) {
  require index < @count()
  claim @matches_before(goal, index + 1)
    == @matches_before(goal, index) + @matches_in_interval(goal, index)

  matches_join(goal, @whole.start, @seam(index), @seam(index + 1))
}

pub proof fn Division.interval_has_new_matches(self, goal: Goal, index: Size) {
  require index < @count()
  claim every start in @matches_before(goal, index) {
    not @matches_in_interval(goal, index).has(start)
  }

  lists_each_match_once(goal, @whole.start, @seam(index))
  lists_each_match_once(goal, @seam(index), @seam(index + 1))
}
