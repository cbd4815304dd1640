// Counts matches and keeps the best few, whatever order they are found in.
import ./likeness { Shape }
import ./signature { Height }
import ./terrain

part proofs/podiums

// The span is the meters between its lowest and highest points.
pub data Match { start: Size, likeness: Int, span: Int }

inline fn Match.beats(self, other: Match) -> Bool {
  if @likeness != other.likeness { return @likeness > other.likeness }
  if @span != other.span { return @span > other.span }
  @start < other.start
}

// The windows of a seed's real ridge, judged against a scribble's own heights.
pub data Contest { scribble: List<Int>, seed: u64 }

pub spec fn Contest.window(self, start: Size) -> List<Int> { ground_under(@scribble, @seed, start) }

// A real height for each point of the scribble, from `start` on.
spec fn ground_under(scribble: [Int], seed: u64, start: Size) -> List<Int> {
  claim result.size == scribble.size
  claim every at in 0..scribble.size { result[at] == terrain.ground(seed, start + at) }

  if scribble.size == 0 { return [] }
  last = scribble.size - 1
  ground_under(scribble[..last], seed, start) + [terrain.ground(seed, start + last)]
}

pub spec fn Contest.likeness_at(self, start: Size) -> Int {
  opaque
  likeness.likeness_of(@scribble, @window(start))
}

pub spec fn Contest.span_at(self, start: Size) -> Int {
  opaque
  likeness.span_of(@window(start))
}

// The greater likeness comes first, then the greater span, and then the earlier start.
pub spec fn Contest.is_before(self, start: Size, other: Size) -> Bool {
  lead = @likeness_at(start) - @likeness_at(other)
  extra_span = @span_at(start) - @span_at(other)
  lead > 0 or (lead == 0 and (extra_span > 0 or (extra_span == 0 and start < other)))
}

pub spec fn Contest.agrees_with(self, entry: Match) -> Bool {
  entry.likeness == @likeness_at(entry.start) and entry.span == @span_at(entry.start)
}

// How many matches there are, and the best few, from the best of all down.
pub data Standings { count: Size = 0, best: List<Match> = [] }

// They count the matches that start at these places, and have the best `keep` of them in order.
pub spec fn Standings.sum_up(self, contest: Contest, starts: [Size], keep: Size) -> Bool {
  @count == starts.size
    and @best.size == min(keep, starts.size)
    and are_in_order(contest, @best)
    and every entry in @best { starts.has(entry.start) and contest.agrees_with(entry) }
    and every start in starts { is_placed(contest, @best, start, keep) }
}

// A match is left out only if there's no room, and all that are kept come before it.
spec fn is_placed(contest: Contest, best: [Match], start: Size, keep: Size) -> Bool {
  (any entry in best { entry.start == start })
    or (best.size == keep and every entry in best { contest.is_before(entry.start, start) })
}

spec fn are_in_order(contest: Contest, entries: [Match]) -> Bool {
  every j in 0..entries.size {
    every i in 0..j { contest.is_before(entries[i].start, entries[j].start) }
  }
}

// Where the matches start on each side of a seam.
pub spec data SeamSides { contest: Contest, earlier: List<Size>, later: List<Size> }

pub spec fn SeamSides.are_summed_up(self, first: Standings, second: Standings, keep: Size) -> Bool {
  first.sum_up(@contest, @earlier, keep)
    and second.sum_up(@contest, @later, keep)
    and every start in @earlier { not @later.has(start) }
}

// Joins the standings from the two sides of a seam.
pub fn Standings.joined(
  self,
  other: Standings,
  keep: Size,
  sides: ProofOnly<SeamSides>,
) -> Standings {
  proved require sides.are_summed_up(self, other, keep)
  claim result.sum_up(sides.contest, sides.earlier + sides.later, keep)

  var best = List<Match>(), mine: Size = 0, theirs: Size = 0
  for done in 0..min(keep, @best.size + other.best.size) {
    invariant best.size == done, mine + theirs == done

    // What's merged so far is the fronts of the lists, in order, and beats the rest of both.
    invariant are_ranked(best), come_from(best, @best, mine, other.best, theirs)
    invariant have_first(best, @best, mine), have_first(best, other.best, theirs)

    if theirs == other.best.size or (mine < @best.size and @best[mine].beats(other.best[theirs])) {
      best.push(@best[mine])
      mine += 1
    } else {
      best.push(other.best[theirs])
      theirs += 1
    }
  }

  joined = Standings { count: @count + other.count, best }
  proof sides.merge_sums_up(self, mine, other, theirs, joined, keep)
  joined
}

// The heap has the best few matches, with the worst of those on top. Only proofs know the others.
pub type Podium {
  pub readonly keep: Size,
  pub readonly contest: ProofOnly<Contest>,
  shape: Frozen<Shape>,
  count: Size = 0,
  best: Heap<Match> = Heap(),
  others: ProofOnly<List<Size>> = proof_only([]),
}
  claim @contest.scribble == @shape.heights
  claim @count == @best.size + @others.size, @best.size == min(@keep, @count)
  claim is_heap(@best.items(), is_worse), lead(@contest, @best.items(), @others)

pub spec fn Podium.times_added(self, start: Size) -> Int {
  times_in(@best.items(), start) + @others.count_of(start)
}

spec fn times_in(entries: [Match], start: Size) -> Int {
  entries.count(entry => entry.start == start)
}

// The entries are judged rightly, and none of the others should come before one of them.
spec fn lead(contest: Contest, entries: [Match], others: [Size]) -> Bool {
  every entry in entries {
    contest.agrees_with(entry)
      and every other in others { not contest.is_before(other, entry.start) }
  }
}

pub fn Podium.new(shape: Frozen<Shape>, seed: u64, keep: Size) -> Podium {
  claim result.keep == keep, result.contest == Contest { scribble: shape.heights, seed }
  claim every start: Size { result.times_added(start) == 0 }

  Podium { keep, contest: proof_only(Contest { scribble: shape.heights, seed }), shape }
}

// Adds the match at ridge[at], where the ridge begins at `origin`.
pub inline fn Podium.add(edit self, origin: Size, ridge: [Height], at: Size) {
  proved require terrain.is_ground(@contest.seed, origin, ridge), origin + at <= Size.largest()
  claim every start: Size {
    @times_added(start) == (old self).times_added(start) + Int(start == origin + at)
  }

  start: Size = origin + at
  if @contender(start, ridge[at..at + @shape.size()]) is some(entry) {
    if @best.size < @keep {
      @best.push(entry, is_worse)
    } else {
      worst = @best.replace_first(entry, is_worse)
      @others = proof_only(@others + [worst.start])
    }
  } else {
    @others = proof_only(@others + [start])
  }

  @count += 1
}

// Judges a match, if it's among the best so far.
inline fn Podium.contender(self, start: Size, window: [Height]) -> Match? {
  proved require terrain.is_ground(@contest.seed, start, window), window.size == @shape.size()
  claim if result is some(entry) {
    entry.start == start and @contest.agrees_with(entry) and @would_keep(entry)
  } else {
    @best.size == @keep and lead(@contest, @best.items(), [start])
  }

  prove likeness.widened(window) == @contest.window(start)
  prove @contest.likeness_at(start) <= likeness.perfect
  prove every entry in @best.items() { not @best.items()[0].beats(entry) }

  // A short or level scribble has a vast number of perfect matches. Once a few of those are kept,
  // the span is enough to turn the rest away.
  at_best = Match { start, likeness: likeness.perfect, span: likeness.span(window) }
  if not @would_keep(at_best) { return none }

  entry = Match { ..at_best, likeness: @shape.likeness(window) }
  if @would_keep(entry) { entry } else { none }
}

inline fn Podium.would_keep(self, entry: Match) -> Bool {
  @best.size < @keep or (@best.peek() is some(worst) and entry.beats(worst))
}

fn is_worse(entry: Match, other: Match) -> Bool { other.beats(entry) }

pub fn Podium.standings(take self) -> Standings {
  claim (old self).gives(result)

  count = @count
  var best = (take @best).into_list()
  best.sort_with((entry, other) => entry.beats(other))
  Standings { count, best }
}

pub spec fn Podium.gives(self, standings: Standings) -> Bool {
  standings.count == @count
    and is_permutation(standings.best, @best.items())
    and never_improve(standings.best)
}

// If `starts` has all that was added, once each, then the standings sum it up.
pub proof fn Podium.sums_up(self, standings: Standings, starts: [Size]) {
  require @gives(standings)
  require every at: Size {
    @times_added(at) == starts.count_of(at) and starts.count_of(at) <= 1
  }

  claim standings.sum_up(@contest, starts, @keep)

  leaders_sum_up(@contest, standings, @others, starts, @keep)
}
