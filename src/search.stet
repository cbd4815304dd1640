// Scans a long ridge in pieces, on all cores.
import parallel
import ./divisions { Division, Positive, matches_inside }
import ./goals { Goal, lists_each_match_once, matches_in }
import ./intervals { Interval }
import ./keepers { Keeper }
import ./likeness { Shape }
import ./podiums { Contest, Parts, Podium, Standings }
import ./sieve { Receiver, Sieve }
import ./signature { Height, Signature }
import ./tallies { Findings, Tally }
import ./terrain { is_match }

part proofs/search

// Threads take a piece at a time. There are many, so that no thread is left waiting at the end. A
// piece's last lineups have empty lanes, so a small one is wasteful.
const most_pieces = 512
const fewest_windows_per_piece = 1 << 18

// Until all of the pieces are counted, nobody knows which have the first matches. Each keeps no
// more than this many meanwhile, and is scanned again if it turns out that more of them are wanted.
const most_kept_on_trial = 1024

// Any piece may have all of the best matches, so each keeps as many as are wanted. There are fewer
// pieces if they'd keep more than this many together, but still one for each thread.
const most_kept_on_podiums = 1 << 14

// Where the sieve isn't enough, a piece is cut again, into parts that are small enough to stay in a
// core's cache between being generated and being scanned. Small parts waste less around a rare
// match, and large ones less on a long signature's overlap. A signature that is longer than the
// largest gets parts of its own length.
const fewest_windows_per_part = 1 << 13
const most_windows_per_part = 1 << 15

// The parts to scan are picked for one section of a piece at a time, so that their list stays
// short.
const windows_per_section = 1 << 25

// A shorter signature can match half of all windows, and then sieving costs more than it saves.
const fewest_points_to_sieve = 3

// Counts the matches among the first `length` points of a ridge, and keeps the starts of the first
// `keep`.
pub fn find_matches(signature: Signature, seed: u64, length: Size, keep: Size) -> Findings {
  spec goal = Goal { heights: signature.heights, seed }
  claim result.sum_up(matches_in(goal, 0, length - signature.size() + 1), keep)

  division = divide_ridge(length, signature.size(), most_pieces)
  search_pieces(division, proof_only(goal), keep, most_kept_on_trial, (piece, wanted) => {
    scan_piece(signature, seed, piece, wanted)
  })
}

// Counts the same matches, and keeps the `keep` that are most like the shape.
pub fn find_best(
  signature: Signature,
  shape: Frozen<Shape>,
  seed: u64,
  length: Size,
  keep: Size,
  threads: Positive,
) -> Standings {
  spec goal = Goal { heights: signature.heights, seed }
  spec contest = Contest { scribble: shape.heights, seed }
  require shape.size() == signature.size()
  claim result.sum_up(contest, matches_in(goal, 0, length - signature.size() + 1), keep)

  piece_limit = max(min(most_kept_on_podiums / max(keep, 1), most_pieces), threads)
  division = divide_ridge(length, signature.size(), piece_limit)
  pieces = parallel.filled_by(division.count(), index => {
    judge_piece(signature, shape, seed, division.interval(index), keep)
  })

  var standings = Standings {}
  for index, piece in pieces {
    invariant standings.sum_up(contest, division.matches_before(goal, index), keep)

    spec earlier = division.matches_before(goal, index)
    spec later = division.matches_in_interval(goal, index)
    proof division.interval_follows(goal, index)
    proof division.interval_has_new_matches(goal, index)
    standings = standings.joined(piece, keep, proof_only(Parts { contest, earlier, later }))
  }

  standings
}

fn divide_ridge(length: Size, window_size: Positive, piece_limit: Positive) -> Division {
  windows_each =
    max(length.ceil_div(piece_limit).round_up(terrain.tile_size), fewest_windows_per_piece)
  Division.new(Interval { start: 0, end: length }, window_size, windows_each)
}

// Has `scan` count the matches in each piece and keep some of the first, and joins the results.
fn search_pieces(
  pieces: Division,
  goal: ProofOnly<Goal>,
  keep: Size,
  keep_on_trial: Size,
  scan: pure fn(Interval, Size) -> Findings,
) -> Findings {
  proved require every index in 0..pieces.count() {
    every wanted: Size {
      if scan(pieces.interval(index), wanted) returns findings {
        findings.sum_up(pieces.matches_in_interval(goal, index), wanted)
      }
    }
  }

  claim result.sum_up(matches_inside(pieces.whole, goal, pieces.window_size), keep)

  trials = parallel.filled_by(
    pieces.count(),
    index => scan(pieces.interval(index), min(keep, keep_on_trial)),
  )
  prove every index, trial in trials {
    trial.sum_up(pieces.matches_in_interval(goal, index), min(keep, keep_on_trial))
  }

  shares = shares_of(trials, keep)
  found = parallel.filled_by(trials.size, index => {
    if shares[index] <= keep_on_trial {
      trials[index]
    } else {
      scan(pieces.interval(index), shares[index])
    }
  })

  prove every index, piece in found {
    kept = if shares[index] <= keep_on_trial { min(keep, keep_on_trial) } else { shares[index] }
    piece.sum_up(pieces.matches_in_interval(goal, index), kept)
  }

  var findings = Findings {}
  for index, later in found {
    invariant findings.sum_up(pieces.matches_before(goal, index), keep)
    invariant findings.count == total(trials[..index])

    proof pieces.interval_follows(goal, index)
    findings.add_later(later, keep)
  }

  findings
}

// Returns how many of the first `keep` matches are in each piece.
fn shares_of(pieces: [Findings], keep: Size) -> List<Size> {
  claim result.size == pieces.size, are_shares(pieces, keep, result)

  var shares = List<Size>(), wanted = keep
  for index, piece in pieces {
    invariant wanted == max(keep - total(pieces[..index]), 0)

    share = min(piece.count, wanted)
    shares.push(share)
    wanted -= share
  }

  shares
}

fn scan_piece(signature: Signature, seed: u64, piece: Interval, keep: Size) -> Findings {
  spec goal = Goal { heights: signature.heights, seed }
  claim result.sum_up(matches_inside(piece, goal, signature.size()), keep)

  tally = scan_into(signature, seed, piece, Tally.new(keep))
  findings = tally.findings()
  proof lists_each_match_once(goal, piece.start, piece.end - signature.size() + 1)
  proof tally.sums_up(findings, matches_inside(piece, goal, signature.size()))
  findings
}

fn judge_piece(
  signature: Signature,
  shape: Frozen<Shape>,
  seed: u64,
  piece: Interval,
  keep: Size,
) -> Standings {
  spec goal = Goal { heights: signature.heights, seed }
  spec contest = Contest { scribble: shape.heights, seed }
  claim result.sum_up(contest, matches_inside(piece, goal, signature.size()), keep)

  podium = scan_into(signature, seed, piece, Podium.new(shape, seed, keep))
  spec filled = podium
  standings = podium.standings()
  proof lists_each_match_once(goal, piece.start, piece.end - signature.size() + 1)
  proof filled.sums_up(standings, matches_inside(piece, goal, signature.size()))
  standings
}

// Gives a new keeper each match in the piece, once.
fn scan_into<K: Keeper>(signature: Signature, seed: u64, piece: Interval, take keeper: K) -> K {
  spec goal = Goal { heights: signature.heights, seed }
  proved require is_new(keeper, goal)
  claim adds_matches(old keeper, result, goal, piece.start, piece.end - signature.size() + 1)

  sieve = Sieve.new(signature.heights)
  if fewest_points_to_sieve <= signature.size() <= sieve.size {
    var scanner = Scanner { signature, seed, terms: proof_only(keeper.terms()), keeper }
    sieve.pass(seed, piece.start, piece.end, edit scanner)
    return take scanner.keeper
  }

  scan_sections(signature, sieve, seed, piece, edit keeper)
  keeper
}

// Scans each stretch that it's given, and passes on only real matches.
type Scanner<K: Keeper> { signature: Signature, seed: u64, terms: ProofOnly<K.Terms>, keeper: K }
  claim @keeper.is_for(Goal { heights: @signature.heights, seed: @seed })
  claim identical(@keeper.terms(), @terms)
  claim every at: Size {
    is_match(@signature.heights, @seed, at) or @keeper.times_found(at) == 0
  }

Scanner<K: Keeper> is Receiver {
  spec fn goal(self) -> Goal { Goal { heights: @signature.heights, seed: @seed } }
  spec fn times_given(self, start: Size) -> Int { @keeper.times_found(start) }

  inline fn receive(edit self, origin: Size, heights: [Height]) {
    @keeper.take_marked(proof_only(@goal()), origin, heights, @signature.mark_in(heights))
  }
}

fn scan_sections<K: Keeper>(
  signature: Signature,
  sieve: Sieve,
  seed: u64,
  piece: Interval,
  edit keeper: K,
) {
  spec goal = Goal { heights: signature.heights, seed }
  proved require sieve.heights.is_prefix_of(signature.heights), keeper.is_for(goal)
  claim adds_matches(old keeper, keeper, goal, piece.start, piece.end - signature.size() + 1)

  windows_per_part = (8 * signature.size()).clamp(fewest_windows_per_part, most_windows_per_part)
  sections = Division.new(piece, signature.size(), windows_per_section)
  for index in 0..sections.count() {
    invariant adds_matches(old keeper, keeper, goal, piece.start, sections.seam(index))

    parts = Division.new(sections.interval(index), signature.size(), windows_per_part)
    scan_parts(signature, sieve, seed, parts, edit keeper)
  }
}

// Generates whole parts of a piece, and scans those.
fn scan_parts<K: Keeper>(
  signature: Signature,
  sieve: Sieve,
  seed: u64,
  parts: Division,
  edit keeper: K,
) {
  spec goal = Goal { heights: signature.heights, seed }
  spec piece = parts.whole
  proved require sieve.heights.is_prefix_of(signature.heights), keeper.is_for(goal)
  proved require parts.window_size == signature.size()
  claim adds_matches(old keeper, keeper, goal, piece.start, piece.end - signature.size() + 1)

  may_match = if signature.size() > sieve.size {
    pick_parts(parts, sieve, seed)
  } else {
    List.filled(parts.count(), true)
  }

  for index in 0..parts.count() {
    invariant adds_matches(old keeper, keeper, goal, piece.start, parts.seam(index))

    proof parts.interval_is_between_seams(index)
    if may_match[index] {
      scan_part(signature, seed, parts.interval(index), edit keeper)
    } else {
      prove every at in parts.seam(index)..parts.seam(index + 1) { not goal.is_at(at) } by {
        beginning_matches(signature.heights, sieve.heights, seed, at)
      }
    }
  }
}

fn scan_part<K: Keeper>(signature: Signature, seed: u64, part: Interval, edit keeper: K) {
  spec goal = Goal { heights: signature.heights, seed }
  proved require keeper.is_for(goal)
  claim adds_matches(old keeper, keeper, goal, part.start, part.end - signature.size() + 1)

  heights = terrain.heights(seed, part.start, part.end)
  starts = signature.find_in(heights)
  proof rising_starts_differ(starts, part.start)
  keeper.take_all(proof_only(goal), part.start, heights, starts)
}

// For a long signature, the sieve's stretches hold only the beginnings of windows. That's enough to
// pass over the parts that have none. Returns whether each part has to be scanned.
fn pick_parts(parts: Division, sieve: Sieve, seed: u64) -> List<Bool> {
  claim every at in parts.whole.start..parts.whole.end - parts.window_size + 1 {
    if is_match(sieve.heights, seed, at) { result.get(parts.owner(at)) == true }
  }

  var picker = Picker {
    parts,
    sieve_size: sieve.size,
    may_match: List.filled(parts.count(), false),
    sought: proof_only(Goal { heights: sieve.heights, seed }),
  }

  sieve.pass(seed, parts.whole.start, parts.whole.end - parts.window_size + sieve.size, edit picker)

  picker.may_match
}

// Picks the parts in which a window of one of its stretches starts.
type Picker {
  parts: Division,
  sieve_size: Size,
  may_match: List<Bool>,
  sought: ProofOnly<Goal>,
  given: ProofOnly<List<Interval>> = proof_only([]),
}
  claim @sieve_size == @sought.heights.size
  claim every at: Size {
    if times_held(@given, at, @sieve_size) > 0 { @may_match.get(@parts.owner(at)) == true }
  }

Picker is Receiver {
  spec fn goal(self) -> Goal { @sought }
  spec fn times_given(self, start: Size) -> Int { times_held(@given, start, @sieve_size) }

  fn receive(edit self, origin: Size, heights: [Height]) {
    end = origin + heights.size
    (first, last) = (@parts.owner(origin), @parts.owner(end - @sieve_size))
    @may_match[first..=last].fill(true)
    @given = proof_only(@given + [Interval { start: origin, end }])
  }
}
