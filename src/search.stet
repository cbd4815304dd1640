// Scans a long ridge in pieces, on all cores.
//
// A window belongs to the piece that it starts in. Each piece runs on past its seam just far enough
// to finish its own last window, so it never holds the whole of a window that isn't its own.
import parallel
import ./sieve { Goal, Receiver, Sieve }
import ./signature { Height, Signature }
import ./tallies { Findings, Tally }
import ./terrain

// Threads take a piece at a time. There are many, so that no thread is left waiting at the end. A
// piece's last lineups have empty lanes, so a small one is wasteful.
const most_pieces = 512
const fewest_windows_per_piece = 1 << 18

// Until all of the pieces are counted, nobody knows which have the first matches. Each keeps no
// more than this many meanwhile, and is scanned again if it turns out that more of them are wanted.
const most_kept_on_trial = 1024

// Where the sieve isn't enough, a piece is cut again, into parts that are small enough to stay in a
// core's cache between being generated and being scanned. Small parts waste less around a rare
// match, and large ones less on a long signature's overlap.
const fewest_windows_per_part = 1 << 13
const most_windows_per_part = 1 << 15

// The parts to scan are picked for one section of a piece at a time, so that their list stays
// short.
const windows_per_section = 1 << 25

// A shorter signature can match half of all windows, and then sieving costs more than it saves.
const fewest_points_to_sieve = 3

type Positive = Size where it > 0

// A way to cut a ridge, or a piece of one, into overlapping pieces.
type Division { whole: Piece, window_size: Positive, windows_per_piece: Positive }

// The points in start..end.
type Piece { start: Size, end: Size }

// Counts the matches among the first `length` points of a ridge, and keeps the starts of the first
// `keep`.
pub fn find_matches(signature: Signature, seed: u64, length: Size, keep: Size) -> Findings {
  sieve = Sieve.new(signature.heights)
  windows_per_piece =
    max(length.ceil_div(most_pieces).round_up(terrain.tile_size), fewest_windows_per_piece)
  division = Piece { start: 0, end: length }.divided(signature.size(), windows_per_piece)
  division.search(keep, most_kept_on_trial, (piece, wanted) => {
    scan_piece(signature, sieve, seed, piece, wanted)
  })
}

// Has `scan` count the matches in each piece and keep some of the first, and joins the results.
fn Division.search(
  self,
  keep: Size,
  keep_on_trial: Size,
  scan: pure fn(Piece, Size) -> Findings,
) -> Findings {
  trials =
    parallel.filled_by(@piece_count(), index => scan(@piece(index), min(keep, keep_on_trial)))
  shares = shares_of(trials, keep)
  pieces = parallel.filled_by(trials.size, index => {
    if shares[index] <= keep_on_trial { trials[index] } else { scan(@piece(index), shares[index]) }
  })

  var findings = Findings {}
  for later in pieces { findings.add_later(later, keep) }
  findings
}

// Returns how many of the first `keep` matches are in each piece.
fn shares_of(pieces: [Findings], keep: Size) -> List<Size> {
  var shares = List<Size>(), wanted = keep
  for piece in pieces {
    share = min(piece.count, wanted)
    shares.push(share)
    wanted -= share
  }

  shares
}

fn scan_piece(signature: Signature, sieve: Sieve, seed: u64, piece: Piece, keep: Size) -> Findings {
  var tally = Tally.new(keep)
  if fewest_points_to_sieve <= signature.size() <= sieve.size {
    scan_stretches(signature, sieve, seed, piece, edit tally)
  } else {
    windows_per_part = (8 * signature.size()).clamp(fewest_windows_per_part, most_windows_per_part)
    sections = piece.divided(signature.size(), windows_per_section)
    for index in 0..sections.piece_count() {
      scan_parts(signature, sieve, seed, sections.piece(index), windows_per_part, edit tally)
    }
  }

  tally.findings()
}

fn scan_stretches(signature: Signature, sieve: Sieve, seed: u64, piece: Piece, edit tally: Tally) {
  var scanner = Scanner { signature, tally, given: Given.new(sieve, seed) }
  sieve.pass(seed, piece.start, piece.end, edit scanner)
  tally = scanner.tally
}

// For proofs, what a receiver looks for and the start of each window that it has been given.
type Given { goal: ProofOnly<Goal>, starts: ProofOnly<List<Size>> = proof_only([]) }

fn Given.new(sieve: Sieve, seed: u64) -> Given {
  Given { goal: proof_only(Goal { heights: sieve.heights, seed }) }
}

inline fn Given.add(edit self, origin: Size, heights: [Height]) {
  spec count = heights.size - (old @goal).heights.size + 1
  claim every start: Size {
    @starts.count_of(start) == (old @starts).count_of(start) + Int(origin <= start < origin + count)
  }

  @starts = proof_only(@starts + starts_from(origin, count))
}

spec fn starts_from(origin: Size, count: Int) -> List<Size> {
  decreases count
  claim every start: Size {
    result.count_of(start) == Int(origin <= start < origin + count)
  }

  if count <= 0 { return [] }
  earlier = starts_from(origin, count - 1)
  if origin + count - 1 <= 1 << 56 { earlier + [Size(origin + count - 1)] } else { earlier }
}

// Scans each stretch that it's given.
type Scanner { signature: Signature, tally: Tally, given: Given }

Scanner is Receiver {
  spec fn goal(self) -> Goal { @given.goal }
  spec fn times_given(self, start: Size) -> Int { @given.starts.count_of(start) }

  inline fn receive(edit self, origin: Size, heights: [Height]) {
    @tally.add_marked(origin, @signature.mark_in(heights))
    @given.add(origin, heights)
  }
}

// Picks the parts in which a window of one of the stretches starts.
type Picker { parts: Division, sieve_size: Size, may_match: List<Bool>, given: Given }

Picker is Receiver {
  spec fn goal(self) -> Goal { @given.goal }
  spec fn times_given(self, start: Size) -> Int { @given.starts.count_of(start) }

  fn receive(edit self, origin: Size, heights: [Height]) {
    first = origin - @parts.whole.start
    last = first + heights.size - @sieve_size
    @may_match[first / @parts.windows_per_piece..=last / @parts.windows_per_piece].fill(true)
    @given.add(origin, heights)
  }
}

// Generates whole parts of the piece, and scans those.
fn scan_parts(
  signature: Signature,
  sieve: Sieve,
  seed: u64,
  piece: Piece,
  windows_per_part: Positive,
  edit tally: Tally,
) {
  parts = piece.divided(signature.size(), windows_per_part)

  // For a long signature, the sieve's stretches hold only the beginnings of windows. That's enough
  // to pass over the parts that have none.
  is_long = signature.size() > sieve.size
  may_match = List.filled(parts.piece_count(), not is_long)
  var picker = Picker { parts, sieve_size: sieve.size, may_match, given: Given.new(sieve, seed) }
  if is_long {
    sieve.pass(seed, piece.start, piece.end - signature.size() + sieve.size, edit picker)
  }

  for index in 0..parts.piece_count() {
    if not picker.may_match[index] { continue }

    part = parts.piece(index)
    tally.add_all(part.start, signature.find_in(terrain.heights(seed, part.start, part.end)))
  }
}

fn Piece.divided(self, window_size: Positive, windows_per_piece: Positive) -> Division {
  Division { whole: self, window_size, windows_per_piece }
}

fn Division.piece_count(self) -> Size {
  max(@whole.end - @whole.start - @window_size + 1, 0).ceil_div(@windows_per_piece)
}

fn Division.piece(self, index: Size) -> Piece {
  require index < @piece_count()
  claim @whole.start <= result.start < result.end <= @whole.end
  claim result.end - result.start < @windows_per_piece + @window_size

  start = @whole.start + index * @windows_per_piece
  Piece { start, end: min(start + @windows_per_piece + @window_size - 1, @whole.end) }
}

spec fn Piece.holds(self, start: Int, size: Int) -> Bool {
  @start <= start and start + size <= @end
}

// No window is lost or repeated at a seam: exactly one piece holds the whole of it.
pub proof fn one_piece_holds_each_window(
  from: Size,
  to: Size,
  window_size: Positive,
  windows_per_piece: Positive,
  start: Size,
) {
  require from <= start, start + window_size <= to

  spec division = Piece { start: from, end: to }.divided(window_size, windows_per_piece)
  spec owner = (start - from) / windows_per_piece
  claim owner < division.piece_count()
  claim every index in 0..division.piece_count() {
    division.piece(index).holds(start, window_size) == (index == owner)
  }
}
