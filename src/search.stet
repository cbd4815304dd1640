// Scans a long ridge in pieces, on all cores.
//
// A window belongs to the piece that it starts in. Each piece runs on past its seam just far enough
// to finish its own last window, so it never holds the whole of a window that isn't its own.
import parallel
import ./sieve { Sieve }
import ./signature { Signature }
import ./terrain

// A piece is never held all at once. Its last lineups have empty lanes, so a larger one wastes
// less, but a short ridge needs small ones to keep every core busy.
const fewest_windows_per_piece = 1 << 18
const most_windows_per_piece = 1 << 25

// Where the sieve isn't enough, a piece is cut again, into parts that are small enough to stay in a
// core's cache between being generated and being scanned. Small parts waste less around a rare
// match, and large ones less on a long signature's overlap.
const fewest_windows_per_part = 1 << 13
const most_windows_per_part = 1 << 15

// A shorter signature can match half of all windows, and then sieving costs more than it saves.
const fewest_points_to_sieve = 3

// Threads take runs of pieces. There are many runs, so that no thread is left waiting at the end.
const run_count = 512

type Positive = Size where it > 0

// How many matches there are, and where the first few start.
pub data Findings { count: Size = 0, first_starts: List<Size> = [] }

// A way to cut a ridge into overlapping pieces.
type Division { length: Size, window_size: Positive, windows_per_piece: Positive }

// The points in start..end.
type Piece { start: Size, end: Size }

// Matches that arrive in any order. The heap has the first few, with the last of those on top.
type Tally { keep: Size, count: Size = 0, first_starts: Heap<Size> = Heap() }

// Counts the matches among the first `length` points of a ridge, and keeps the starts of the first
// `keep`.
pub fn find_matches(signature: Signature, seed: u64, length: Size, keep: Size) -> Findings {
  sieve = Sieve.new(signature.heights)
  windows_per_piece = (length / run_count).round_up(terrain.tile_size)
    .clamp(fewest_windows_per_piece, most_windows_per_piece)
  windows_per_part = (8 * signature.size()).clamp(fewest_windows_per_part, most_windows_per_part)
  division = Division { length, window_size: signature.size(), windows_per_piece }
  division.search(keep, (piece, edit tally) => {
    if fewest_points_to_sieve <= signature.size() <= sieve.size {
      scan_stretches(signature, sieve, seed, piece, edit tally)
    } else {
      scan_parts(signature, sieve, seed, piece, windows_per_part, edit tally)
    }
  })
}

// Has `scan` tally the matches in each piece, and joins the results.
fn Division.search(self, keep: Size, scan: pure fn(Piece, edit Tally)) -> Findings {
  parallel.fold(
    @piece_count(),
    run_count,
    Findings {},
    (edit findings, index) => {
      var tally = Tally { keep: keep - findings.first_starts.size }
      scan(@piece(index), edit tally)
      findings.add_later(tally.findings(), keep)
    },
    (edit findings, take later) => findings.add_later(later, keep),
  )
}

fn scan_stretches(signature: Signature, sieve: Sieve, seed: u64, piece: Piece, edit tally: Tally) {
  sieve.each_stretch(seed, piece.start, piece.end, (origin, heights) => {
    tally.add_marked(origin, signature.mark_in(heights))
  })
}

// Generates whole parts of the piece, and scans those.
fn scan_parts(
  signature: Signature,
  sieve: Sieve,
  seed: u64,
  piece: Piece,
  windows_per_part: Positive,
  edit tally: Tally,
) {
  parts = Division {
    length: piece.end - piece.start,
    window_size: signature.size(),
    windows_per_piece: windows_per_part,
  }

  // For a long signature, the sieve's stretches hold only the beginnings of windows. That's enough
  // to pass over the parts that have none.
  is_long = signature.size() > sieve.size
  var may_match = List.filled(parts.piece_count(), not is_long)
  if is_long {
    end = piece.end - signature.size() + sieve.size
    sieve.each_stretch(seed, piece.start, end, (origin, heights) => {
      first = origin - piece.start
      last = first + heights.size - sieve.size
      may_match[first / windows_per_part..=last / windows_per_part].fill(true)
    })
  }

  for index in 0..may_match.size {
    if not may_match[index] { continue }

    part = parts.piece(index)
    origin = piece.start + part.start
    heights = terrain.heights(seed, origin, piece.start + part.end)
    tally.add_all(origin, signature.find_in(heights))
  }
}

fn Division.piece_count(self) -> Size {
  max(@length - @window_size + 1, 0).ceil_div(@windows_per_piece)
}

fn Division.piece(self, index: Size) -> Piece {
  require index < @piece_count()
  claim result.start < result.end <= @length
  claim result.end - result.start < @windows_per_piece + @window_size

  start = index * @windows_per_piece
  Piece { start, end: min(start + @windows_per_piece + @window_size - 1, @length) }
}

spec fn Piece.holds(self, start: Int, size: Int) -> Bool {
  @start <= start and start + size <= @end
}

// No window is lost or repeated at a seam: exactly one piece holds the whole of it.
pub proof fn one_piece_holds_each_window(
  length: Size,
  window_size: Positive,
  windows_per_piece: Positive,
  start: Size,
) {
  require start + window_size <= length

  spec division = Division { length, window_size, windows_per_piece }
  spec owner = start / windows_per_piece
  claim owner < division.piece_count()
  claim every index in 0..division.piece_count() {
    division.piece(index).holds(start, window_size) == (index == owner)
  }
}

// Adds what was found further along the ridge.
fn Findings.add_later(edit self, later: Findings, keep: Size) {
  @count += later.count
  @first_starts.extend(later.first_starts)
  @first_starts.truncate(keep)
}

fn Tally.add(edit self, start: Size) {
  @count += 1
  if not @would_keep(start) { return }

  if @first_starts.size == @keep { @first_starts.pop(is_later) }
  @first_starts.push(start, is_later)
}

// The starts count from `origin`.
fn Tally.add_all(edit self, origin: Size, starts: [Size]) {
  if not @would_keep(origin) {
    @count += starts.size
    return
  }

  for start in starts { @add(origin + start) }
}

// Adds a match for each bit, counting from `origin`.
inline fn Tally.add_marked(edit self, origin: Size, marks: u64) {
  if not @would_keep(origin) {
    @count += marks.count_ones()
    return
  }

  for bit in 0..marks.bit_width() {
    if (marks >> bit) & 1 == 1 { @add(origin + bit) }
  }
}

inline fn Tally.would_keep(self, start: Size) -> Bool {
  @first_starts.size < @keep or (@first_starts.peek() is some(last) and start < last)
}

fn is_later(start: Size, other: Size) -> Bool { start > other }

fn Tally.findings(self) -> Findings {
  Findings { count: @count, first_starts: @first_starts.unordered().sorted() }
}
