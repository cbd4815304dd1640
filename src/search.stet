// Scans a long ridge in pieces, on all cores.
//
// A window belongs to the piece that it starts in. Each piece runs on past its seam just far enough
// to finish its own last window, so it never holds the whole of a window that isn't its own.
import parallel
import ./signature { Height, Signature }

// A piece is small enough to stay in a core's cache between being generated and being scanned.
const default_windows_per_piece = 1 << 15

// Threads take runs of pieces. There are many runs, so that no thread is left waiting at the end.
const run_count = 512

type Positive = Size where it > 0

// How many matches there are, and where the first few start.
pub data Findings { count: Size = 0, first_starts: List<Size> = [] }

// A way to cut a ridge into overlapping pieces.
type Division { length: Size, window_size: Positive, windows_per_piece: Positive }

// The points in start..end.
type Piece { start: Size, end: Size }

// Counts the matches among `length` points, and keeps the starts of the first `keep`. It asks
// `heights_in` for one piece of the ridge at a time.
pub fn find_matches(
  signature: Signature,
  length: Size,
  keep: Size,
  heights_in: pure fn(Size, Size) -> List<Height>,
  windows_per_piece: Positive = default_windows_per_piece,
) -> Findings {
  division = Division { length, window_size: signature.size(), windows_per_piece }
  parallel.fold(
    division.piece_count(),
    run_count,
    Findings {},
    (edit findings, index) => {
      piece = division.piece(index)
      starts = signature.find_in(heights_in(piece.start, piece.end))
      first_starts = starts.first_items(keep).map(start => Size(piece.start + start))
      findings.add_later(Findings { count: starts.size, first_starts }, keep)
    },
    (edit findings, take later) => findings.add_later(later, keep),
  )
}

fn Division.piece_count(self) -> Size {
  max(@length - @window_size + 1, 0).ceil_div(@windows_per_piece)
}

fn Division.piece(self, index: Size) -> Piece {
  require index < @piece_count()
  claim result.start < result.end <= @length
  claim result.end - result.start < @windows_per_piece + @window_size

  start = index * @windows_per_piece
  Piece { start, end: min(start + @windows_per_piece + @window_size - 1, @length) }
}

spec fn Piece.holds(self, start: Int, size: Int) -> Bool {
  @start <= start and start + size <= @end
}

// No window is lost or repeated at a seam: exactly one piece holds the whole of it.
pub proof fn one_piece_holds_each_window(
  length: Size,
  window_size: Positive,
  windows_per_piece: Positive,
  start: Size,
) {
  require start + window_size <= length

  spec division = Division { length, window_size, windows_per_piece }
  spec owner = start / windows_per_piece
  claim owner < division.piece_count()
  claim every index in 0..division.piece_count() {
    division.piece(index).holds(start, window_size) == (index == owner)
  }
}

// Adds what was found further along the ridge.
fn Findings.add_later(edit self, later: Findings, keep: Size) {
  @count += later.count
  @first_starts.extend(later.first_starts)
  @first_starts.truncate(keep)
}
