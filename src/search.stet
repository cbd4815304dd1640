// Scans a long ridge in pieces, on all cores.
//
// A window belongs to the piece that it starts in. Each piece runs on past its seam just far enough
// to finish its own last window, so it never holds the whole of a window that isn't its own.
import parallel
import ./signature { Height, Signature }

// A piece is small enough to stay in a core's cache between being generated and being scanned.
const default_windows_per_piece = 1 << 15

// Threads take runs of pieces. There are many runs, so that no thread is left waiting at the end.
const run_count = 512

type Positive = Size where it > 0

// How many matches there are, and where the first few start.
pub data Findings { count: Size = 0, first_starts: List<Size> = [] }

// A way to cut a ridge into overlapping pieces.
type Division { length: Size, window_size: Positive, windows_per_piece: Positive }

// The points in start..end.
type Piece { start: Size, end: Size }

// Counts the matches among `length` points, and keeps the starts of the first `keep`. It asks
// `heights_in` for one piece of the ridge at a time.
pub fn find_matches(
  signature: Signature,
  length: Size,
  keep: Size,
  heights_in: pure fn(Size, Size) -> List<Height>,
  windows_per_piece: Positive = default_windows_per_piece,
) -> Findings {
  division = Division { length, window_size: signature.size(), windows_per_piece }
  parallel.fold(
    division.piece_count(),
    run_count,
    Findings {},
    (edit findings, index) => {
      piece = division.piece(index)
      starts = signature.find_in(heights_in(piece.start, piece.end))
      first_starts = starts.first_items(keep).map(start => Size(piece.start + start))
      findings.add_later(Findings { count: starts.size, first_starts }, keep)
    },
    (edit findings, take later) => findings.add_later(later, keep),
  )
}

fn Division.piece_count(self) -> Size {
  max(@length - @window_size + 1, 0).ceil_div(@windows_per_piece)
}

fn Division.piece(self, index: Size) -> Piece {
  require index < @piece_count()

  start = index * @windows_per_piece
  Piece { start, end: min(start + @windows_per_piece + @window_size - 1, @length) }
}

// Adds what was found further along the ridge.
fn Findings.add_later(edit self, later: Findings, keep: Size) {
  @count += later.count
  @first_starts.extend(later.first_starts)
  @first_starts.truncate(keep)
}
