// Cuts the ridge into pieces, which the threads of a search take one at a time.
import ./divisions { Division, Positive }
import ./intervals { Interval }
import ./terrain

// There are many, so that no thread is left waiting at the end. The sieve's last lineups in a piece
// have empty lanes, so a small one is wasteful.
pub const most_pieces = 512
pub const fewest_windows_per_piece = 1 << 18

pub fn divide_ridge(length: Size, window_size: Positive, piece_limit: Positive) -> Division {
  windows_each =
    max(length.ceil_div(piece_limit).round_up(terrain.tile_size), fewest_windows_per_piece)
  Division.new(Interval { start: 0, end: length }, window_size, windows_each)
}
