// Why the matches of the pieces, one after another, are those of the whole ridge.
part of search

spec fn total(pieces: [Findings]) -> Int { pieces.sum(piece => piece.count) }

spec fn are_shares(pieces: [Findings], keep: Size, shares: [Size]) -> Bool {
  shares.size <= pieces.size and every index, share in shares {
    share == min(pieces[index].count, max(keep - total(pieces[..index]), 0))
  }
}
