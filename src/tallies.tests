test "a tally keeps the first matches, whatever order they come in" (starts: List<u16>, keep: u8) {
  var tally = Tally.new(keep)
  for start in starts { tally.add_marked(start, 0b1000_0001) }
  all = starts.flat_map(start => [Int(start), Int(start) + 7]).sorted().map(start => Size(start))
  expect tally.findings() == Findings { count: all.size, first_starts: all.first_items(keep) }
}
