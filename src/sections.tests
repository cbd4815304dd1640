import ./first_search { expect_plain_findings }
import ./pieces { fewest_windows_per_piece }
import ./sieve
import ./tallies { Tally }

test "a signature too long for the sieve is found across a seam between parts or pieces" {
  size = each(sieve.most_points + 1, 3000)
  start = each(
    fewest_windows_per_part - 1,
    fewest_windows_per_part,
    8 * size - 1,
    fewest_windows_per_piece - 1,
  )
  expect_plain_findings(terrain.heights(5, start, start + size), 5, start + size + each(0, 9), 3)
}

test "a signature longer than the largest part is found on either side of a seam" {
  size = most_windows_per_part + 1000
  start = each(size - 1, size)
  expect_plain_findings(terrain.heights(5, start, start + size), 5, 3 * size, 3)
}

test "a stretch that reaches over several parts has them all scanned" {
  signature = Signature.new(List.filled(sieve.most_points + 1, Height(1)))
  starts = signature.find_in(terrain.heights(1, 0, 300_000))
  section = Interval { start: starts[0], end: starts[0] + 300 }
  parts = Division { whole: section, window_size: signature.size(), windows_each: each(1, 7) }
  var tally = Tally.new(300)
  scan_parts(signature, Sieve.new(signature.heights), 1, parts, edit tally)
  expect tally.findings().first_starts
    == starts.filter(start => start + signature.size() <= section.end)
}
