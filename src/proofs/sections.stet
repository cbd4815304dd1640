// Why a part that isn't picked has no match, and why one that is gives each of its matches once.
part of sections

proof fn beginning_matches(heights: [Height], beginning: [Height], seed: u64, start: Int) {
  require beginning.is_prefix_of(heights)
  claim if is_match(heights, seed, start) { is_match(beginning, seed, start) }
}

proof fn rising_starts_differ(starts: [Size], origin: Size) {
  require every i in 1..starts.size { starts[i - 1] < starts[i] }
  claim every at: Size {
    starts.count(start => origin + start == at) == Int(at >= origin and starts.has(at - origin))
  }

  claim every start in starts { start <= starts[starts.size - 1] }

  if starts.size > 0 { rising_starts_differ(starts[..starts.size - 1], origin) }
}
