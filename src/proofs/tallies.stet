// The matches that a tally only counts, and why those that it keeps come first.
part of tallies

spec fn moved(origin: Size, starts: [Size]) -> List<Size> {
  require every start in starts { origin + start <= Size.largest() }
  claim result.size == starts.size, every start in result { start >= origin }
  claim every at: Size {
    result.count_of(at) == starts.count(start => origin + start == at)
  }

  last = starts.last() else return []
  moved(origin, starts[..starts.size - 1]) + [Size(origin + last)]
}

// The starts that the lowest `bits` bits stand for.
spec fn marked(origin: Size, marks: u64, bits: Size) -> List<Size> {
  require are_on_a_ridge(origin, marks)
  claim every start in result { start >= origin }
  claim every at: Size {
    result.count_of(at) == Int(at - origin < bits and has_bit(marks, at - origin))
  }

  if bits == 0 { return [] }
  lower = marked(origin, marks, bits - 1)
  if has_bit(marks, bits - 1) { lower + [Size(origin + bits - 1)] } else { lower }
}

proof fn lowest_lead(firsts: [Size], others: [Size], starts: [Size]) {
  require are_in_order(firsts), are_in_order(starts), are_before(firsts, others)
  require is_permutation(firsts + others, starts)
  decreases firsts.size
  claim starts.size == firsts.size + others.size, starts[..firsts.size] == firsts

  if firsts.size > 0 {
    prove every at in 0..firsts.size { firsts[0] <= firsts[at] }
    prove every at in 0..starts.size { starts[0] <= starts[at] }
    lowest_lead(firsts[1..], others, starts[1..])
  }
}
