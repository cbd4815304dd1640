// Counts matches and keeps the first few, whatever order they are found in.

// How many matches there are, and where the first few start.
pub data Findings { count: Size = 0, first_starts: List<Size> = [] }

pub spec fn Findings.sum_up(self, starts: [Size], keep: Size) -> Bool {
  @count == starts.size and @first_starts == starts[..min(keep, starts.size)]
}

// Adds what was found further along the ridge.
pub fn Findings.add_later(edit self, later: Findings, keep: Size) {
  @count += later.count
  @first_starts.extend(later.first_starts)
  @first_starts.truncate(keep)
}

// The heap has the first few matches, with the last of those on top. Only proofs know the others.
pub type Tally {
  pub readonly keep: Size,
  count: Size = 0,
  first_starts: Heap<Size> = Heap(),
  others: ProofOnly<List<Size>> = proof_only([]),
}
  claim @count == @first_starts.size + @others.size, @first_starts.size == min(@keep, @count)
  claim is_heap(@first_starts.items(), is_later), are_before(@first_starts.items(), @others)

pub spec fn Tally.times_added(self, start: Size) -> Int {
  @first_starts.items().count_of(start) + @others.count_of(start)
}

spec fn are_before(firsts: [Size], others: [Size]) -> Bool {
  every first in firsts {
    every other in others { first <= other }
  }
}

pub spec fn are_in_order(starts: [Size]) -> Bool {
  every at in 1..starts.size { starts[at - 1] <= starts[at] }
}

pub fn Tally.new(keep: Size) -> Tally {
  claim result.keep == keep, every start: Size { result.times_added(start) == 0 }

  Tally { keep }
}

fn Tally.add(edit self, start: Size) {
  claim every at: Size {
    @times_added(at) == (old self).times_added(at) + Int(at == start)
  }

  if not @would_keep(start) {
    @others = proof_only(@others + [start])
  } else if @first_starts.size < @keep {
    @first_starts.push(start, is_later)
  } else {
    last = @first_starts.replace_first(start, is_later)
    @others = proof_only(@others + [last])
  }

  @count += 1
}

// The starts count from `origin`.
pub fn Tally.add_all(edit self, origin: Size, starts: [Size]) {
  proved require every start in starts { origin + start <= Size.largest() }
  claim every at: Size {
    @times_added(at) == (old self).times_added(at) + starts.count(start => origin + start == at)
  }

  if not @would_keep(origin) {
    @count += starts.size
    @others = proof_only(@others + moved(origin, starts))
    return
  }

  for done, start in starts {
    invariant every at: Size {
      @times_added(at)
        == (old self).times_added(at) + starts[..done].count(each => origin + each == at)
    }

    @add(origin + start)
  }
}

spec fn moved(origin: Size, starts: [Size]) -> List<Size> {
  require every start in starts { origin + start <= Size.largest() }
  claim result.size == starts.size, every start in result { start >= origin }
  claim every at: Size {
    result.count_of(at) == starts.count(start => origin + start == at)
  }

  last = starts.last() else return []
  moved(origin, starts[..starts.size - 1]) + [Size(origin + last)]
}

// Adds a match for each bit, counting from `origin`.
pub inline fn Tally.add_marked(edit self, origin: Size, marks: u64) {
  proved require are_on_a_ridge(origin, marks)
  claim every at: Size {
    @times_added(at) == (old self).times_added(at) + Int(has_bit(marks, at - origin))
  }

  if not @would_keep(origin) {
    proof counts_ones(origin, marks)
    @count += marks.count_ones()
    @others = proof_only(@others + marked(origin, marks, 64))
    return
  }

  for bit in 0..64 {
    invariant every at: Size {
      @times_added(at)
        == (old self).times_added(at) + Int(at - origin < bit and has_bit(marks, at - origin))
    }

    if marks >> bit == 0 { break }
    if (marks >> bit) & 1 == 1 { @add(origin + bit) }
  }
}

pub spec fn are_on_a_ridge(origin: Size, marks: u64) -> Bool {
  every bit in 0..64 {
    if has_bit(marks, bit) { origin + bit <= Size.largest() }
  }
}

// The starts that the lowest `bits` bits stand for.
spec fn marked(origin: Size, marks: u64, bits: Size) -> List<Size> {
  require are_on_a_ridge(origin, marks)
  claim every start in result { start >= origin }
  claim every at: Size {
    result.count_of(at) == Int(at - origin < bits and has_bit(marks, at - origin))
  }

  if bits == 0 { return [] }
  lower = marked(origin, marks, bits - 1)
  if has_bit(marks, bits - 1) { lower + [Size(origin + bits - 1)] } else { lower }
}

proof fn counts_ones(origin: Size, marks: u64) {
  require are_on_a_ridge(origin, marks)
  claim marked(origin, marks, 64).size == marks.count_ones()

  prove every bit in 0..63 {
    (marks >> bit).count_ones() == (marks >> (bit + 1)).count_ones() + Int(has_bit(marks, bit))
  } by {
    counts_lowest_bit(marks >> bit)
    prove marks >> (bit + 1) == (marks >> bit) >> 1
  }

  prove every bits in 0..64 {
    marked(origin, marks, bits).size + (marks >> bits).count_ones() == marks.count_ones()
  }

  prove (marks >> 63).count_ones() == Int(has_bit(marks, 63)) by bits
}

proof fn counts_lowest_bit(word: u64) {
  claim word.count_ones() == (word >> 1).count_ones() + Int(word & 1) by bits
}

inline fn Tally.would_keep(self, start: Size) -> Bool {
  claim result == (@first_starts.size < @keep or (@keep > 0 and start < @first_starts.items()[0]))
  claim result or every first in @first_starts.items() { first <= start }

  proof heap_root_is_minimum(@first_starts.items(), is_later)
  @first_starts.size < @keep or (@first_starts.peek() is some(last) and start < last)
}

fn is_later(start: Size, other: Size) -> Bool { start > other }

pub fn Tally.findings(self) -> Findings {
  claim @gives(result)

  Findings { count: @count, first_starts: @first_starts.unordered().sorted() }
}

pub spec fn Tally.gives(self, findings: Findings) -> Bool {
  findings.count == @count
    and are_in_order(findings.first_starts)
    and is_permutation(findings.first_starts, @first_starts.items())
}

// If `starts` has all that was added, from left to right, then the findings sum it up.
pub proof fn Tally.sums_up(self, findings: Findings, starts: [Size]) {
  require @gives(findings), are_in_order(starts)
  require every at: Size { @times_added(at) == starts.count_of(at) }
  claim findings.sum_up(starts, @keep)

  prove is_permutation(findings.first_starts + @others, starts)

  lowest_lead(findings.first_starts, @others, starts)
}

proof fn lowest_lead(firsts: [Size], others: [Size], starts: [Size]) {
  require are_in_order(firsts), are_in_order(starts), are_before(firsts, others)
  require is_permutation(firsts + others, starts)
  decreases firsts.size
  claim starts.size == firsts.size + others.size, starts[..firsts.size] == firsts

  if firsts.size > 0 {
    prove every at in 0..firsts.size { firsts[0] <= firsts[at] }
    prove every at in 0..starts.size { starts[0] <= starts[at] }
    prove starts.has(firsts[0]), (firsts + others).has(starts[0])
    prove firsts[0] == starts[0]
    prove firsts == [firsts[0]] + firsts[1..], starts == [firsts[0]] + starts[1..]
    lowest_lead(firsts[1..], others, starts[1..])
  }
}
