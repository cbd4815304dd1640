// Counts matches and keeps the first few, whatever order they are found in.

part proofs/tallies

// How many matches there are, and where the first few start.
pub data Findings { count: Size = 0, first_starts: List<Size> = [] }

pub spec fn Findings.sum_up(self, starts: [Size], keep: Size) -> Bool {
  @count == starts.size and @first_starts == starts[..min(keep, starts.size)]
}

// Adds what was found further along the ridge.
pub fn Findings.add_later(edit self, later: Findings, keep: Size) {
  @count += later.count
  @first_starts.extend(later.first_starts)
  @first_starts.truncate(keep)
}

// The heap has the first few matches, with the last of those on top. Only proofs know the others.
pub type Tally {
  pub readonly keep: Size,
  count: Size = 0,
  first_starts: Heap<Size> = Heap(),
  others: ProofOnly<List<Size>> = proof_only([]),
}
  claim @count == @first_starts.size + @others.size, @first_starts.size == min(@keep, @count)
  claim is_heap(@first_starts.items(), is_later), are_before(@first_starts.items(), @others)

pub spec fn Tally.times_added(self, start: Size) -> Int {
  @first_starts.items().count_of(start) + @others.count_of(start)
}

spec fn are_before(firsts: [Size], others: [Size]) -> Bool {
  every first in firsts {
    every other in others { first <= other }
  }
}

pub spec fn are_in_order(starts: [Size]) -> Bool {
  every at in 1..starts.size { starts[at - 1] <= starts[at] }
}

pub fn Tally.new(keep: Size) -> Tally {
  claim result.keep == keep, every start: Size { result.times_added(start) == 0 }

  Tally { keep }
}

fn Tally.add(edit self, start: Size) {
  claim every at: Size {
    @times_added(at) == (old self).times_added(at) + Int(at == start)
  }

  if not @would_keep(start) {
    @others = proof_only(@others + [start])
  } else if @first_starts.size < @keep {
    @first_starts.push(start, is_later)
  } else {
    last = @first_starts.replace_first(start, is_later)
    @others = proof_only(@others + [last])
  }

  @count += 1
}

// The starts count from `origin`.
pub fn Tally.add_all(edit self, origin: Size, starts: [Size]) {
  proved require every start in starts { origin + start <= Size.largest() }
  claim every at: Size {
    @times_added(at) == (old self).times_added(at) + starts.count(start => origin + start == at)
  }

  if not @would_keep(origin) {
    @count += starts.size
    @others = proof_only(@others + moved(origin, starts))
    return
  }

  for start in starts { @add(origin + start) }
}

// Adds a match for each bit, counting from `origin`.
pub inline fn Tally.add_marked(edit self, origin: Size, marks: u64) {
  proved require are_on_a_ridge(origin, marks)
  claim every at: Size {
    @times_added(at) == (old self).times_added(at) + Int(has_bit(marks, at - origin))
  }

  if not @would_keep(origin) {
    @count += marks.count_ones()
    @others = proof_only(@others + marked(origin, marks, 64))
    return
  }

  for bit in 0..64 {
    invariant every at: Size {
      @times_added(at)
        == (old self).times_added(at) + Int(at - origin < bit and has_bit(marks, at - origin))
    }

    if marks >> bit == 0 { break }
    if (marks >> bit) & 1 == 1 { @add(origin + bit) }
  }
}

pub spec fn are_on_a_ridge(origin: Size, marks: u64) -> Bool {
  every bit in 0..64 {
    if has_bit(marks, bit) { origin + bit <= Size.largest() }
  }
}

inline fn Tally.would_keep(self, start: Size) -> Bool {
  claim result == (@first_starts.size < @keep or (@keep > 0 and start < @first_starts.items()[0]))
  claim result or every first in @first_starts.items() { first <= start }

  @first_starts.size < @keep or (@first_starts.peek() is some(last) and start < last)
}

fn is_later(start: Size, other: Size) -> Bool { start > other }

pub fn Tally.findings(self) -> Findings {
  claim @gives(result)

  Findings { count: @count, first_starts: @first_starts.unordered().sorted() }
}

pub spec fn Tally.gives(self, findings: Findings) -> Bool {
  findings.count == @count
    and are_in_order(findings.first_starts)
    and is_permutation(findings.first_starts, @first_starts.items())
}

// If `starts` has all that was added, from left to right, then the findings sum it up.
pub proof fn Tally.sums_up(self, findings: Findings, starts: [Size]) {
  require @gives(findings), are_in_order(starts)
  require every at: Size { @times_added(at) == starts.count_of(at) }
  claim findings.sum_up(starts, @keep)

  lowest_lead(findings.first_starts, @others, starts)
}
