// Picks the parts of a section that have to be scanned for a long signature.
//
// The sieve's stretches hold only the beginnings of such a signature's windows. That's enough to
// pass over the parts that have none.
import ./divisions { Division }
import ./goals { Goal }
import ./intervals { Interval }
import ./sieve { Receiver, Sieve }
import ./signature { Height }
import ./terrain { is_match }

// Returns whether each part has to be scanned.
pub fn pick_parts(parts: Division, sieve: Sieve, seed: u64) -> List<Bool> {
  claim every at in parts.whole.start..parts.whole.end - parts.window_size + 1 {
    if is_match(sieve.heights, seed, at) { result.get(parts.owner(at)) == true }
  }

  var picker = Picker {
    parts,
    sieve_size: sieve.size,
    may_match: List.filled(parts.count(), false),
    sought: proof_only(Goal { heights: sieve.heights, seed }),
  }

  sieve.pass(seed, parts.whole.start, parts.whole.end - parts.window_size + sieve.size, edit picker)

  picker.may_match
}

// Picks the parts in which a window of one of its stretches starts.
type Picker {
  parts: Division,
  sieve_size: Size,
  may_match: List<Bool>,
  sought: ProofOnly<Goal>,
  given: ProofOnly<List<Interval>> = proof_only([]),
}
  claim @sieve_size == @sought.heights.size
  claim every at: Size {
    if times_held(@given, at, @sieve_size) > 0 { @may_match.get(@parts.owner(at)) == true }
  }

Picker is Receiver {
  spec fn goal(self) -> Goal { @sought }
  spec fn times_given(self, start: Size) -> Int { times_held(@given, start, @sieve_size) }

  fn receive(edit self, origin: Size, heights: [Height]) {
    end = origin + heights.size
    (first, last) = (@parts.owner(origin), @parts.owner(end - @sieve_size))
    @may_match[first..=last].fill(true)
    @given = proof_only(@given + [Interval { start: origin, end }])
  }
}

spec fn times_held(stretches: [Interval], start: Int, size: Int) -> Int {
  stretches.count(stretch => stretch.holds(start, size))
}
