// Gives a keeper the matches in one piece of the ridge. Both searches scan their pieces this way.
//
// For most signatures, the sieve passes on short stretches, and only those are scanned. If it can't
// take the signature whole, or wouldn't pay, the piece goes to sections.stet instead.
import ./goals { Goal }
import ./intervals { Interval }
import ./keepers { Keeper, adds_matches, is_new }
import ./sections
import ./sieve { Receiver, Sieve }
import ./signature { Height, Signature }
import ./terrain { is_match }

// A shorter signature can match half of all windows, and then sieving costs more than it saves.
const fewest_points_to_sieve = 3

// Gives a new keeper each match in the piece, once.
pub fn scan_into<K: Keeper>(signature: Signature, seed: u64, piece: Interval, take keeper: K) -> K {
  spec goal = Goal { heights: signature.heights, seed }
  proved require is_new(keeper, goal)
  claim adds_matches(old keeper, result, goal, piece.start, piece.end - signature.size() + 1)

  sieve = Sieve.new(signature.heights)
  if fewest_points_to_sieve <= signature.size() <= sieve.size {
    var scanner = Scanner { signature, seed, terms: proof_only(keeper.terms()), keeper }
    sieve.pass(seed, piece.start, piece.end, edit scanner)
    return take scanner.keeper
  }

  sections.scan_sections(signature, sieve, seed, piece, edit keeper)
  keeper
}

// Scans each stretch that it's given, and passes on only real matches.
type Scanner<K: Keeper> { signature: Signature, seed: u64, terms: ProofOnly<K.Terms>, keeper: K }
  claim @keeper.is_for(Goal { heights: @signature.heights, seed: @seed })
  claim identical(@keeper.terms(), @terms)
  claim every at: Size {
    is_match(@signature.heights, @seed, at) or @keeper.times_found(at) == 0
  }

Scanner<K: Keeper> is Receiver {
  spec fn goal(self) -> Goal { Goal { heights: @signature.heights, seed: @seed } }
  spec fn times_given(self, start: Size) -> Int { @keeper.times_found(start) }

  inline fn receive(edit self, origin: Size, heights: [Height]) {
    @keeper.take_marked(proof_only(@goal()), origin, heights, @signature.mark_in(heights))
  }
}
