// Finds the windows of a list of heights that rank in the same order as a signature.
//
// This is Knuth-Morris-Pratt search, with "ranks the same" in place of "is equal". It works because
// two runs that rank the same still do so when the same points are cut from the ends of both.
import sorted { SortedMap }
import ./slopes { Slope }

part proofs/signature

pub type Height = i32

// The most points that `mark_in` takes.
pub const longest_marked = 64

// The `size` points from ridge[start] on rank as the first `size` heights do. Each pair is compared
// both ways round, so a pair is equal in one exactly when it is in the other.
pub spec fn matches(heights: [Height], ridge: [Height], start: Int, size: Int) -> Bool {
  0 <= size <= heights.size and 0 <= start <= ridge.size - size and every i in 0..size {
    every j in 0..size {
      (heights[i] < heights[j]) == (ridge[start + i] < ridge[start + j])
    }
  }
}

// Where one point of the signature stands among the earlier ones. Each number is the index of an
// earlier point that is nearest to it in height. The earlier points are already known to be in the
// right order, so comparing with the nearest settles the comparison with all the rest.
pub type Rule = anywhere | level_with(Size) | above(Size) | below(Size) | between(Size, Size)

pub type Signature {
  pub readonly heights: List<Height>,
  rules: List<Rule>,

  // The failure links. If the last n points match the signature's first n, then links[n] is the
  // next smaller number for which that is also true.
  links: List<Size>,
  first_slopes: List<Slope>,
} where heights.size > 0
  claim are_rules_for(@heights, @rules)
  claim @first_slopes.size < @heights.size and @first_slopes.size <= slopes.most_compared
  claim slopes.are_first_slopes_of(@heights, @first_slopes)
  claim @links.size == @heights.size + 1 and are_links_for(@heights, @links)

pub fn Signature.new(heights: [Height]) -> Signature {
  require heights.size > 0
  claim result.heights == heights

  rules = rules_for(heights)
  first_slopes = slopes.between(heights.first_items(slopes.most_compared + 1))
  Signature { heights, rules, links: links_for(heights, rules), first_slopes }
}

pub fn Signature.size(self) -> Size { @heights.size }

// Returns where each matching window starts, from left to right.
pub fn Signature.find_in(self, ridge: [Height]) -> List<Size> {
  // Nothing false is reported, nothing is missed, and nothing is reported twice.
  claim every start in result { matches(@heights, ridge, start, @heights.size) }
  claim every start in 0..ridge.size {
    if matches(@heights, ridge, start, @heights.size) { result.has(start) }
  }

  claim every i in 1..result.size { result[i - 1] < result[i] }
  claim terminates
  claim never panics

  ridge_slopes = slopes.between(ridge)
  var starts = List<Size>(), at: Size = 0, matched: Size = 0
  while at < ridge.size {
    invariant matched < @heights.size and matches(@heights, ridge, at - matched, matched)
    invariant lists_matches_before(@heights, ridge, at - matched, starts)
    decreases ridge.size - at

    matched = advance(proof_only(@heights), @rules, @links, ridge, at, matched)
    at += 1
    if matched == @size() {
      starts.push(at - matched)
      proof link_loses_nothing(@heights, ridge, at, matched, @links[matched])
      matched = @links[matched]
    }

    // Any one point is a partial match, so nothing is lost by moving on to a likelier one.
    if matched == 1 { at = slopes.skip_to(ridge_slopes, @first_slopes, at - 1) + 1 }
  }

  starts
}

// The same scan for a short stretch, with nothing to skip and nothing to allocate. It returns a bit
// for each place where a matching window starts.
pub fn Signature.mark_in(self, ridge: [Height]) -> u64 {
  require ridge.size <= longest_marked
  claim every start in 0..64 {
    has_bit(result, start) == matches(@heights, ridge, start, @heights.size)
  }

  claim terminates
  claim never panics

  var marks: u64 = 0, matched: Size = 0
  for at in 0..ridge.size {
    // The last `matched` points match, and every window that starts before them has been decided.
    invariant matched < @heights.size and matches(@heights, ridge, at - matched, matched)
    invariant marks_matches_before(@heights, ridge, at - matched, marks)

    matched = advance(proof_only(@heights), @rules, @links, ridge, at, matched)
    if matched == @size() {
      marks |= u64(1) << (at + 1 - matched)
      proof link_loses_nothing(@heights, ridge, at + 1, matched, @links[matched])
      matched = @links[matched]
    }
  }

  marks
}

// Given how many points before ridge[at] match the start of the signature, returns how many do once
// that point is included. The first rule accepts any point, so the answer is at least 1. Only the
// proof reads the signature's heights.
inline fn advance(
  heights: ProofOnly<[Height]>,
  rules: [Rule],
  links: [Size],
  ridge: [Height],
  at: Size,
  matched: Size,
) -> Size {
  proved require are_rules_for(heights, rules), are_links_for(heights, links)
  proved require matched < rules.size, matched < links.size, at < ridge.size
  proved require matches(heights, ridge, at - matched, matched)
  claim 1 <= result <= matched + 1 and matches(heights, ridge, at + 1 - result, result)
  claim all_fail(heights, ridge, at - matched, at + 1 - result, at + 1)

  var kept = matched
  while not rules[kept].allows(ridge, at - kept, ridge[at]) {
    // The last `kept` points match.
    invariant kept <= matched and matches(heights, ridge, at - kept, kept)

    // Every longer candidate has been ruled out.
    invariant all_fail(heights, ridge, at - matched, at - kept, at + 1)
    decreases kept

    proof link_loses_nothing(heights, ridge, at, kept, links[kept])
    kept = links[kept]
  }

  kept + 1
}

// Whether a point of this height may come next in the window that begins at ridge[start].
inline fn Rule.allows(self, ridge: [Height], start: Size, height: Height) -> Bool {
  match self {
    :anywhere => true
    :level_with(same) => height == ridge[start + same]
    :above(lower) => ridge[start + lower] < height
    :below(higher) => height < ridge[start + higher]
    :between(lower, higher) => ridge[start + lower] < height < ridge[start + higher]
  }
}

pub fn rules_for(heights: [Height]) -> List<Rule> {
  claim are_rules_for(heights, result)

  var rules = List<Rule>(), ladder = Ladder.new()
  for at, height in heights {
    invariant rules.size == at and every i in 0..at { is_rule_for(heights, i, rules[i]) }
    invariant is_ladder(heights, at, ladder)

    rules.push(rule_on(ladder, height))
    _ = ladder.put(height, at)
  }

  rules
}

// One earlier point for each height so far.
type Ladder = SortedMap<Height, Size>

fn rule_on(ladder: Ladder, height: Height) -> Rule {
  floor = ladder.iter().at_most(height).descending().first()
  ceiling = ladder.iter().greater_than(height).first()
  match (floor, ceiling) {
    (some(same), _) if same.key == height => :level_with(same.value)
    (some(lower), some(higher)) => :between(lower.value, higher.value)
    (some(lower), none) => :above(lower.value)
    (none, some(higher)) => :below(higher.value)
    (none, none) => :anywhere
  }
}

// Builds the failure links by scanning the signature for itself, from its second point on.
fn links_for(heights: [Height], rules: [Rule]) -> List<Size> {
  proved require heights.size > 0, are_rules_for(heights, rules)
  claim result.size == heights.size + 1 and are_links_for(heights, result)

  var links: List<Size> = [0, 0]
  for at in 1..heights.size {
    invariant links.size == at + 1 and are_links_for(heights, links)

    link = advance(proof_only(heights), rules, links, heights, at, links[at])
    links.push(link)
  }

  links
}
