// Finds the windows of a list of heights that rank in the same order as a signature.
//
// This is Knuth-Morris-Pratt search, with "ranks the same" in place of "is equal". It works because
// two runs that rank the same still do so when the same points are cut from the ends of both.
import ./slopes { Slope }

pub type Height = i32

// Where one point of the signature stands among the earlier ones. Each number is the index of an
// earlier point that is nearest to it in height. The earlier points are already known to be in the
// right order, so comparing with the nearest settles the comparison with all the rest.
type Rule = anywhere | level_with(Size) | above(Size) | below(Size) | between(Size, Size)

pub type Signature {
  pub readonly heights: List<Height>,
  rules: List<Rule>,

  // The failure links. If the last n points match the signature's first n, then links[n] is the
  // next smaller number for which that is also true.
  links: List<Size>,
  first_slopes: List<Slope>,
} where heights.size > 0

pub fn Signature.new(heights: [Height]) -> Signature {
  require heights.size > 0

  rules = rules_for(heights)
  first_slopes = slopes.between(heights.first_items(slopes.most_compared + 1))
  Signature { heights, rules, links: links_for(heights, rules), first_slopes }
}

pub fn Signature.size(self) -> Size { @heights.size }

// Returns where each matching window starts, from left to right.
pub fn Signature.find_in(self, ridge: [Height]) -> List<Size> {
  ridge_slopes = slopes.between(ridge)
  var starts = List<Size>(), at: Size = 0, matched: Size = 0
  while at < ridge.size {
    matched = advance(@rules, @links, ridge, at, matched)
    at += 1
    if matched == @size() {
      starts.push(at - matched)
      matched = @links[matched]
    }

    // Any one point is a partial match, so nothing is lost by moving on to a likelier one.
    if matched == 1 { at = slopes.skip_to(ridge_slopes, @first_slopes, at - 1) + 1 }
  }

  starts
}

// Given how many points before ridge[at] match the start of the signature, returns how many do once
// that point is included. The first rule accepts any point, so the answer is at least 1.
inline fn advance(rules: [Rule], links: [Size], ridge: [Height], at: Size, matched: Size) -> Size {
  var kept = matched
  while not rules[kept].allows(ridge, at - kept, ridge[at]) { kept = links[kept] }
  kept + 1
}

// Whether a point of this height may come next in the window that begins at ridge[start].
inline fn Rule.allows(self, ridge: [Height], start: Size, height: Height) -> Bool {
  match self {
    :anywhere => true
    :level_with(same) => height == ridge[start + same]
    :above(lower) => ridge[start + lower] < height
    :below(higher) => height < ridge[start + higher]
    :between(lower, higher) => ridge[start + lower] < height < ridge[start + higher]
  }
}

fn rules_for(heights: [Height]) -> List<Rule> {
  // The ladder has one earlier point for each height so far, from the lowest to the highest.
  var rules = List<Rule>(), ladder = List<Size>()
  for at, height in heights {
    rung = ladder.partition_point(earlier => heights[earlier] < height)
    if rung < ladder.size and heights[ladder[rung]] == height {
      rules.push(:level_with(ladder[rung]))
    } else {
      rules.push(rule_for_gap(ladder, rung))
      ladder.insert(rung, at)
    }
  }

  rules
}

// Returns the rule for a point that belongs just before ladder[rung].
fn rule_for_gap(ladder: [Size], rung: Size) -> Rule {
  require rung <= ladder.size

  if ladder.is_empty() { return :anywhere }
  if rung == 0 { return :below(ladder[0]) }
  if rung == ladder.size { return :above(ladder[rung - 1]) }
  :between(ladder[rung - 1], ladder[rung])
}

// Builds the failure links by scanning the signature for itself, from its second point on.
fn links_for(heights: [Height], rules: [Rule]) -> List<Size> {
  var links: List<Size> = [0, 0]
  for at in 1..heights.size { links.push(advance(rules, links, heights, at, links[at])) }
  links
}
