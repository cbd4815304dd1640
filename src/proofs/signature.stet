// What the rules and the failure links mean, and why following a link loses no match.
part of signature

// The rule names the earlier points that are nearest in height to heights[at].
spec fn is_rule_for(heights: [Height], at: Int, rule: Rule) -> Bool {
  0 <= at < heights.size and match rule {
    :anywhere => at == 0
    :level_with(same) => same < at and heights[same] == heights[at]
    :above(lower) => lower < at
      and heights[lower] < heights[at]
      and every i in 0..at { heights[i] <= heights[lower] }
    :below(higher) => higher < at
      and heights[at] < heights[higher]
      and every i in 0..at { heights[higher] <= heights[i] }
    :between(lower, higher) => lower < at
      and higher < at
      and heights[lower] < heights[at] < heights[higher]
      and every i in 0..at {
        heights[i] <= heights[lower] or heights[higher] <= heights[i]
      }
  }
}

spec fn are_rules_for(heights: [Height], rules: [Rule]) -> Bool {
  rules.size == heights.size and every at in 0..rules.size { is_rule_for(heights, at, rules[at]) }
}

// The ladder has a point at the height of each of the first `size`, and no other points.
spec fn is_ladder(heights: [Height], size: Int, ladder: Ladder) -> Bool {
  size <= heights.size
    and ladder.is_valid()
    and every rung in ladder.entries() { rung.value < size and heights[rung.value] == rung.key }
    and every at in 0..size {
      any rung in ladder.entries() { rung.key == heights[at] }
    }
}

// Each window that starts in from..to has already failed to match by the time that it reaches
// `end`.
spec fn all_fail(heights: [Height], ridge: [Height], from: Int, to: Int, end: Int) -> Bool {
  every start in from..to { not matches(heights, ridge, start, end - start) }
}

// The link is the most points, short of all of them, that both start and end the first `size`.
spec fn is_link_for(heights: [Height], size: Int, link: Int) -> Bool {
  0 <= link < size
    and matches(heights, heights, size - link, link)
    and all_fail(heights, heights, 1, size - link, size)
}

spec fn are_links_for(heights: [Height], links: [Size]) -> Bool {
  every size in 1..links.size { is_link_for(heights, size, links[size]) }
}

// The end of a match ranks as the end of the signature's matched part does.
proof fn tails_agree(heights: [Height], ridge: [Height], start: Int, size: Int, cut: Int) {
  require matches(heights, ridge, start, size), 0 <= cut <= size
  claim matches(heights, ridge, start + cut, size - cut)
    == matches(heights, heights, cut, size - cut)
}

// Following a link keeps a match, and passes over none.
proof fn link_loses_nothing(heights: [Height], ridge: [Height], end: Int, size: Int, link: Int) {
  require matches(heights, ridge, end - size, size), is_link_for(heights, size, link)
  claim matches(heights, ridge, end - link, link)
  claim all_fail(heights, ridge, end - size + 1, end - link, end)

  prove every start in end - size + 1..end - link {
    not matches(heights, ridge, start, end - start)
  } by {
    tails_agree(heights, ridge, end - size, size, start - (end - size))
  }
}

// The list has exactly the matches that start before `limit`, in order.
spec fn lists_matches_before(
  heights: [Height],
  ridge: [Height],
  limit: Int,
  starts: [Size],
) -> Bool {
  every start in starts {
    start < limit and matches(heights, ridge, start, heights.size)
  }
    and every start in 0..limit {
      if matches(heights, ridge, start, heights.size) { starts.has(start) }
    }
    and every i in 1..starts.size { starts[i - 1] < starts[i] }
}

// The bits are exactly the matches that start before `limit`.
spec fn marks_matches_before(heights: [Height], ridge: [Height], limit: Int, marks: u64) -> Bool {
  every start in 0..64 {
    has_bit(marks, start) == (start < limit and matches(heights, ridge, start, heights.size))
  }
}
