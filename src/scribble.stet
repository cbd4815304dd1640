// Turns what the user entered into a short run of heights. Only their order matters, so each is
// replaced by its rank.
import ./signature { Height }

pub table Problem | message: LogLine {
  bad_list        | "--heights takes whole numbers with commas between them, as in 2,9,4,6"
}

// Reads a list such as "2,9,4,6".
pub fn from_list(list: Str) -> List<Height> {
  var heights = List<Int>()
  for item in list.split(',') {
    heights.push(item.trim().to_int() else fail Problem.bad_list)
  }

  ranks(heights)
}

// The lowest height has rank 1, the next lowest has rank 2, and equal heights share a rank.
fn ranks(heights: [Int]) -> List<Height> {
  var levels = heights.sorted()
  levels.dedup()
  heights.map(height => Height(levels.partition_point(level => level < height) + 1))
}
