// Reads a picture back, and returns whether it has a dot at this place.
fn has_dot(picture: Str, x: Int, y: Int) -> Bool {
  from_top = dots_high - 1 - y
  symbol = picture.split('\n').list()[from_top / 4].char_list().get(x / 2) else return false

  // Unicode numbers the dots 1, 2, 3 and 7 down the left side, and 4, 5, 6 and 8 down the right.
  number = [[1, 2, 3, 7], [4, 5, 6, 8]][x % 2][from_top % 4]
  symbol != ' ' and (Int(symbol) >> (number - 1)) & 1 == 1
}

fn column_of_dots(picture: Str, x: Int) -> List<Bool> {
  List.filled_by(dots_high, y => has_dot(picture, x, y))
}

fn solid_up_to(top: Int) -> List<Bool> { List.filled_by(dots_high, y => y <= top) }

// There are 3 points and 2 more on each side, so across 80 dots they are about 13 apart.
test "the points of a stretch are solid, and stand at their heights" {
  picture = draw(Scene { before: [7, 7], stretch: [100, 125, 110], after: [7, 7] }, 40)
  expect column_of_dots(picture, 40) == solid_up_to(27)
  expect has_dot(picture, 26, 22) and not has_dot(picture, 26, 23)
  expect has_dot(picture, 53, 24) and not has_dot(picture, 53, 25)
}

test "the surroundings have an outline, and aren't solid" {
  picture = draw(Scene { before: [9, 9], stretch: [1, 2, 3], after: [9, 9] }, 40)
  for x in [0, 5, 13, 66, 79] {
    expect has_dot(picture, x, 27) and not has_dot(picture, x, 1)
  }
}

test "level ground is level, and nothing is drawn beyond the ends of the ridge" {
  expect draw(Scene { stretch: [5, 5, 5] }, 10) == "\n\n\n\n\n\n   ⣶⣶⣶⣶"
}

type Columns = Int where 1 <= it <= 100

test "any stretch fits its picture" (first: Height, rest: List<Height>, columns: Columns) {
  picture = draw(Scene { before: [first], stretch: [first] + rest, after: [0] }, columns)
  lines = picture.split('\n').list()
  expect lines.size == rows and lines.all(line => line.char_count() <= columns)
}

test "fitted heights are drawn as the heights themselves are" (first: Height, rest: List<Height>) {
  stretch = [first] + rest
  levels = fitted(stretch.map(height => Int(height)))
  expect draw(Scene { stretch: levels }, 100) == draw(Scene { stretch }, 100)
  expect fitted(levels.map(level => Int(level))) == levels
}

test "each height is fitted to the nearest of 26 dots" (first: Int, rest: List<Int>) {
  heights = [first] + rest
  lowest = i128(heights.sorted()[0])
  span = max(heights.sorted()[rest.size] - lowest, 1)
  for at, level in fitted(heights) {
    error = level * span - 25 * (heights[at] - lowest)
    expect -span < 2 * error <= span
  }
}

// The middle of the widest heights is -1/2, which is 12.5 dots up.
test "heights of any size are fitted to the nearest dot, and a half goes up" {
  expect fitted([0, 1, 2]) == [0, 13, 25]
  expect fitted([Int.min_value(), -1, 0, Int.max_value()]) == [0, 12, 13, 25]
}
