import random
import ./model { slow_matches }

fn find(scribble: [Height], ridge: [Height]) -> List<Int> {
  signature = Signature.new(scribble)
  starts = signature.find_in(ridge).map(start => Int(start))

  // The scan for short stretches has to agree, as far as it goes.
  short = ridge.first_items(longest_marked)
  expect signature.mark_in(short)
    == starts.filter(start => start + scribble.size <= short.size).sum(start => u64(1) << start)
  starts
}

test "only the order of the heights matters" {
  expect find([1, 3, 2], [10, 900, 11, -7, -5, -6]) == [0, 3]
}

test "rising and falling at the same steps isn't enough" {
  expect find([1, 3, 2], [2, 3, 1]).is_empty()
}

test "matches may overlap" {
  expect find([1, 2, 3], [1, 2, 3, 4, 5]) == [0, 1, 2]
  expect find([1, 3, 2, 4], [1, 3, 2, 5, 4, 7, 6, 8]) == [0, 2, 4]
}

test "equal heights match only equal heights" {
  expect find([4, 4, 4], [7, 7, 7, 7, 8]) == [0, 1]
  expect find([1, 2, 1], [5, 9, 5, 9, 6, 9, 4]) == [0]
  expect find([1, 3, 2], [5, 9, 5, 9, 9]).is_empty()
}

test "one point matches everywhere, and nothing matches in a ridge that is too short" {
  expect find([5], [3, 1, 2]) == [0, 1, 2]
  expect find([1, 2, 3], [1, 2]).is_empty()
  expect find([1], []).is_empty()
}

test "the lowest and highest heights compare like any others" {
  expect find([i32.min_value(), i32.max_value(), 0], [i32.min_value(), i32.max_value(), -1]) == [0]
}

test "a link leads to the longest shorter match" {
  expect Signature.new([1, 3, 2, 5, 4, 4]).links == [0, 0, 1, 1, 2, 3, 1]
}

// Writes a number in the given base, with one digit for each height.
fn digits(number: Int, base: Int, count: Int) -> List<Height> {
  List.filled_by(count, place => Height(number / base.pow(place) % base))
}

test "every scribble of up to four points agrees with the slow way" {
  size = each(1..5)
  var rng = random.new(1)
  ridge = List.filled_by(300, _ => Height(rng.below(5)))
  for number in 0..size.pow(size) {
    scribble = digits(number, size, size)
    expect find(scribble, ridge) == slow_matches(scribble, ridge)
  }
}

type ScribbleSize = Int where 1 <= it <= 40
type Period = Int where 1 <= it <= 6

// A ridge that nearly repeats itself has long partial matches, which is what the links are for. The
// scribble is cut from the ridge, so there is always something to find.
test "it agrees with the slow way on a ridge that nearly repeats" (
  seed: u32,
  size: ScribbleSize,
  period: Period,
) {
  var rng = random.new(u64(seed))
  motif = List.filled_by(period, _ => rng.below(4))
  climb = rng.below(3)
  ridge = List.filled_by(250, at => {
    flaw = if rng.below(25) == 0 { rng.below(5) - 2 } else { 0 }
    Height(motif[at % period] + at / period * climb + flaw)
  })

  start = rng.below(ridge.size - size + 1)
  scribble = ridge[start..start + size]
  expect find(scribble, ridge) == slow_matches(scribble, ridge)
}

test "it agrees with the slow way on any heights" (scribble: List<Height>, ridge: List<Height>) {
  if scribble.is_empty() { return }
  expect find(scribble, ridge + scribble) == slow_matches(scribble, ridge + scribble)
}
