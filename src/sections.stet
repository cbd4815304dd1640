// Scans a piece of the ridge by generating whole parts of it, for a signature that is too short or
// too long for the sieve alone.
//
// The piece is cut into sections, and each section into parts.
import ./divisions { Division }
import ./goals { Goal }
import ./intervals { Interval }
import ./keepers { Keeper, adds_matches }
import ./picker { pick_parts }
import ./sieve { Sieve }
import ./signature { Height, Signature }
import ./terrain { is_match }

part proofs/sections

// A part is small enough to stay in a core's cache between being generated and being scanned. Small
// parts waste less around a rare match, and large ones less on a long signature's overlap. A
// signature that is longer than the largest gets parts of its own length.
const fewest_windows_per_part = 1 << 13
const most_windows_per_part = 1 << 15

// The parts to scan are picked for one section at a time, so that their list stays short.
const windows_per_section = 1 << 25

pub fn scan_sections<K: Keeper>(
  signature: Signature,
  sieve: Sieve,
  seed: u64,
  piece: Interval,
  edit keeper: K,
) {
  spec goal = Goal { heights: signature.heights, seed }
  proved require sieve.heights.is_prefix_of(signature.heights), keeper.is_for(goal)
  claim adds_matches(old keeper, keeper, goal, piece.start, piece.end - signature.size() + 1)

  windows_per_part = (8 * signature.size()).clamp(fewest_windows_per_part, most_windows_per_part)
  sections = Division.new(piece, signature.size(), windows_per_section)
  for index in 0..sections.count() {
    invariant adds_matches(old keeper, keeper, goal, piece.start, sections.seam(index))

    parts = Division.new(sections.interval(index), signature.size(), windows_per_part)
    scan_parts(signature, sieve, seed, parts, edit keeper)
  }
}

// Scans each part of a section that may have a match.
fn scan_parts<K: Keeper>(
  signature: Signature,
  sieve: Sieve,
  seed: u64,
  parts: Division,
  edit keeper: K,
) {
  spec goal = Goal { heights: signature.heights, seed }
  spec section = parts.whole
  proved require sieve.heights.is_prefix_of(signature.heights), keeper.is_for(goal)
  proved require parts.window_size == signature.size()
  claim adds_matches(old keeper, keeper, goal, section.start, section.end - signature.size() + 1)

  may_match = if signature.size() > sieve.size {
    pick_parts(parts, sieve, seed)
  } else {
    List.filled(parts.count(), true)
  }

  for index in 0..parts.count() {
    invariant adds_matches(old keeper, keeper, goal, section.start, parts.seam(index))

    proof parts.interval_is_between_seams(index)
    if may_match[index] {
      scan_part(signature, seed, parts.interval(index), edit keeper)
    } else {
      prove every at in parts.seam(index)..parts.seam(index + 1) { not goal.is_at(at) } by {
        beginning_matches(signature.heights, sieve.heights, seed, at)
      }
    }
  }
}

fn scan_part<K: Keeper>(signature: Signature, seed: u64, part: Interval, edit keeper: K) {
  spec goal = Goal { heights: signature.heights, seed }
  proved require keeper.is_for(goal)
  claim adds_matches(old keeper, keeper, goal, part.start, part.end - signature.size() + 1)

  heights = terrain.heights(seed, part.start, part.end)
  starts = signature.find_in(heights)
  proof rising_starts_differ(starts, part.start)
  keeper.take_all(proof_only(goal), part.start, heights, starts)
}
