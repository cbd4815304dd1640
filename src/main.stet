// The skyline command. This is the only module that reads or prints anything.
import cli
import cores
import io
import ./scribble
import ./search { Findings }
import ./signature { Signature }
import ./terrain

type Count = Int where it >= 1

// Looks for your signature in a generated mountain range.
data Options {
  heights: Text,                 // the signature's heights, as in 2,9,4,6
  seed: u64 = 1,                 // which mountain range to search
  length: Size = 1_000_000_000,  // how many of its points to scan
  show: Size = 3,                // how many matches to show
  threads: Count?,               // use at most this many threads
}

Options is cli.Cli {
  heights as "--heights LIST",
  seed as "-s --seed",
  length as "-l --length",
  show as "-n --show",
  threads as "-j --threads"
}

fn main() -> u8 {
  options = cli.read<Options>("skyline") catch e { return cli.report(e) }
  ranks = scribble.from_list(options.heights) catch problem {
    return io.report(2, "skyline: {problem.message}")
  }

  signature = Signature.new(ranks)
  Console.print("Your signature ranks {ranks.map(rank => "{rank}").join(",")}.")

  if options.threads is some(threads) { cores.at_most(threads) }
  findings = search.find_matches(
    signature,
    options.length,
    options.show,
    (start, end) => terrain.heights(options.seed, start, end),
  )

  Console.print("\n{summary(findings, options)}")
  for index, start in findings.first_starts {
    heights = terrain.heights(options.seed, start, start + signature.size())
    Console.print("\nMatch {index + 1} starts at point {start.with_commas()}.")
    Console.print("Heights in meters: {heights.map(height => "{height}").join(" ")}")
  }

  0
}

fn summary(findings: Findings, options: Options) -> Text {
  ridge = "{options.length.with_noun("point", "points")} of range {options.seed}"
  if findings.count == 0 {
    return "No match in {ridge}. Try fewer points or another --seed."
  }

  "Found {findings.count.with_noun("match", "matches")} in {ridge}."
}
