// The skyline command. This is the only module that reads or prints anything.
import cli
import cores
import io
import ./best { Outcome }
import ./first_search
import ./likeness
import ./picture { Scene }
import ./place { Point }
import ./podiums { Standings }
import ./ranking
import ./scribble { Scribble }
import ./signature { Height, Signature }
import ./terrain

// A billion points hold a few dozen copies of a typical shape of this size.
const default_points = 10

const default_columns = 80
const widest_picture = 100

type Count = Int where it >= 1

// Looks for your signature in a generated mountain range.
data Options {
  file: cli.FileOrDash?,         // a scribble drawn in text (standard input by default)
  points: Count?,                // reduce the scribble to this many heights (10 by default)
  heights: Text?,                // give the heights in place of a scribble, as in 2,9,4,6
  seed: u64 = 1,                 // which mountain range to search
  length: Size = 1_000_000_000,  // how many of its points to scan
  show: Size = 3,                // how many matches to show
  best: Bool,                    // show the best likenesses, with fewer points if need be
  at: Point?,                    // draw the match that starts at this point, without searching
  threads: Count?,               // use at most this many threads
}
  where heights is none or (file is none and points is none),
    "--heights can't be used with a FILE or with --points",
    if at is some(point) { point.number < length },
    "--at is at or past the end of the ridge, so give a greater --length"

Options is cli.Cli {
  file as "FILE",
  points as "-p --points",
  heights as "--heights LIST",
  seed as "-s --seed",
  length as "-l --length",
  show as "-n --show",
  best as "--best",
  at as "--at POINT",
  threads as "-j --threads"
}

// The heights that the answer is about, their ranks, and what is to be printed after those.
type Job { heights: List<Int>, ranks: List<Height>, answer: Answer }
type Answer = first | best(Standings) | at(Point)

fn main() -> u8 {
  options = cli.read<Options>("skyline") catch e { return cli.report(e) }
  entered = read_scribble(options) catch e {
    return match e {
      scribble.Problem(problem) => io.report(2, "skyline: {problem.message}")
      io.Error(error) => io.report(2, "skyline: {error}")
    }
  }

  if options.threads is some(threads) { cores.at_most(threads) }
  print_answer(options, entered)

  0
}

fn read_scribble(options: Options) -> Scribble {
  if options.heights is some(list) { return Scribble.from_list(list) }

  path = options.file?.path()
  if path is none and Terminal.is_terminal(:input) {
    io.print_error("Scribble with any characters, such as _.-^-.^_, then press Enter and Ctrl-D.")
  }

  Scribble.from_drawing(io.reader_or_stdin(path).read_all(), options.points else default_points)
}

fn print_answer(options: Options, take entered: Scribble) {
  // The warning follows a drawing's ranks if they're all 1, and never comes otherwise.
  claim after print_signature(printed, _, _) returned _ {
    if (old entered).is_drawing() and every rank in printed { rank == 1 } { warn_of_level called }
  }

  claim before warn_of_level {
    entered.is_drawing() and any print_signature(printed, _, _) returned _ {
      every rank in printed { rank == 1 }
    }
  }

  claim print_signature.calls.size == 1, warn_of_level.calls.size <= 1

  is_drawing = entered.is_drawing()
  tried = entered.heights.size
  Job { heights, ranks, answer } = job_for(options, entered)
  if heights.size < tried { print_reduction(tried, heights.size) }

  // Likeness is judged by the scribble's own heights, so with --best those are what is drawn.
  columns = picture_columns()
  print_signature(ranks, if options.best { picture.fitted(heights) } else { ranks }, columns)
  match answer {
    :first => {
      drop(heights)  // They may be large, and this search needs only the ranks.
      print_first(options, ranks, columns)
    }
    :best(standings) => print_best(options, standings, heights.size, columns)
    :at(point) => print_at(options, heights, point, columns)
  }

  if is_drawing and ranks.all(rank => rank == 1) { warn_of_level() }
}

// The search for --best is made here, before anything is printed, since it may reduce the drawing.
fn job_for(options: Options, take entered: Scribble) -> Job {
  if options.best and options.at is none {
    Outcome { heights, ranks, standings } =
      best.find(entered, options.seed, options.length, options.show, cores.count())
    return Job { heights, ranks, answer: :best(standings) }
  }

  heights = entered.into_heights()
  answer: Answer = if options.at is some(point) { :at(point) } else { :first }
  Job { ranks: ranking.ranks(heights), heights, answer }
}

fn print_reduction(tried: Size, points: Size) {
  first_tried = tried.with_noun("point", "points")
  Console.print("No match at {first_tried}, so your scribble is reduced to {points}.")
}

fn picture_columns() -> Int {
  if Terminal.size(:output) is :ok(columns, _) and columns > 0 {
    min(columns, widest_picture)
  } else {
    default_columns
  }
}

fn print_signature(ranks: [Height], drawn: [Height], columns: Int) {
  Console.print("Your signature ranks {ranks.map(rank => "{rank}").join(",")}.")
  Console.print(picture.draw(Scene { stretch: drawn }, columns))
}

fn print_first(options: Options, ranks: [Height], columns: Int) {
  signature = Signature.new(ranks)
  findings = first_search.find_matches(signature, options.seed, options.length, options.show)
  Console.print("\n{summary(findings.count, options)}")
  for index, start in findings.first_starts {
    Console.print("\n{heading(index, start)}")
    print_stretch(options, start, start + signature.size(), columns)
  }
}

fn print_best(options: Options, standings: Standings, points: Size, columns: Int) {
  Console.print("\n{summary(standings.count, options)}")
  for index, entry in standings.best {
    Console.print("\n{with_likeness(heading(index, entry.start), entry.likeness)}")
    print_stretch(options, entry.start, entry.start + points, columns)
  }
}

fn print_at(options: Options, heights: [Int], point: Point, columns: Int) {
  // Only a real match is drawn, and all of it is on the ridge.
  claim before print_stretch(_, start, end, _) {
    start == point.number
      and end == start + heights.size
      and end <= options.length
      and terrain.is_match(heights, options.seed, start)
  }

  location = "at point {point} of range {options.seed}"
  score = place.likeness_at(heights, options.seed, options.length, point.number) else {
    Console.print("\nNo match {location}. Check your scribble, --points, --seed and --length.")
    return
  }

  title = "Match {location}."
  Console.print("\n{if options.best { with_likeness(title, score) } else { title }}")
  print_stretch(options, point.number, point.number + heights.size, columns)
}

// The scan keeps no heights, so the stretch and its surroundings are generated again.
fn print_stretch(options: Options, start: Size, end: Size, columns: Int) {
  claim before picture.draw(scene, _) {
    scene.stretch.size == end - start
      and terrain.is_ground(options.seed, start - scene.before.size, scene.before)
      and terrain.is_ground(options.seed, start, scene.stretch)
      and terrain.is_ground(options.seed, end, scene.after)
  }

  margin = picture.margin(end - start)
  before = terrain.heights(options.seed, max(start - margin, 0), start)
  stretch = terrain.heights(options.seed, start, end)
  after = terrain.heights(options.seed, end, min(end + margin, options.length))
  Console.print(picture.draw(Scene { before, stretch, after }, columns))
  Console.print("Heights in meters: {stretch.map(height => "{height}").join(" ")}")
}

fn warn_of_level() {
  io.print_error(
    "skyline: your scribble reads as level, so it matches only level ground. "
      + "Try marks such as _.-^ or another --points."
  )
}

fn heading(index: Size, start: Size) -> Text {
  "Match {index + 1} starts at point {start.with_commas()}."
}

fn with_likeness(title: Str, score: Int) -> Text {
  "{title} Likeness {likeness.as_percent(score)}."
}

fn summary(count: Size, options: Options) -> Text {
  ridge = "{options.length.with_noun("point", "points")} of range {options.seed}"
  if count == 0 {
    return "No match in {ridge}. Try fewer points or another --seed."
  }

  "Found {count.with_noun("match", "matches")} in {ridge}."
}
