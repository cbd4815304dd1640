// These tests run the real main on a simulated machine. The helpers come first, and then the tests
// by subject.
import server/scenarios { CommandResult, run_command, write_file }
import ./model { slow_matches }

const ada: Str = embed "../examples/ada.txt"

const level_warning = "skyline: your scribble reads as level, so it matches only level ground. "
  + "Try marks such as _.-^ or another --points.\n"

// Whole outputs, each with the name of its file.
const golden: [(Str, Str)] = embed "golden/"

// Each way to ask for an answer.
table Mode | options: Str {
  first    | ""
  best     | "--best"
  at       | "--at 0"
  best_at  | "--best --at 0"
}

type Few = Int where 1 <= it <= 6

fn with_tool(scene: fn()) { scenarios.run(main, autostart: false, scene) }

// Expects the whole output to be that of the named file in golden/.
fn expect_printed(arguments: Str, name: Str, input: Str = "", stderr: Str = "") {
  (_, stdout) = golden.first_where(((file, _)) => file == name) else panic("it's in golden/")
  with_tool(() => {
    write_file("ada.txt", ada)
    expect run_command(arguments, input: input) == CommandResult { exit_code: 0, stdout, stderr }
  })
}

// Expects the drawing, from a file or from standard input, to print just what its ranks do.
fn expect_searched_as(drawing: Str, points: Int, ranks: Str, found: Str) {
  with_tool(() => {
    options = "--length 200000 --show 1"
    expected = run_command("--heights {ranks} {options}")
    expect expected.stdout.contains("\n{found} in 200,000 points of range 1.")
    expect run_command("--points {points} {options}", input: drawing) == expected
    write_file("drawing", drawing)
    expect run_command("drawing --points {points} {options}") == expected
  })
}

// Expects the drawing, from a file or from standard input, to print just this message.
fn expect_refused(drawing: Str, message: Str) {
  refusal = CommandResult { exit_code: 2, stderr: "skyline: {message}\n" }
  with_tool(() => {
    options = "--length 200000 --show 0"
    expect run_command(options, input: drawing) == refusal
    write_file("drawing", drawing)
    expect run_command("drawing {options}") == refusal
  })
}

// ---- The plain search ----

test "it reports what the slow way finds in the same terrain" with scenarios {
  seed = each(u64(0), 2, u64.max_value())
  ridge = terrain.heights(seed, 0, 2000)
  starts = slow_matches([5, 30, 10], ridge)
  with_tool(() => {
    output = run_command("--heights 5,30,10 --seed {seed} --length 2000 --show 2").stdout
    expect output.contains("Found {starts.size} matches in 2,000 points of range {seed}.")
    expect output.count("starts at point") == 2
    for index, start in starts[..2] {
      expect output.contains("Match {index + 1} starts at point {start.with_commas()}.")
      expect output.contains("meters: {ridge[start]} {ridge[start + 1]} {ridge[start + 2]}\n")
    }
  })
}

test "finding nothing isn't an error" with scenarios {
  length = each(0, 2)
  with_tool(() => {
    result = run_command("--heights 1,2,3 --length {length}")
    expect result.exit_code == 0 and result.stderr == ""
    expect result.stdout.ends_with(
      "\nNo match in {length} points of range 1. Try fewer points or another --seed.\n"
    )
  })
}

test "a match with equal heights is found across the first seam between pieces" with scenarios {
  arguments = "--heights 3,2,2,2,6,5,7,4,1 --seed 5 --length 600000 --threads 3"
  expect_printed(arguments, "first_across_seam.txt")
}

test "overlapping matches are each shown, and the options have short names" with scenarios {
  expect_printed("--heights 1,2,3,4 -s 61 -l 3000 -n 3 -j 2", "first_overlapping.txt")
}

test "a match is drawn in its real surroundings, up to the ends of the ridge" with scenarios {
  ridge = terrain.heights(1, 0, 12)
  start = each(0, 1, 4, 7, 8)
  stretch = ridge[start..start + 4]
  before = ridge[..start].last_items(3)
  after = ridge[start + 4..].first_items(3)
  drawn = picture.draw(Scene { before, stretch, after }, 80)
  list = stretch.map(height => "{height}").join(",")
  with_tool(() => {
    output = run_command("--heights {list} --length 12 --show 12").stdout
    expect output.contains("starts at point {start}.\n{drawn}\n")
  })
}

// ---- Reading a drawing ----

test "a drawing, from a file or from standard input, is searched for as its heights"
    with scenarios {
  with_tool(() => {
    write_file("drawing", "_^-\n")
    expected = run_command("--heights 1,3,2 --length 500")
    expect expected.stdout.starts_with("Your signature ranks 1,3,2.\n")
    expect run_command("drawing --length 500") == expected
    expect run_command("--length 500", input: "_^-") == expected
    expect run_command("- --points 3 --length 500", input: "__^^--") == expected
  })
}

test "a drawing in blocks or Braille is searched for as it looks" with scenarios {
  (drawing, points, ranks, found) = each(
    ("▁▃▇▃▁\n", 10, "1,2,3,2,1", "Found 137 matches"),
    ("⣀⣤⣶⣿⣶⣤⣀\n", 10, "1,2,3,4,3,2,1", "Found 4 matches"),
    ("▁_⡀-▄⣤▗⠐’^▇▀⠈\n", 13, "1,2,3,4,4,4,4,5,6,6,7,8,8", "No match"),
    ("    \u{1b}[32m▁⣀\u{1b}[0m\u{1b}[K\n▁▇_^██▂⣀\n", 4, "2,2,3,1", "Found 1,007 matches"),
  )

  expect_searched_as(drawing, points, ranks, found)
}

test "a carriage return ends a line of a drawing" with scenarios {
  (drawing, points, ranks, found) = each(
    ("  /\\\r /  \\\r/    \\\r", 10, "1,2,3,3,2,1", "Found 15 matches"),
    ("x\r\r\n  x\r   x\r\n x  xx\n", 3, "2,2,1", "Found 7,847 matches"),
  )

  expect_searched_as(drawing, points, ranks, found)
}

test "a title, a link or a palette setting isn't part of a drawing" with scenarios {
  (drawing, ranks, found) = each(
    ("\u{1b}]0;me@box: ~\u{7}  /\\\n /  \\\n/    \\\n", "1,2,3,3,2,1", "Found 15 matches"),
    (
      "\u{1b}]4;1;rgb:ff/80/00\u{1b}\\\u{1b}[31m \u{1b}ktitle\u{1b}\\ "
        + "\u{1b}]8;;https://example.com\u{1b}\\/\\\u{1b}]8;;\u{7}\n"
        + " /\u{1b}Pq#0\u{7}~~\r\n@@\u{1b}\\  \\\u{1b}_Gf=24;AAAA\u{1b}\\\n"
        + "\u{1b}Xa\u{1b}\\_\u{1b}^b\u{1b}\\    ^\u{1b}[0m\n",
      "1,3,4,4,3,2",
      "Found 17 matches",
    ),
  )

  expect_searched_as(drawing, 10, ranks, found)
}

test "coloring a drawing line by line doesn't split its CR LF line ends" with scenarios {
  ends = ["\n", "\r\n", "\n", "\u{1b}]0;x\u{7}\n", "\n", "\n"]
  var drawing = ""
  for row, line in ada.lines() { drawing.add("\u{1b}[32m{line}\r\u{1b}[0m{ends[row]}") }

  expect_searched_as(drawing, 10, "5,9,7,1,8,5,3,6,2,4", "No match")
}

test "a stray ESC doesn't split a CR LF line end" with scenarios {
  drawing = "o\r\u{1b}\n  oo\r\n\r\n o\r\n"
  expect_printed("--points 2 --length 1000 --show 0", "first_stray_escape.txt", input: drawing)
}

test "a tab and a wide character take their columns in a terminal" with scenarios {
  drawing = "\t山\n   ^    -  _\n"
  expect_printed("- --length 200000 --show 1", "first_tab_and_wide.txt", input: drawing)
}

// ---- --best ----

test "--best puts the greater span first, of equal likenesses" with scenarios {
  expect_printed(
    "--heights 2,9,4,6,1 --best --seed 74 --length 200000 --show 2",
    "best_greater_span.txt",
  )
}

test "--best puts the earlier match first, of equal likenesses and spans" with scenarios {
  expect_printed("--heights 1,2,3 --best --seed 11 --length 20000", "best_earlier.txt")
}

test "--best finds level ground perfectly like a level drawing" with scenarios {
  expect_printed(
    "--best --length 200000 --show 2",
    "best_level.txt",
    input: "-----\n",
    stderr: level_warning,
  )
}

test "--best draws --heights as they're given, and never reduces them" with scenarios {
  expect_printed("--heights 5,9,7,1,8,5,3,6,2,40 --best --length 200000", "best_heights.txt")
}

test "--best takes the widest heights" with scenarios {
  expect_printed(
    "--heights=-9223372036854775808,9223372036854775807,0 --best --length 20000 --show 1",
    "best_widest.txt",
  )
}

test "--best doesn't reduce a drawing on a ridge with no points" with scenarios {
  expect_printed("ada.txt --best --length 0", "best_no_points.txt")
}

test "--best reduces a narrow drawing from the points that it really has" with scenarios {
  expect_printed("ada.txt --best --points 99 --seed 42 --length 100000 --show 1", "best_narrow.txt")
}

test "a reduced drawing prints what asking for that many points does, whatever is shown"
    with scenarios {
  options = "--best --seed 42 --length 100000 --show {each(0, 1, 5)}"
  with_tool(() => {
    expect run_command("{options} --points 14", input: ada).stdout
      == "No match at 14 points, so your scribble is reduced to 9.\n"
        + run_command("{options} --points 9", input: ada).stdout
  })
}

test "the points that were tried are written with commas" with scenarios {
  with_tool(() => {
    output = run_command("--best --points 2000 --length 1", input: "_^".repeat(1000)).stdout
    expect output.starts_with("No match at 2,000 points, so your scribble is reduced to 1.\n")
  })
}

// ---- --at ----

test "--at draws a match from the point in its heading" with scenarios {
  expect_printed("ada.txt --at 168,908,108", "at_heading.txt")
}

test "--at with --best gives the likeness, even with --show 0" with scenarios {
  expect_printed("ada.txt --best --at 970343838 --show 0", "at_best.txt")
}

test "--at draws a match in a trillion points" with scenarios {
  expect_printed(
    "ada.txt --best --points 12 --length 1000000000000 --at 821,883,436,532",
    "at_trillion.txt",
  )
}

test "--at draws a match in a hundred trillion points" with scenarios {
  expect_printed(
    "--heights 2,9,4,6,1 --seed 7 --length 100000000000000 --threads 1 --at 98,765,432,110,414",
    "at_hundred_trillion.txt",
  )
}

test "--at draws a match at the start of the ridge" with scenarios {
  expect_printed("--seed 9 --length 5000 --at 0", "at_ridge_start.txt", input: "_^-\n")
}

test "--at draws a match that ends with the ridge" with scenarios {
  expect_printed("--heights 2,9,4,6,1 --seed 7 --length 550 --at 545", "at_ridge_end.txt")
}

test "--at finds no match that would end just past the ridge" with scenarios {
  expect_printed("--heights 2,9,4,6,1 --best --seed 7 --length 549 --at 545", "at_past_the_end.txt")
}

test "--at finds no match one point after a real one" with scenarios {
  expect_printed("ada.txt --at 168,908,109", "at_no_match.txt")
}

test "--at draws only the signature if no match starts there" with scenarios {
  (entered, options, location) = each(
    ("ada.txt", "--at 168,908,109", "168,908,109 of range 1"),
    ("ada.txt", "--at 168908108 --seed 2", "168,908,108 of range 2"),
    ("--heights 2,9,4,6,1", "--seed 7 --length 549 --at 545", "545 of range 7"),
    (
      "ada.txt",
      "--length 72057594037927936 --at 72057594037927935",
      "72,057,594,037,927,935 of range 1",
    ),
  )

  command = entered + each("", " --best")
  hint = "Check your scribble, --points, --seed and --length."
  with_tool(() => {
    write_file("ada.txt", ada)
    (drawn, _) = run_command("{command} --length 0").stdout.cut_text("\nNo match")
    expect run_command("{command} {options}")
      == CommandResult { exit_code: 0, stdout: "{drawn}\nNo match at point {location}. {hint}\n" }
  })
}

test "--at doesn't reduce a drawing, but takes the number that it was reduced to" with scenarios {
  options = "--best --seed 42 --length 100000 --at 75,413"
  with_tool(() => {
    output = run_command("{options} --points 14", input: ada).stdout
    expect output.starts_with("Your signature") and output.contains("\nNo match at point 75,413 ")
    expect run_command("{options} --points 9", input: ada).stdout
      .contains("\nMatch at point 75,413 of range 42. Likeness 82.7%.\n")
  })
}

test "--at shows each match just as the search did" with scenarios {
  (command, input, stderr) = each(
    ("--heights 7 --length 5", "", ""),
    ("--heights 1,2 --length 40", "", ""),
    ("--heights 5,30,10 --length 2100", "", ""),
    ("--points 4 --length 3000", ada, ""),
    ("--length 9000", "-----", level_warning),
  )

  best = each("", " --best")
  with_tool(() => {
    search = run_command("{command}{best} --show 6", input: input).stdout
    (drawn, some(findings)) = search.cut_text("\nFound ") else panic("it finds something")
    shown = findings.split_text("\nMatch ").list()[1..]
    expect shown.size >= 5
    for entry in shown {
      (_, some(from_point)) = entry.cut_text(" starts at point ") else panic("it has a heading")
      (point, some(rest)) = from_point.cut('.') else panic("a heading is a sentence")
      stdout = "{drawn}\nMatch at point {point} of range 1.{rest}"
      expect run_command("{command}{best} --show 0 --threads 3 --at {point}", input: input)
        == CommandResult { exit_code: 0, stdout, stderr }
    }
  })
}

// ---- The warning about a level drawing ----

test "a zigzag that is averaged level gets a warning" with scenarios {
  zigzag = "_^".repeat(10) + "\n"
  expect_printed(
    "--best --length 200000 --show 1",
    "level_averaged.txt",
    input: zigzag,
    stderr: level_warning,
  )
}

test "a drawing that is level only once it's reduced gets a warning" with scenarios {
  zigzag = "_^".repeat(16) + "\n"
  arguments = "--best --points 32 --length 200000 --show 0"
  expect_printed(arguments, "level_reduced.txt", input: zigzag, stderr: level_warning)
}

test "a drawing that is level only until it's reduced gets no warning" with scenarios {
  with_tool(() => {
    options = "--points 3 --length 2"
    expect run_command(options, input: "_^_^_^").stdout.starts_with("Your signature ranks 1,1,1.")
    result = run_command("{options} --best", input: "_^_^_^")
    expect result.stdout.contains("reduced to 2.\nYour signature ranks 1,2.")
      and result.stderr == ""
  })
}

test "level --heights get no warning" with scenarios {
  arguments = "--heights {each("7", "3,3,3")} {each("", "--best", "--at 0", "--best --at 0")}"
  with_tool(() => {
    result = run_command("{arguments} --length 100")
    expect result.exit_code == 0 and result.stderr == ""
  })
}

test "a drawing gets the warning just when the ranks printed for it are all 1" (
  first: u8,
  rest: List<u8>,
  points: Few,
  length: Few,
) with scenarios {
  marks = "_-^".char_list()
  drawing = ([first] + rest.first_items(7)).map(choice => "{marks[Int(choice) % 3]}").join("")
  with_tool(() => {
    for mode in Mode.all {
      result = run_command("{mode.options} --points {points} --length {length}", input: drawing)
      (_, some(from_ranks)) = result.stdout.cut_text("Your signature ranks ") else panic("it ranks")
      (ranks, _) = from_ranks.cut('.')
      is_level = ranks.split(',').all(rank => rank == "1")
      expect result.exit_code == 0 and result.stderr == if is_level { level_warning } else { "" }
    }
  })
}

// ---- --help ----

test "--help lists --best" with scenarios {
  with_tool(() => { expect run_command("--help").stdout.contains("--best") })
}

test "--help lists --at" with scenarios {
  with_tool(() => { expect run_command("--help").stdout.contains("--at POINT") })
}

// ---- Refusals ----

test "a bad option exits with 2, and names the option" with scenarios {
  (arguments, option) = each(
    ("--heights 1,x", "--heights"),
    ("--heights 1,2 drawing", "--heights"),
    ("--heights 1,2 --points 5", "--heights"),
    ("--heights 2,9,4 --points 3", "--heights"),
    ("--points 0", "--points"),
    ("--heights 1,2 --length -1", "--length"),
    ("--heights 1,2 --length 9223372036854775807", "--length"),
    ("--heights 1,2 --seed -1", "--seed"),
    ("--heights 1,2 --show -1", "--show"),
    ("--heights 1,2 --threads 0", "--threads"),
  )

  with_tool(() => {
    result = run_command(arguments)
    expect result.exit_code == 2 and result.stdout == "" and result.stderr.contains(option)
  })
}

test "a height with a fraction exits with 2, and asks for whole numbers" with scenarios {
  with_tool(() => {
    result = run_command("--heights 2,9.5,4")
    expect result.exit_code == 2 and result.stdout == "" and result.stderr.contains("whole")
  })
}

test "a POINT that is badly written exits with 2, and names --at" with scenarios {
  arguments = each("--at 16,8908,108", "--at -1", "--at x", "--at=", "--at")
  with_tool(() => {
    write_file("ada.txt", ada)
    result = run_command("ada.txt {arguments}")
    expect result.exit_code == 2 and result.stdout == ""
    expect result.stderr.contains("--at") and not result.stderr.contains("--length")
  })
}

test "a POINT at or past the end of the ridge exits with 2, and names --length" with scenarios {
  arguments = each(
    "--best --points 12 --at 821,883,436,532",
    "--at 1,000,000,000",
    "--length 550 --at 550",
    "--length 0 --at 0",
    "--length {Size.largest()} --at {Size.largest()}",
    "--length {Size.largest()} --at 99,999,999,999,999,999,999",
  )

  with_tool(() => {
    write_file("ada.txt", ada)
    result = run_command("ada.txt {arguments}")
    expect result.exit_code == 2 and result.stdout == "" and result.stderr.contains("--length")
  })
}

test "a scribble that is blank or missing exits with 2" with scenarios {
  with_tool(() => {
    expect run_command("", input: " \n")
      == CommandResult { exit_code: 2, stderr: "skyline: the scribble is blank\n" }
    expect run_command("lost")
      == CommandResult { exit_code: 2, stderr: "skyline: \"lost\": no such file or folder\n" }
  })
}

test "a drawing that is only a title is blank" with scenarios {
  expect_refused("\u{1b}]0;title\u{7}\n", "the scribble is blank")
}

test "a drawing in UTF-16 with no byte order mark exits with 2" with scenarios {
  drawing = "  /\\\r\n /  \\\r\n/    \\\r\n".char_list().map(symbol => "{symbol}\u{0}").join("")
  expect_refused(drawing, "the scribble isn't UTF-8 text")
}

test "a drawing that moves the cursor exits with 2, even if it's otherwise blank" with scenarios {
  drawing = each(
    "\u{1b}[2C/\\\n\u{1b}[1C/\u{1b}[2C\\\n/\u{1b}[4C\\\n",
    "_.-x\u{8}^-._\n",
    "\u{1b}[H",
    " \u{8}\n",
  )

  expect_refused(drawing, "the scribble moves the cursor, so draw it with spaces instead")
}

test "a drawing with an escape that never ends exits with 2" with scenarios {
  expect_refused("_.-^-._\n\u{1b}]0;me@box: ~\n", "the scribble has an escape that never ends")
}

test "--best refuses bad input as it's refused without" with scenarios {
  arguments = each("--heights 1,x", "--heights 1,2 --points 5", "--points 0", "lost", "-")
  with_tool(() => {
    refusal = run_command(arguments)
    expect refusal.exit_code == 2 and run_command("{arguments} --best") == refusal
  })
}
