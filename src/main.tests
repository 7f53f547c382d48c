// These tests run the real main on a simulated machine.
import clock { FakeRandom }
import random
import server/scenarios {
  CommandResult, check_all_or_nothing, check_concurrent, main_host, read_file, run_command,
  start_command, write_file,
}
import ./grid { Grid }
import ./model
import ./paper
import ./report
import ./samples { SmallLength }
import ./sketch { Sketch, State }

const blank_2_by_3 = """
  +---+---+---+
  |   ?   ?   |
  + ? + ? + ? +
  |   ?   ?   |
  +---+---+---+

  """

const walled_in = "+---+---+---+\n|   |   ?   |\n+---+---+---+\n"

// Runs a test's commands on a machine where the file `sketch` holds this text.
fn with_sketch(text: Str, scene: fn()) {
  scenarios.run(main, autostart: false, files: [("sketch", text)], scene)
}

test "blank prints a sketch to start from" with scenarios {
  with_sketch("", () => {
    expect run_command("blank 2 3") == CommandResult { stdout: blank_2_by_3 }
    expect run_command("blank 1 1") == CommandResult { stdout: "+---+\n|   |\n+---+\n" }
    expect run_command("blank 0 3").exit_code == 2
    expect run_command("blank 4294967296 4294967296")
      == CommandResult { exit_code: 2, stderr: "mazes: that's too many squares to number\n" }
  })
}

test "the help shows route, settle, solve and --at-least" with scenarios {
  with_sketch("", () => {
    help = run_command("--help").stdout
    expect ["route FILE SQUARE SQUARE", "settle FILE PERCENT", "solve FILE", "--at-least N"].all(
      part => help.contains(part)
    )
  })
}

test "count reads a file or standard input" with scenarios {
  with_sketch(blank_2_by_3, () => {
    expected = CommandResult { stdout: "15 perfect mazes fit this sketch.\n" }
    expect run_command("count sketch") == expected
    expect run_command("count -", input: blank_2_by_3) == expected
  })
}

test "count says why no maze fits" with scenarios {
  with_sketch(walled_in, () => {
    stdout = """
      0 perfect mazes fit this sketch.
      That's because the walls cut off A1 from the other squares.

      """
    expect run_command("count sketch") == CommandResult { stdout }
  })
}

test "a sketch that can't be read is reported" with scenarios {
  with_sketch("+---+\n|   |\n+---", () => {
    expect run_command("count sketch") == CommandResult {
      exit_code: 2,
      stderr: "mazes: line 3, column 5: expected '+' for a corner\n",
    }

    expect run_command("count lost")
      == CommandResult { exit_code: 2, stderr: "mazes: lost: no such file or folder\n" }
  })
}

test "odds shows each chance, and the counts behind it" with scenarios {
  chart = """
         A     B     C
      +-----+-----+-----+
    1 |    73%   73%    |
      + 73% + 60% + 73% +
    2 |    73%   73%    |
      +-----+-----+-----+

    An undecided gap shows its chance of being open, or yes or no if that's certain.
    15 perfect mazes fit this sketch.

    """
  counts = """
    gap    sketch     open  closed  chance
    A1 B1  undecided    11       4     73%
    B1 C1  undecided    11       4     73%
    A1 A2  undecided    11       4     73%
    B1 B2  undecided     9       6     60%
    C1 C2  undecided    11       4     73%
    A2 B2  undecided    11       4     73%
    B2 C2  undecided    11       4     73%

    """
  with_sketch(blank_2_by_3, () => {
    expect run_command("odds sketch") == CommandResult { stdout: chart }
    expect run_command("odds sketch --counts") == CommandResult { stdout: "{chart}\n{counts}" }
  })
}

test "a sketch that no maze fits is refused with the reason" with scenarios {
  stderr = "mazes: no perfect maze fits, because the walls cut off A1 from the other squares\n"
  with_sketch(walled_in, () => {
    expect run_command("odds sketch") == CommandResult { exit_code: 1, stderr }
    expect run_command("finish sketch") == CommandResult { exit_code: 1, stderr }
  })
}

fn expect_choice(command: Str, total_line: Str) {
  result = run_command(command)
  expect result == run_command("odds sketch") and result.stdout.ends_with("\n{total_line}\n")
}

test "a choice shows the new odds, and is saved along with the doors and marks" with scenarios {
  with_sketch("+   +---+\n| S ?   |\n+ ? + ? +\n|   ? F\n+---+---+\n", () => {
    expect_choice("open sketch a1 a2", "3 perfect mazes fit this sketch.")
    expect_choice("wall sketch A1 B1", "1 perfect maze fits this sketch.")
    expect read_file("sketch") == "+   +---+\n| S |   |\n+   + ? +\n|   ? F\n+---+---+\n"
    expect_choice("erase sketch B1 A1", "3 perfect mazes fit this sketch.")
  })
}

test "a choice that can't be made says why, and leaves the file alone" with scenarios {
  text = "+---+---+---+\r\n|       |   |\r\n+   +   + ? +\r\n|   ?   ?   |\r\n+---+---+---+"
  no_maze = "refused: with that choice no perfect maze fits, because"
  with_sketch(text, () => {
    expect_error("open sketch A2 B2", 1, "{no_maze} the openings make a loop, A1-A2-B2-B1-A1")
    expect_error("wall sketch C1 C2", 1, "{no_maze} the walls cut off C1 from the other squares")
    expect_error("open sketch B1 C1", 1, "refused: that gap is already a wall, so erase it first")
    expect_error("wall sketch A1 B1", 1, "refused: that gap is already open, so erase it first")
    expect_error("wall sketch C1 D1", 2, "there's no square D1, only A1 to C2")
    expect_error("wall sketch A1 B2", 2, "A1 and B2 don't share a side")
    expect_error("wall lost A1 B1", 2, "lost: no such file or folder")
    expect read_file("sketch") == text and read_file("lost") is none
  })
}

fn expect_error(command: Str, exit_code: u8, message: Str) {
  expect run_command(command) == CommandResult { exit_code, stderr: "mazes: {message}\n" }
}

const castle = """
  +   +---+---+---+
  | S     ?   ?   |
  + ? +---+ ? + ? +
  |   ?   ?   |   |
  + ? +   + ? + ? +
  |   ?   ?   ? F
  +---+---+---+---+

  """

test "a route opens the gaps between its corners, and shows the new odds" with scenarios {
  stdout = """
         A     B     C     D
      +     +-----+-----+-----+
    1 |  S       43%   71%    |
      +     +-----+ 43% + 71% +
    2 |    no           |     |
      +     +     +     + 71% +
    3 |          no        F
      +-----+-----+-----+-----+

    An undecided gap shows its chance of being open, or yes or no if that's certain.
    7 perfect mazes fit this sketch.

    """
  with_sketch(castle, () => {
    expect run_command("route sketch A1 a3 B3 B2 C2 C3 D3") == CommandResult { stdout }
    expect run_command("odds sketch") == CommandResult { stdout }
    expect run_command("route sketch D3 C3 D3") == CommandResult { stdout }
  })
}

test "a route that can't be drawn says why, and none of it is saved" with scenarios {
  crosses = "refused: the route crosses the wall between"
  crooked = "a route goes straight to another square in its row or column, so not from"
  with_sketch(castle, () => {
    expect_error(
      "route sketch A1 C1 C2 A2 A1",
      1,
      "refused: with that choice no perfect maze fits, because the openings make a loop, "
        + "A1-A2-B2-C2-C1-B1-A1",
    )
    expect_error("route sketch A2 D2 B2 B1", 1, "{crosses} C2 and D2, so erase it first")
    expect_error("route sketch B3 B1 D1 D2 A2", 1, "{crosses} B1 and B2, so erase it first")
    expect_error("route sketch A1 A3 B2", 2, "{crooked} A3 to B2")
    expect_error("route sketch A1 A3 a3", 2, "{crooked} A3 to A3")
    expect_error("route sketch A1 A3 E3", 2, "there's no square E3, only A1 to D3")
    for too_few in ["route sketch", "route sketch A1"] {
      expect run_command(too_few) is CommandResult { exit_code: 2, stdout: "", .. }
    }

    expect read_file("sketch") == castle
  })
}

test "settle draws the gaps that were likely beforehand, and saves them" with scenarios {
  stdout = """
    Drew 4 openings and 0 walls.

         A     B     C     D
      +     +-----+-----+-----+
    1 |  S       69%          |
      + 69% +-----+ 39% +     +
    2 |    53%   55%    |     |
      + 63% +     + 39% +     +
    3 |    63%   49%       F
      +-----+-----+-----+-----+

    An undecided gap shows its chance of being open, or yes or no if that's certain.
    49 perfect mazes fit this sketch.

    """
  with_sketch(castle, () => {
    expect run_command("settle sketch 80") == CommandResult { stdout }
    expect run_command("count sketch")
      == CommandResult { stdout: "49 perfect mazes fit this sketch.\n" }
  })
}

test "a chance that's only rounded up to the percent falls short" with scenarios {
  stdout = """
    Drew 0 openings and 0 walls.

         A     B     C     D
      +     +-----+-----+-----+
    1 |  S       75%   81%    |
      + 75% +-----+ 68% + 81% +
    2 |    56%   56%    |     |
      + 64% +     + 58% + 81% +
    3 |    64%   60%   81% F
      +-----+-----+-----+-----+

    An undecided gap shows its chance of being open, or yes or no if that's certain.
    205 perfect mazes fit this sketch.

    """
  with_sketch(castle, () => {
    expect run_command("settle sketch 81") == CommandResult { stdout }
    expect read_file("sketch") == castle
  })
}

test "settle draws walls as well as openings" with scenarios {
  text = """
    +---+---+---+
    |       ?   |
    +   + ? + ? +
    |   ?       |
    + ? + ? + ? +
    |   |       |
    +---+---+---+

    """
  stdout = """
    Drew 3 openings and 2 walls.

         A     B     C
      +-----+-----+-----+
    1 |                 |
      +     +-----+     +
    2 |     |           |
      +     + 50% + 50% +
    3 |     |           |
      +-----+-----+-----+

    An undecided gap shows its chance of being open, or yes or no if that's certain.
    2 perfect mazes fit this sketch.

    """
  with_sketch(text, () => {
    expect run_command("settle sketch 60") == CommandResult { stdout }
  })
}

test "at 100, it draws just the gaps that show yes or no" with scenarios {
  text = """
    +---+---+---+---+
    |   ?       ?   |
    + ? +   + ? +   +
    |           ?   |
    +---+   +---+ ? +
    |   ?       ?   |
    +---+---+---+---+

    """
  stdout = """
    Drew 1 opening and 1 wall.

         A     B     C     D
      +-----+-----+-----+-----+
    1 |    50%         40%    |
      + 50% +     +-----+     +
    2 |                40%    |
      +-----+     +-----+ 60% +
    3 |                60%    |
      +-----+-----+-----+-----+

    An undecided gap shows its chance of being open, or yes or no if that's certain.
    10 perfect mazes fit this sketch.

    """
  with_sketch(text, () => {
    expect run_command("settle sketch 100") == CommandResult { stdout }
  })
}

test "settle takes a whole number from 51 to 100" with scenarios {
  with_sketch(castle, () => {
    for wrong in ["50", "101", "0", "-80", "80%", "80.5", "most", "18446744073709551696", ""] {
      expect run_command("settle sketch {wrong}") is CommandResult { exit_code: 2, stdout: "", .. }
    }

    expect read_file("sketch") == castle
  })
}

test "if no maze fits to begin with, settle refuses as odds does" with scenarios {
  text = "+---+---+\n|   |   |\n+---+ ? +\n|   ?   |\n+---+---+\n"
  reason = "no perfect maze fits, because the walls cut off A1 from the other squares"
  with_sketch(text, () => {
    expect_error("odds sketch", 1, reason)
    expect_error("settle sketch 90", 1, reason)
    expect read_file("sketch") == text
  })
}

fn clash(reason: Str) -> Text {
  "refused: the likely gaps don't fit together, so none was drawn. "
    + "With all of them, {reason}. Try a higher percent."
}

// Each gap is open in three of the four mazes.
test "likely openings that make a loop together are refused, and none is saved" with scenarios {
  with_sketch(answers.blank(2, 2), () => {
    expect_error("settle sketch 75", 1, clash("the openings make a loop, A1-A2-B2-B1-A1"))
    expect read_file("sketch") == answers.blank(2, 2)
    expect run_command("settle sketch 76").stdout.starts_with("Drew 0 openings and 0 walls.\n\n")
  })
}

// Each of B1's gaps is a wall in two of the three mazes.
test "so are likely walls that cut off a square together" with scenarios {
  text = "+---+---+---+\n|   ?   ?   |\n+   + ? +   +\n|           |\n+---+---+---+\n"
  with_sketch(text, () => {
    expect_error("settle sketch 66", 1, clash("the walls cut off B1 from the other squares"))
    expect read_file("sketch") == text
  })
}

test "the castle's likely gaps clash at 60" with scenarios {
  ring = "A1-A2-A3-B3-C3-D3-D2-D1-C1-B1-A1"
  with_sketch(castle, () => {
    expect_error("settle sketch 60", 1, clash("the openings make a loop, {ring}"))
    expect run_command("count sketch").stdout == "205 perfect mazes fit this sketch.\n"
  })
}

test "walls that clash are refused in other words than a wall that we chose" with scenarios {
  text = """
    +---+---+---+
    |   ?   ?   |
    +   +   +---+
    |   ?       |
    + ? +   +   +
    |       |   |
    +---+---+---+

    """
  with_sketch(text, () => {
    expect_error("settle sketch 60", 1, clash("the walls cut off A1, A2 from the other squares"))
    write_file("sketch", "+---+---+\n|   |   |\n+ ? + ? +\n|   ?   |\n+---+---+\n")
    expect_error(
      "wall sketch A1 A2",
      1,
      "refused: with that choice no perfect maze fits, because "
        + "the walls cut off A1 from the other squares",
    )
  })
}

test "solve prints the answer key once the route is decided" with scenarios {
  stdout = """
         A     B     C     D
      +     +-----+-----+-----+
    1 |  S        ?     ?     |
      +  *  +-----+  ?  +  ?  +
    2 |  *  ?  *  *  *  |     |
      +  *  +  *  +  *  +  ?  +
    3 |  *  *  *  ?  *  *  F
      +-----+-----+-----+-----+

    The route from S to F has 8 squares.
    A1 A2 A3 B3 B2 C2 C3 D3

    """
  with_sketch(castle, () => {
    expect_error("solve sketch", 1, "the route isn't decided yet")
    expect run_command("route sketch A1 a3 B3 B2 C2 C3 D3").exit_code == 0
    expect run_command("solve sketch") == CommandResult { stdout }
  })
}

test "the key's route may use undecided gaps that are certain, and keeps marks" with scenarios {
  input = "+---+---+---+\n| f ?key?   |\n+---+   + ? +\n| s ?   ?   |\n+---+---+---+\n"
  stdout = """
          A       B       C
      +-------+-------+-------+
    1 |   f   *  key  ?       |
      +-------+   *   +   ?   +
    2 |   s   *   *   ?       |
      +-------+-------+-------+

    The route from S to F has 4 squares.
    A2 B2 B1 A1

    """
  with_sketch("", () => {
    expect run_command("solve -", input: input) == CommandResult { stdout }
  })
}

fn corridor(squares: Str) -> Text { "+---+---+---+\n|{squares}|\n+---+---+---+\n" }

test "an end's letter may be anywhere in its square, and in either case" with scenarios {
  with_sketch(corridor(each("F  ?Sam?  s", "  f?S S?S  ")), () => {
    expect run_command("solve sketch").stdout.ends_with(" has 3 squares.\nC1 B1 A1\n")
  })
}

test "there has to be one S and one F, before it's asked whether a maze fits" with scenarios {
  squares = each("   ?   ?   ", " S ?   ?Fox", "SF ?   ? F ", " S ?s  ? F ", " S ? F |  f")
  with_sketch(corridor(squares), () => {
    expect_error("solve sketch", 2, "one square must be marked S and one F")
    expect_error("finish sketch --at-least 2", 2, "one square must be marked S and one F")
  })
}

test "if no maze fits there's no route, even between ends that are joined" with scenarios {
  with_sketch(corridor(" S   F |   "), () => {
    expect run_command("finish sketch").exit_code == 1
    expect run_command("solve sketch") == run_command("finish sketch")
    expect run_command("finish sketch --at-least 3") == run_command("finish sketch")
  })
}

// Either wall is allowed alone, but together they would cut off A1.
table Concurrent | arguments: Str {
  wall_right     | "wall sketch A1 B1"
  wall_below     | "wall sketch A1 A2"
  erase          | "erase sketch A1 B1"
  count          | "count sketch"
  route          | "route sketch A2 A1 C1"
  settle         | "settle sketch 80"
}

test "two commands at once act as if one ran after the other" (
  first: Concurrent,
  second: Concurrent,
) with scenarios {
  with_sketch(blank_2_by_3, () => check_concurrent(first.arguments, second.arguments))
}

test "whatever fails, the file has the old sketch or the new one" with scenarios {
  with_sketch(blank_2_by_3, () => check_all_or_nothing("wall sketch A1 B1"))
}

test "whatever fails, the file has all of a route or none of it" with scenarios {
  with_sketch(blank_2_by_3, () => check_all_or_nothing("route sketch A2 A1 C1 C2"))
}

// Settling first opens this gap, and drawing the wall first changes which gaps are likely.
test "settle goes by the odds of the sketch that it replaces" with scenarios {
  with_sketch(castle, () => check_concurrent("settle sketch 80", "wall sketch C1 D1"))
}

test "whatever fails, the file has all the likely gaps or none of them" with scenarios {
  with_sketch(castle, () => check_all_or_nothing("settle sketch 80"))
}

// On the castle, each of these is refused, fails, only prints, or changes the file and prints.
const assorted_commands: List<Text> = [
  "blank 2 2",
  "count sketch",
  "odds sketch",
  "solve sketch",
  "finish sketch",
  "finish sketch --at-least 10",
  "wall sketch A1 A2",
  "wall sketch A1 B1",
  "wall lost A1 A2",
  "open sketch A1 A2",
  "open sketch B1 B2",
  "erase sketch B1 B2",
  "erase sketch A1 B2",
  "route sketch A1 A3 B3",
  "route sketch A2 D2",
  "settle sketch 80",
  "settle sketch 60",
]

// Runs a command on the castle with nobody reading its output, so that it has to fail.
fn expect_to_tell_if_saved(command: Str) {
  process = start_command(command)
  process.close_output()
  exit_code = process.wait_for_exit(1m)
  is_changed = read_file("sketch") != castle
  expect process.stderr().contains("the sketch was saved") == is_changed
  expect exit_code == 2 or (exit_code == 1 and not is_changed)
}

test "an error says that the sketch was saved just when it was" with scenarios {
  with_sketch(castle, () => {
    for command in assorted_commands {
      write_file("sketch", castle)
      expect_to_tell_if_saved(command)
    }
  })
}

test "a save that fails prints nothing, and doesn't say that it saved" with scenarios {
  with_sketch(castle, () => {
    main_host().edit_disk((edit disk) => { disk.free_bytes = 0 })
    for command in ["settle sketch 80", "wall sketch A1 A2"] {
      expect_error(command, 2, "sketch: the disk is full")
    }

    expect read_file("sketch") == castle
  })
}

test "finish prints the maze with its doors and marks, and leaves the file alone" with scenarios {
  text = "+   +---+\n| S |   |\n+ ? + ? +\n|   ? F\n+---+---+\n"
  with_sketch(text, () => {
    expect run_command("finish sketch") == CommandResult { stdout: text.replace("?", " ") }
    expect read_file("sketch") == text
  })
}

test "finish opens every gap that's the only way through" with scenarios {
  text = """
    +   +---+---+---+
    | S ?   |   ?   |
    + ? +---+ ? + ? +
    |   |   ?   |   |
    + ? + ? + ? + ? +
    |   ?   |   | F
    +---+---+---+---+

    """
  with_sketch(text, () => {
    expect run_command("finish sketch") == CommandResult { stdout: text.replace("?", " ") }
  })
}

test "only a seed repeats a maze" with scenarios {
  with_sketch(answers.blank(8, 8), () => {
    expect run_command("finish sketch --seed 7") == run_command("finish sketch --seed 7")
    expect run_command("finish sketch --seed 7") != run_command("finish sketch --seed 8")
    expect run_command("finish sketch") != run_command("finish sketch")
  })
}

test "a seed goes on giving the same maze" with scenarios {
  stdout = """
    +---+---+---+---+---+
    |   |               |
    +   +   +---+---+---+
    |       |       |   |
    +   +---+   +---+   +
    |                   |
    +---+---+---+---+---+

    """
  with_sketch(answers.blank(3, 5), () => {
    expect run_command("finish sketch --seed 2027") == CommandResult { stdout }
  })
}

const marked_2_by_3 = "+---+---+---+\n| S ?   ?   |\n+ ? + ? + ? +\n|   ?   ? F |\n+---+---+---+\n"

test "--at-least prints a maze whose route is long enough" with scenarios {
  stdout = "+---+---+---+\n| S |       |\n+   +   +   +\n|       | F |\n+---+---+---+\n"
  with_sketch(marked_2_by_3, () => {
    expect run_command("finish sketch --at-least {each(5, 6)}") == CommandResult { stdout }
    expect read_file("sketch") == marked_2_by_3
  })
}

test "--at-least finds the one long route through two parts of a sketch" with scenarios {
  text = """
    +---+---+---+
    | S ?   ?   |
    + ? + ? + ? +
    |   ?   ?   |
    +---+---+ ? +
    |   ?   ?   |
    + ? + ? + ? +
    | F ?   ?   |
    +---+---+---+

    """
  stdout = """
    +---+---+---+
    | S |       |
    +   +   +   +
    |       |   |
    +---+---+   +
    |       |   |
    +   +   +   +
    | F |       |
    +---+---+---+

    """
  with_sketch(text, () => {
    expect run_command("finish sketch --at-least 12") == CommandResult { stdout }
  })
}

test "--at-least takes a whole number from 1 up, and needs a whole mark at each end"
    with scenarios {
  with_sketch(marked_2_by_3, () => {
    for wrong in ["0", "-1", "2.5", "six", ""] {
      expect run_command("finish sketch --at-least={wrong}")
        is CommandResult { exit_code: 2, stdout: "", .. }
    }

    expect run_command("finish - --at-least 2", input: marked_2_by_3.replace(" F ", "Fox"))
      == CommandResult { exit_code: 2, stderr: "mazes: one square must be marked S and one F\n" }
  })
}

test "--at-least gives up after 10,000 tries, however large the number" with scenarios {
  gave_up = "gave up after 10,000 tries, in which the longest route had 10 squares"
  with_sketch(castle, () => {
    expect_error(
      "finish sketch --at-least {each("12", "18446744073709551617")} --seed 1",
      1,
      gave_up,
    )
  })
}

test "a route that's decided is only refused if it's too short" with scenarios {
  with_sketch(corridor(" S ?   ? F "), () => {
    expect run_command("finish sketch --at-least 3")
      == CommandResult { stdout: corridor(" S       F ") }
    expect_error(
      "finish sketch --at-least 4",
      1,
      "the route is already decided, and has only 3 squares",
    )
  })
}

test "a mistyped name can't send codes to the terminal" with scenarios {
  with_sketch(blank_2_by_3, () => {
    result = run_command("wall sketch '\u{1b}[31m' A1")
    expect result.exit_code == 2 and not result.stderr.contains("\u{1b}")
  })
}

test "an erasure succeeds even if no maze fits yet" with scenarios {
  with_sketch("+---+---+---+\n|   |   |   |\n+---+---+---+\n", () => {
    result = run_command("erase sketch B1 C1")
    expect result == CommandResult { stdout: run_command("count sketch").stdout }
    expect read_file("sketch") == walled_in
    expect_choice("erase sketch A1 B1", "1 perfect maze fits this sketch.")
  })
}

test "finish changes nothing on the paper but its undecided gaps" (
  rows: SmallLength,
  columns: SmallLength,
  seed: Int,
) with scenarios {
  var rng = random.new(seed)
  drawn = samples.random_drawing(rows, columns, edit rng)
  expected = model.completions(drawn.sketch).map(maze => {
    CommandResult { stdout: paper.picture(Drawing { ..drawn, sketch: maze }) }
  })

  with_sketch(paper.picture(drawn), () => {
    expect expected.has(run_command("finish sketch"))
    expect expected.has(run_command("finish sketch --seed={seed}"))
    expect read_file("sketch") == paper.picture(drawn)
  })
}

table Edit | state: State {
  wall     | :wall
  open     | :open
  erase    | :undecided
}

test "a choice changes nothing on the paper but its gap, and a refused one not even that" (
  rows: SmallLength,
  columns: SmallLength,
  edits: [Edit; 6],
  seed: Int,
) with scenarios {
  var rng = random.new(seed)
  var drawn = samples.random_drawing(rows, columns, edit rng)
  if drawn.sketch.gaps.is_empty() { return }
  with_sketch(paper.picture(drawn), () => {
    for command in edits {
      index = rng.below(drawn.sketch.gaps.size)
      gap = drawn.sketch.gaps[index]
      names = [gap.first, gap.second].map(square => paper.name(square, columns))
      is_allowed = command == :erase
        or model.completions(drawn.sketch).any(maze => maze.gaps[index].state == command.state)
      if is_allowed { drawn.sketch.set(index, command.state) }

      result = run_command("{command.name} sketch {names[0]} {names[1]}")
      expect result.exit_code == if is_allowed { 0 } else { 1 }
      expect read_file("sketch") == paper.picture(drawn)
    }
  })
}

test "settle changes nothing on the paper but its likely gaps, and if refused not even those" (
  rows: SmallLength,
  columns: SmallLength,
  percent: Percent,
  seed: Int,
) with scenarios {
  var rng = random.new(seed)
  drawn = samples.random_drawing(rows, columns, edit rng)
  mazes = model.completions(drawn.sketch)
  settled = model.settled(drawn.sketch, mazes, percent)
  with_sketch(paper.picture(drawn), () => {
    result = run_command("settle sketch {percent}")
    if mazes.any(maze => model.fits(maze, settled)) {
      stdout = "{report.drawn_line(drawn.sketch, settled)}\n{run_command("odds sketch").stdout}"
      expect result == CommandResult { stdout }
      expect read_file("sketch") == paper.picture(Drawing { ..drawn, sketch: settled })
    } else {
      expect result is CommandResult { exit_code: 1, stdout: "", .. }
      expect read_file("sketch") == paper.picture(drawn)
    }
  })
}

// The reason that `count` gives why no maze fits a sketch, or none if one does.
fn reason_against(sketch: Sketch) -> Text? {
  answer = run_command("count -", input: paper.picture(Drawing { sketch })).stdout
  (_, reason) = answer.cut_text("That's because ")
  (try reason).trim_suffix(".\n")
}

test "settle only blames the paper for what's on it, and otherwise blames the likely gaps"
    with scenarios {
  var rng = random.new(16), clashes = 0, misfits = 0
  with_sketch("", () => {
    for _ in 0..100 {
      sketch = samples.half_drawn(Grid { rows: 3, columns: rng.between(2, 4) }, 7, edit rng)
      drawn = model.changed(sketch, rng.below(sketch.gaps.size), State.all[rng.below(3)])
      percent = rng.between(51, 70)
      write_file("sketch", paper.picture(Drawing { sketch: drawn }))
      settled = model.settled(drawn, model.completions(drawn), percent)
      if reason_against(drawn) is some(reason) {
        expect_error("settle sketch {percent}", 1, "no perfect maze fits, because {reason}")
        misfits += 1
      } else if reason_against(settled) is some(reason) {
        expect_error("settle sketch {percent}", 1, clash(reason))
        clashes += 1
      }
    }
  })

  expect clashes >= 20 and misfits > 0
}

// finishing.tests shows that a fair source of chance gives a fair maze. These two tests show that
// main passes on a fair source, untouched.

test "without a seed, every draw is the system's own" with Random = FakeRandom.new() {
  drawn = samples.blank_drawing(8, 8)
  printed = answers.finish(drawn, none)
  calls = Random.below.calls
  var asked = 0
  maze = finishing.finish(drawn.sketch, limit => {
    expect calls[asked].args.n == limit
    asked += 1
    calls[asked - 1].result else panic("a draw always returns")
  })

  expect asked == calls.size and printed == paper.picture(Drawing { sketch: maze })
}

test "with a seed, every draw is the next from one generator" (seed: Int) with scenarios {
  drawn = samples.blank_drawing(5, 5)
  var rng = random.new(seed)
  maze = finishing.finish(drawn.sketch, limit => rng.below(limit))
  with_sketch(paper.picture(drawn), () => {
    expect run_command("finish sketch --seed={seed}")
      == CommandResult { stdout: paper.picture(Drawing { sketch: maze }) }
  })
}

fn first_long_picture(drawn: Drawing, least: Int, random_below: fn(Int) -> Int) -> Text {
  loop {
    maze = finishing.finish(drawn.sketch, random_below)
    if model.route(maze, 0, maze.grid.square_count() - 1).size >= least {
      return paper.picture(Drawing { ..drawn, sketch: maze })
    }
  }
}

test "with a seed, --at-least prints the first long maze that one generator gives" (seed: Int)
    with scenarios {
  drawn = samples.marked_drawing(5, 5)
  var rng = random.new(seed)
  stdout = first_long_picture(drawn, 15, limit => rng.below(limit))
  with_sketch(paper.picture(drawn), () => {
    expect run_command("finish sketch --seed={seed} --at-least 15") == CommandResult { stdout }
  })
}

test "without one, it's the first that the system's draws give" with Random = FakeRandom.new() {
  drawn = samples.marked_drawing(5, 5)
  printed = answers.finish(drawn, none, Integer.from_int(15))
  calls = Random.below.calls
  var asked = 0
  expected = first_long_picture(drawn, 15, limit => {
    expect calls[asked].args.n == limit
    asked += 1
    calls[asked - 1].result else panic("a draw always returns")
  })

  expect asked == calls.size and printed == expected
}
