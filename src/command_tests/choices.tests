// `wall`, `open` and `erase`, and then `route`.
import random
import server/scenarios { CommandResult, read_file, run_command }
import ../model
import ../paper
import ../samples { SmallLength }
import ../sketch { State }
import ./helpers { castle, expect_error, walled_in, with_sketch }

table Edit | state: State {
  wall     | :wall
  open     | :open
  erase    | :undecided
}

fn expect_choice(command: Str, total_line: Str) {
  result = run_command(command)
  expect result == run_command("odds sketch") and result.stdout.ends_with("\n{total_line}\n")
}

test "a choice shows the new odds, and is saved along with the doors and marks" with scenarios {
  with_sketch("+   +---+\n| S ?   |\n+ ? + ? +\n|   ? F\n+---+---+\n", () => {
    expect_choice("open sketch a1 a2", "3 perfect mazes fit this sketch.")
    expect_choice("wall sketch A1 B1", "1 perfect maze fits this sketch.")
    expect read_file("sketch") == "+   +---+\n| S |   |\n+   + ? +\n|   ? F\n+---+---+\n"
    expect_choice("erase sketch B1 A1", "3 perfect mazes fit this sketch.")
  })
}

test "a choice in the tenth row shows a wider chart if the marks need it" with scenarios {
  text = """
    +   +---+
    |GO!?   |
    + ? + ? +
    |   ?   |
    + ? + ? +
    |   ?   |
    +---+ ? +
    |   ?   |
    + ? + ? +
    |   ? 7.|
    + ? + ? +
    |   ?   |
    + ? + ? +
    |   |   |
    + ? + ? +
    |   ?   |
    + ? + ? +
    |       |
    + ? + ? +
    |   ?END
    +---+---+

    """
  stdout = """
           A       B
       +       +-------+
     1 |  GO! 73%      |
       +  73%  +  73%  +
     2 |      60%      |
       +  73%  +  73%  +
     3 |      73%      |
       +-------+  yes  +
     4 |      73%      |
       +  73%  +  73%  +
     5 |      59%  7.  |
       +  72%  +  72%  +
     6 |      63%      |
       +  81%  +  81%  +
     7 |       |       |
       +  81%  +  81%  +
     8 |      58%      |
       +  65%  +  65%  +
     9 |               |
       +  50%  +       +
    10 |      50% END
       +-------+-------+

    An undecided gap shows its chance of being open, or yes or no if that's certain.
    7,290 perfect mazes fit this sketch.

    """
  with_sketch(text, () => {
    expect run_command("open sketch b10 B9") == CommandResult { stdout }
  })
}

test "a choice that can't be made says why, and leaves the file alone" with scenarios {
  text = "+---+---+---+\r\n|       |   |\r\n+   +   + ? +\r\n|   ?   ?   |\r\n+---+---+---+"
  no_maze = "refused: with that choice no perfect maze fits, because"
  with_sketch(text, () => {
    expect_error("open sketch A2 B2", 1, "{no_maze} the openings make a loop, A1-A2-B2-B1-A1")
    expect_error("wall sketch C1 C2", 1, "{no_maze} the walls cut off C1 from the other squares")
    expect_error("open sketch B1 C1", 1, "refused: that gap is already a wall, so erase it first")
    expect_error("wall sketch A1 B1", 1, "refused: that gap is already open, so erase it first")
    expect_error("wall sketch C1 D1", 2, "there's no square D1, only A1 to C2")
    expect_error("wall sketch A1 B2", 2, "A1 and B2 don't share a side")
    expect_error("wall lost A1 B1", 2, "lost: no such file or folder")
    expect read_file("sketch") == text and read_file("lost") is none
  })
}

test "an erasure succeeds even if no maze fits yet" with scenarios {
  with_sketch("+---+---+---+\n|   |   |   |\n+---+---+---+\n", () => {
    result = run_command("erase sketch B1 C1")
    expect result == CommandResult { stdout: run_command("count sketch").stdout }
    expect read_file("sketch") == walled_in
    expect_choice("erase sketch A1 B1", "1 perfect maze fits this sketch.")
  })
}

test "a loop is named after each erasure, until one of its own gaps is erased" with scenarios {
  text = """
    +---+---+---+
    |       |   |
    +   +   +---+
    |       ?   |
    +---+---+---+

    """
  still_looped = """
    0 perfect mazes fit this sketch.
    That's because the openings make a loop, A1-A2-B2-B1-A1.

    """
  mended = """
         A     B     C
      +-----+-----+-----+
    1 |    no     |     |
      +     +     + yes +
    2 |          yes    |
      +-----+-----+-----+

    An undecided gap shows its chance of being open, or yes or no if that's certain.
    1 perfect maze fits this sketch.

    """
  with_sketch(text, () => {
    expect run_command("erase sketch C1 C2") == CommandResult { stdout: still_looped }
    expect run_command("erase sketch A1 B1") == CommandResult { stdout: mended }
  })
}

test "a choice changes nothing on the paper but its gap, and a refused one not even that" (
  rows: SmallLength,
  columns: SmallLength,
  edits: [Edit; 6],
  seed: Int,
) with scenarios {
  var rng = random.new(seed)
  var drawn = samples.random_drawing(rows, columns, edit rng)
  if drawn.sketch.gaps.is_empty() { return }
  with_sketch(paper.picture(drawn), () => {
    for command in edits {
      index = rng.below(drawn.sketch.gaps.size)
      gap = drawn.sketch.gaps[index]
      names = [gap.first, gap.second].map(square => paper.name(square, columns))
      is_allowed = command == :erase
        or model.completions(drawn.sketch).any(maze => maze.gaps[index].state == command.state)
      if is_allowed { drawn.sketch.set(index, command.state) }

      result = run_command("{command.name} sketch {names[0]} {names[1]}")
      expect result.exit_code == if is_allowed { 0 } else { 1 }
      expect read_file("sketch") == paper.picture(drawn)
    }
  })
}

test "a route opens the gaps between its corners, and shows the new odds" with scenarios {
  stdout = """
         A     B     C     D
      +     +-----+-----+-----+
    1 |  S       43%   71%    |
      +     +-----+ 43% + 71% +
    2 |    no           |     |
      +     +     +     + 71% +
    3 |          no        F
      +-----+-----+-----+-----+

    An undecided gap shows its chance of being open, or yes or no if that's certain.
    7 perfect mazes fit this sketch.

    """
  with_sketch(castle, () => {
    expect run_command("route sketch A1 a3 B3 B2 C2 C3 D3") == CommandResult { stdout }
    expect run_command("odds sketch") == CommandResult { stdout }
    expect run_command("route sketch D3 C3 D3") == CommandResult { stdout }
  })
}

test "a route that can't be drawn says why, and none of it is saved" with scenarios {
  crosses = "refused: the route crosses the wall between"
  crooked = "a route goes straight to another square in its row or column, so not from"
  with_sketch(castle, () => {
    expect_error(
      "route sketch A1 C1 C2 A2 A1",
      1,
      "refused: with that choice no perfect maze fits, because the openings make a loop, "
        + "A1-A2-B2-C2-C1-B1-A1",
    )
    expect_error("route sketch A2 D2 B2 B1", 1, "{crosses} C2 and D2, so erase it first")
    expect_error("route sketch B3 B1 D1 D2 A2", 1, "{crosses} B1 and B2, so erase it first")
    expect_error("route sketch A1 A3 B2", 2, "{crooked} A3 to B2")
    expect_error("route sketch A1 A3 a3", 2, "{crooked} A3 to A3")
    expect_error("route sketch A1 A3 E3", 2, "there's no square E3, only A1 to D3")
    for too_few in ["route sketch", "route sketch A1"] {
      expect run_command(too_few) is CommandResult { exit_code: 2, stdout: "", .. }
    }

    expect read_file("sketch") == castle
  })
}
