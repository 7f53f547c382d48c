// What `settle` draws, and then when it refuses.
import random
import server/scenarios { CommandResult, read_file, run_command, write_file }
import ../answers
import ../drawing { Drawing }
import ../grid { Grid }
import ../model
import ../paper
import ../report
import ../samples { SmallLength }
import ../settling { Percent }
import ../sketch { Sketch, State }
import ./helpers { castle, expect_error, with_sketch }

fn clash(reason: Str) -> Text {
  "refused: the likely gaps don't fit together, so none was drawn. "
    + "With all of them, {reason}. Try a higher percent."
}

// The reason that `count` gives why no maze fits a sketch, or none if one does.
fn reason_against(sketch: Sketch) -> Text? {
  answer = run_command("count -", input: paper.picture(Drawing { sketch })).stdout
  (_, reason) = answer.cut_text("That's because ")
  (try reason).trim_suffix(".\n")
}

test "settle draws the gaps that were likely beforehand, and saves them" with scenarios {
  stdout = """
    Drew 4 openings and 0 walls.

         A     B     C     D
      +     +-----+-----+-----+
    1 |  S       69%          |
      + 69% +-----+ 39% +     +
    2 |    53%   55%    |     |
      + 63% +     + 39% +     +
    3 |    63%   49%       F
      +-----+-----+-----+-----+

    An undecided gap shows its chance of being open, or yes or no if that's certain.
    49 perfect mazes fit this sketch.

    """
  with_sketch(castle, () => {
    expect run_command("settle sketch 80") == CommandResult { stdout }
    expect run_command("count sketch")
      == CommandResult { stdout: "49 perfect mazes fit this sketch.\n" }
  })
}

test "settle passes over a chance that's only rounded up to the percent" with scenarios {
  stdout = """
    Drew 0 openings and 0 walls.

         A     B     C     D
      +     +-----+-----+-----+
    1 |  S       75%   81%    |
      + 75% +-----+ 68% + 81% +
    2 |    56%   56%    |     |
      + 64% +     + 58% + 81% +
    3 |    64%   60%   81% F
      +-----+-----+-----+-----+

    An undecided gap shows its chance of being open, or yes or no if that's certain.
    205 perfect mazes fit this sketch.

    """
  with_sketch(castle, () => {
    expect run_command("settle sketch 81") == CommandResult { stdout }
    expect read_file("sketch") == castle
  })
}

test "settle draws walls as well as openings" with scenarios {
  text = """
    +---+---+---+
    |       ?   |
    +   + ? + ? +
    |   ?       |
    + ? + ? + ? +
    |   |       |
    +---+---+---+

    """
  stdout = """
    Drew 3 openings and 2 walls.

         A     B     C
      +-----+-----+-----+
    1 |                 |
      +     +-----+     +
    2 |     |           |
      +     + 50% + 50% +
    3 |     |           |
      +-----+-----+-----+

    An undecided gap shows its chance of being open, or yes or no if that's certain.
    2 perfect mazes fit this sketch.

    """
  with_sketch(text, () => {
    expect run_command("settle sketch 60") == CommandResult { stdout }
  })
}

test "at 100, settle draws just the gaps that show yes or no" with scenarios {
  text = """
    +---+---+---+---+
    |   ?       ?   |
    + ? +   + ? +   +
    |           ?   |
    +---+   +---+ ? +
    |   ?       ?   |
    +---+---+---+---+

    """
  stdout = """
    Drew 1 opening and 1 wall.

         A     B     C     D
      +-----+-----+-----+-----+
    1 |    50%         40%    |
      + 50% +     +-----+     +
    2 |                40%    |
      +-----+     +-----+ 60% +
    3 |                60%    |
      +-----+-----+-----+-----+

    An undecided gap shows its chance of being open, or yes or no if that's certain.
    10 perfect mazes fit this sketch.

    """
  with_sketch(text, () => {
    expect run_command("settle sketch 100") == CommandResult { stdout }
  })
}

test "settle changes nothing on the paper but its likely gaps, and if refused not even those" (
  rows: SmallLength,
  columns: SmallLength,
  percent: Percent,
  seed: Int,
) with scenarios {
  var rng = random.new(seed)
  drawn = samples.random_drawing(rows, columns, edit rng)
  mazes = model.completions(drawn.sketch)
  settled = model.settled(drawn.sketch, mazes, percent)
  with_sketch(paper.picture(drawn), () => {
    result = run_command("settle sketch {percent}")
    if mazes.any(maze => model.fits(maze, settled)) {
      stdout = "{report.drawn_line(drawn.sketch, settled)}\n{run_command("odds sketch").stdout}"
      expect result == CommandResult { stdout }
      expect read_file("sketch") == paper.picture(Drawing { ..drawn, sketch: settled })
    } else {
      expect result is CommandResult { exit_code: 1, stdout: "", .. }
      expect read_file("sketch") == paper.picture(drawn)
    }
  })
}

test "settle takes a whole number from 51 to 100" with scenarios {
  with_sketch(castle, () => {
    for wrong in ["50", "101", "0", "-80", "80%", "80.5", "most", "18446744073709551696", ""] {
      expect run_command("settle sketch {wrong}") is CommandResult { exit_code: 2, stdout: "", .. }
    }

    expect read_file("sketch") == castle
  })
}

test "if no maze fits to begin with, settle refuses as odds does" with scenarios {
  text = "+---+---+\n|   |   |\n+---+ ? +\n|   ?   |\n+---+---+\n"
  reason = "no perfect maze fits, because the walls cut off A1 from the other squares"
  with_sketch(text, () => {
    expect_error("odds sketch", 1, reason)
    expect_error("settle sketch 90", 1, reason)
    expect read_file("sketch") == text
  })
}

// Each gap is open in three of the four mazes.
test "likely openings that make a loop together are refused, and none is saved" with scenarios {
  with_sketch(answers.blank(2, 2), () => {
    expect_error("settle sketch 75", 1, clash("the openings make a loop, A1-A2-B2-B1-A1"))
    expect read_file("sketch") == answers.blank(2, 2)
    expect run_command("settle sketch 76").stdout.starts_with("Drew 0 openings and 0 walls.\n\n")
  })
}

// Each of B1's gaps is a wall in two of the three mazes.
test "likely walls that cut off a square together are refused, and none is saved" with scenarios {
  text = "+---+---+---+\n|   ?   ?   |\n+   + ? +   +\n|           |\n+---+---+---+\n"
  with_sketch(text, () => {
    expect_error("settle sketch 66", 1, clash("the walls cut off B1 from the other squares"))
    expect read_file("sketch") == text
  })
}

test "the castle's likely gaps clash at 60" with scenarios {
  ring = "A1-A2-A3-B3-C3-D3-D2-D1-C1-B1-A1"
  with_sketch(castle, () => {
    expect_error("settle sketch 60", 1, clash("the openings make a loop, {ring}"))
    expect run_command("count sketch").stdout == "205 perfect mazes fit this sketch.\n"
  })
}

test "walls that clash are refused in other words than a wall that we chose" with scenarios {
  text = """
    +---+---+---+
    |   ?   ?   |
    +   +   +---+
    |   ?       |
    + ? +   +   +
    |       |   |
    +---+---+---+

    """
  with_sketch(text, () => {
    expect_error("settle sketch 60", 1, clash("the walls cut off A1, A2 from the other squares"))
    write_file("sketch", "+---+---+\n|   |   |\n+ ? + ? +\n|   ?   |\n+---+---+\n")
    expect_error(
      "wall sketch A1 A2",
      1,
      "refused: with that choice no perfect maze fits, because "
        + "the walls cut off A1 from the other squares",
    )
  })
}

test "settle only blames the paper for what's on it, and otherwise blames the likely gaps"
    with scenarios {
  var rng = random.new(16), clashes = 0, misfits = 0
  with_sketch("", () => {
    for _ in 0..100 {
      sketch = samples.half_drawn(Grid { rows: 3, columns: rng.between(2, 4) }, 7, edit rng)
      drawn = model.changed(sketch, rng.below(sketch.gaps.size), State.all[rng.below(3)])
      percent = rng.between(51, 70)
      write_file("sketch", paper.picture(Drawing { sketch: drawn }))
      settled = model.settled(drawn, model.completions(drawn), percent)
      if reason_against(drawn) is some(reason) {
        expect_error("settle sketch {percent}", 1, "no perfect maze fits, because {reason}")
        misfits += 1
      } else if reason_against(settled) is some(reason) {
        expect_error("settle sketch {percent}", 1, clash(reason))
        clashes += 1
      }
    }
  })

  expect clashes >= 20 and misfits > 0
}
