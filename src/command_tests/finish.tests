// `finish`, and then `finish --at-least`.
import random
import server/scenarios { CommandResult, read_file, run_command }
import ../answers
import ../drawing { Drawing }
import ../model
import ../paper
import ../samples { SmallLength }
import ./helpers { castle, corridor, expect_error, marked_2_by_3, with_sketch }

test "finish prints the maze with its doors and marks, and leaves the file alone" with scenarios {
  text = "+   +---+\n| S |   |\n+ ? + ? +\n|   ? F\n+---+---+\n"
  with_sketch(text, () => {
    expect run_command("finish sketch") == CommandResult { stdout: text.replace("?", " ") }
    expect read_file("sketch") == text
  })
}

test "finish opens every gap that's the only way through" with scenarios {
  text = """
    +   +---+---+---+
    | S ?   |   ?   |
    + ? +---+ ? + ? +
    |   |   ?   |   |
    + ? + ? + ? + ? +
    |   ?   |   | F
    +---+---+---+---+

    """
  with_sketch(text, () => {
    expect run_command("finish sketch") == CommandResult { stdout: text.replace("?", " ") }
  })
}

test "finish changes nothing on the paper but its undecided gaps" (
  rows: SmallLength,
  columns: SmallLength,
  seed: Int,
) with scenarios {
  var rng = random.new(seed)
  drawn = samples.random_drawing(rows, columns, edit rng)
  expected = model.completions(drawn.sketch).map(maze => {
    CommandResult { stdout: paper.picture(Drawing { ..drawn, sketch: maze }) }
  })

  with_sketch(paper.picture(drawn), () => {
    expect expected.has(run_command("finish sketch"))
    expect expected.has(run_command("finish sketch --seed={seed}"))
    expect read_file("sketch") == paper.picture(drawn)
  })
}

test "only a seed repeats a maze" with scenarios {
  with_sketch(answers.blank(8, 8), () => {
    expect run_command("finish sketch --seed 7") == run_command("finish sketch --seed 7")
    expect run_command("finish sketch --seed 7") != run_command("finish sketch --seed 8")
    expect run_command("finish sketch") != run_command("finish sketch")
  })
}

test "a seed goes on giving the same maze" with scenarios {
  stdout = """
    +---+---+---+---+---+
    |   |               |
    +   +   +---+---+---+
    |       |       |   |
    +   +---+   +---+   +
    |                   |
    +---+---+---+---+---+

    """
  with_sketch(answers.blank(3, 5), () => {
    expect run_command("finish sketch --seed 2027") == CommandResult { stdout }
  })
}

test "--at-least prints a maze whose route is long enough" with scenarios {
  stdout = "+---+---+---+\n| S |       |\n+   +   +   +\n|       | F |\n+---+---+---+\n"
  with_sketch(marked_2_by_3, () => {
    expect run_command("finish sketch --at-least {each(5, 6)}") == CommandResult { stdout }
    expect read_file("sketch") == marked_2_by_3
  })
}

test "--at-least finds the one long route through two parts of a sketch" with scenarios {
  text = """
    +---+---+---+
    | S ?   ?   |
    + ? + ? + ? +
    |   ?   ?   |
    +---+---+ ? +
    |   ?   ?   |
    + ? + ? + ? +
    | F ?   ?   |
    +---+---+---+

    """
  stdout = """
    +---+---+---+
    | S |       |
    +   +   +   +
    |       |   |
    +---+---+   +
    |       |   |
    +   +   +   +
    | F |       |
    +---+---+---+

    """
  with_sketch(text, () => {
    expect run_command("finish sketch --at-least 12") == CommandResult { stdout }
  })
}

test "a seed goes on giving the same long maze in a sketch of several parts" with scenarios {
  text = """
    +---+---+---+---+---+---+
    | S ?       ?   ?   ?   |
    + ? + ? + ? + ? + ? + ? +
    |   ?   ?   ?   ?   ?   |
    +---+---+---+---+---+ ? +
    |   ?   ?   |   ?   ?   |
    + ? + ? + ? + ? + ? + ? +
    |   ?   ?   |   ?   ?   |
    + ? + ? + ? + ? +   + ? +
    | F ?   ?   ?   ?   ?   |
    +---+---+---+---+---+---+

    """
  stdout = """
    +---+---+---+---+---+---+
    | S |       |           |
    +   +   +   +   +---+   +
    |       |           |   |
    +---+---+---+---+---+   +
    |   |       |           |
    +   +   +   +   +---+---+
    |       |   |   |       |
    +   +---+   +   +   +---+
    | F     |               |
    +---+---+---+---+---+---+

    """
  with_sketch(text, () => {
    expect run_command("finish sketch --seed 7 --at-least 22") == CommandResult { stdout }
  })
}

test "--at-least takes a whole number from 1 up, and needs a whole mark at each end"
    with scenarios {
  with_sketch(marked_2_by_3, () => {
    for wrong in ["0", "-1", "2.5", "six", ""] {
      expect run_command("finish sketch --at-least={wrong}")
        is CommandResult { exit_code: 2, stdout: "", .. }
    }

    expect run_command("finish - --at-least 2", input: marked_2_by_3.replace(" F ", "Fox"))
      == CommandResult { exit_code: 2, stderr: "mazes: one square must be marked S and one F\n" }
  })
}

test "--at-least gives up after 10,000 tries, however large the number" with scenarios {
  gave_up = "gave up after 10,000 tries, in which the longest route had 10 squares"
  with_sketch(castle, () => {
    expect_error(
      "finish sketch --at-least {each("12", "18446744073709551617")} --seed 1",
      1,
      gave_up,
    )
  })
}

test "--at-least only refuses a decided route if it's too short" with scenarios {
  with_sketch(corridor(" S ?   ? F "), () => {
    expect run_command("finish sketch --at-least 3")
      == CommandResult { stdout: corridor(" S       F ") }
    expect_error(
      "finish sketch --at-least 4",
      1,
      "the route is already decided, and has only 3 squares",
    )
  })
}

test "--at-least refuses a short route that's drawn, while other gaps are undecided"
    with scenarios {
  text = """
    +---+---+---+
    | S       F |
    + ? + ? + ? +
    |   ?   ?   |
    +---+---+---+

    """
  reason = "the route is already decided, and has only 3 squares"
  with_sketch(text, () => expect_error("finish sketch --at-least 4", 1, reason))
}
