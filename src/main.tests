// These tests run the real main on a simulated machine.
import server/scenarios { CommandResult, run_command }

const blank_2_by_3 = """
  +---+---+---+
  |   ?   ?   |
  + ? + ? + ? +
  |   ?   ?   |
  +---+---+---+

  """

const walled_in = "+---+---+---+\n|   |   ?   |\n+---+---+---+\n"

// Runs a test's commands on a machine where the file `sketch` holds this text.
fn with_sketch(text: Str, scene: fn()) {
  scenarios.run(main, autostart: false, files: [("sketch", text)], scene)
}

test "blank prints a sketch to start from" with scenarios {
  with_sketch("", () => {
    expect run_command("blank 2 3") == CommandResult { stdout: blank_2_by_3 }
    expect run_command("blank 1 1") == CommandResult { stdout: "+---+\n|   |\n+---+\n" }
    expect run_command("blank 0 3").exit_code == 2
    expect run_command("blank 4294967296 4294967296")
      == CommandResult { exit_code: 2, stderr: "mazes: that's too many squares to number\n" }
  })
}

test "count reads a file or standard input" with scenarios {
  with_sketch(blank_2_by_3, () => {
    expected = CommandResult { stdout: "15 perfect mazes fit this sketch.\n" }
    expect run_command("count sketch") == expected
    expect run_command("count -", input: blank_2_by_3) == expected
  })
}

test "count says why no maze fits" with scenarios {
  with_sketch(walled_in, () => {
    stdout = """
      0 perfect mazes fit this sketch.
      That's because the walls cut off A1 from the other squares.

      """
    expect run_command("count sketch") == CommandResult { stdout }
  })
}

test "a sketch that can't be read is reported" with scenarios {
  with_sketch("+---+\n|   |\n+---", () => {
    expect run_command("count sketch") == CommandResult {
      exit_code: 2,
      stderr: "mazes: line 3, column 5: expected '+' for a corner\n",
    }

    expect run_command("count lost")
      == CommandResult { exit_code: 2, stderr: "mazes: lost: no such file or folder\n" }
  })
}

test "odds shows each chance, and the counts behind it" with scenarios {
  chart = """
         A     B     C
      +-----+-----+-----+
    1 |    73%   73%    |
      + 73% + 60% + 73% +
    2 |    73%   73%    |
      +-----+-----+-----+

    An undecided gap shows its chance of being open, or yes or no if that's certain.
    15 perfect mazes fit this sketch.

    """
  counts = """
    gap    sketch     open  closed  chance
    A1 B1  undecided    11       4     73%
    B1 C1  undecided    11       4     73%
    A1 A2  undecided    11       4     73%
    B1 B2  undecided     9       6     60%
    C1 C2  undecided    11       4     73%
    A2 B2  undecided    11       4     73%
    B2 C2  undecided    11       4     73%

    """
  with_sketch(blank_2_by_3, () => {
    expect run_command("odds sketch") == CommandResult { stdout: chart }
    expect run_command("odds sketch --counts") == CommandResult { stdout: "{chart}\n{counts}" }
  })
}

test "a sketch that no maze fits is refused with the reason" with scenarios {
  stderr = "mazes: no perfect maze fits, because the walls cut off A1 from the other squares\n"
  with_sketch(walled_in, () => {
    expect run_command("odds sketch") == CommandResult { exit_code: 1, stderr }
  })
}
