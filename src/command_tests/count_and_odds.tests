// `count` and `odds`.
import server/scenarios { CommandResult, run_command }
import ./helpers { blank_2_by_3, walled_in, with_sketch }

test "count reads a file or standard input" with scenarios {
  with_sketch(blank_2_by_3, () => {
    expected = CommandResult { stdout: "15 perfect mazes fit this sketch.\n" }
    expect run_command("count sketch") == expected
    expect run_command("count -", input: blank_2_by_3) == expected
  })
}

test "count says why no maze fits" with scenarios {
  with_sketch(walled_in, () => {
    stdout = """
      0 perfect mazes fit this sketch.
      That's because the walls cut off A1 from the other squares.

      """
    expect run_command("count sketch") == CommandResult { stdout }
  })
}

test "odds shows each chance, and the counts behind it" with scenarios {
  chart = """
         A     B     C
      +-----+-----+-----+
    1 |    73%   73%    |
      + 73% + 60% + 73% +
    2 |    73%   73%    |
      +-----+-----+-----+

    An undecided gap shows its chance of being open, or yes or no if that's certain.
    15 perfect mazes fit this sketch.

    """
  counts = """
    gap    sketch     open  closed  chance
    A1 B1  undecided    11       4     73%
    B1 C1  undecided    11       4     73%
    A1 A2  undecided    11       4     73%
    B1 B2  undecided     9       6     60%
    C1 C2  undecided    11       4     73%
    A2 B2  undecided    11       4     73%
    B2 C2  undecided    11       4     73%

    """
  with_sketch(blank_2_by_3, () => {
    expect run_command("odds sketch") == CommandResult { stdout: chart }
    expect run_command("odds sketch --counts") == CommandResult { stdout: "{chart}\n{counts}" }
  })
}

test "odds reads a sketch as an editor saved it, and lists the drawn gaps too" with scenarios {
  text = """
    +---+---+---+
    |       ?   |
    + ? + ? + ? +
    |   ?   |   |
    +---+---+---+

    """
  stdout = """
         A     B     C
      +-----+-----+-----+
    1 |          yes    |
      + 67% + 67% + yes +
    2 |    67%    |     |
      +-----+-----+-----+

    An undecided gap shows its chance of being open, or yes or no if that's certain.
    3 perfect mazes fit this sketch.

    gap    sketch     open  closed  chance
    A1 B1  open          3       0     yes
    B1 C1  undecided     3       0     yes
    A1 A2  undecided     2       1     67%
    B1 B2  undecided     2       1     67%
    C1 C2  undecided     3       0     yes
    A2 B2  undecided     2       1     67%
    B2 C2  wall          0       3      no

    """
  input = "\u{feff}\r\n" + text.replace("\n", "  \r\n")
  with_sketch("", () => {
    expect run_command("odds - --counts", input: input) == CommandResult { stdout }
  })
}

test "odds and finish refuse a sketch that no maze fits, with the reason" with scenarios {
  stderr = "mazes: no perfect maze fits, because the walls cut off A1 from the other squares\n"
  with_sketch(walled_in, () => {
    expect run_command("odds sketch") == CommandResult { exit_code: 1, stderr }
    expect run_command("finish sketch") == CommandResult { exit_code: 1, stderr }
  })
}
