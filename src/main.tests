// These tests run the real main on a simulated machine.
import server/scenarios { CommandResult, run_command }

const blank_2_by_3 = """
  +---+---+---+
  |   ?   ?   |
  + ? + ? + ? +
  |   ?   ?   |
  +---+---+---+

  """

const walled_in = "+---+---+---+\n|   |   ?   |\n+---+---+---+\n"

// Runs a test's commands on a machine where the file `sketch` holds this text.
fn with_sketch(text: Str, scene: fn()) {
  scenarios.run(main, autostart: false, files: [("sketch", text)], scene)
}

test "blank prints a sketch to start from" with scenarios {
  with_sketch("", () => {
    expect run_command("blank 2 3") == CommandResult { stdout: blank_2_by_3 }
    expect run_command("blank 1 1") == CommandResult { stdout: "+---+\n|   |\n+---+\n" }
    expect run_command("blank 0 3").exit_code == 2
    expect run_command("blank 4294967296 4294967296")
      == CommandResult { exit_code: 2, stderr: "mazes: that's too many squares to number\n" }
  })
}

test "count reads a file or standard input" with scenarios {
  with_sketch(blank_2_by_3, () => {
    expected = CommandResult { stdout: "15 perfect mazes fit this sketch.\n" }
    expect run_command("count sketch") == expected
    expect run_command("count -", input: blank_2_by_3) == expected
  })
}

test "count says why no maze fits" with scenarios {
  with_sketch(walled_in, () => {
    stdout = """
      0 perfect mazes fit this sketch.
      That's because the walls cut off A1 from the other squares.

      """
    expect run_command("count sketch") == CommandResult { stdout }
  })
}

test "a sketch that can't be read is reported" with scenarios {
  with_sketch("+---+\n|   |\n+---", () => {
    expect run_command("count sketch") == CommandResult {
      exit_code: 2,
      stderr: "mazes: line 3, column 5: expected '+' for a corner\n",
    }

    expect run_command("count lost")
      == CommandResult { exit_code: 2, stderr: "mazes: lost: no such file or folder\n" }
  })
}
