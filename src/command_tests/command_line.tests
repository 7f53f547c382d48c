// `blank`, the help, and mistakes that any command can meet.
import server/scenarios { CommandResult, run_command }
import ./helpers { blank_2_by_3, expect_error, with_sketch }

test "blank prints a sketch to start from" with scenarios {
  with_sketch("", () => {
    expect run_command("blank 2 3") == CommandResult { stdout: blank_2_by_3 }
    expect run_command("blank 1 1") == CommandResult { stdout: "+---+\n|   |\n+---+\n" }
    expect run_command("blank 0 3").exit_code == 2
    expect run_command("blank 4294967296 4294967296")
      == CommandResult { exit_code: 2, stderr: "mazes: that's too many squares to number\n" }
  })
}

test "the help shows route, settle, solve and --at-least" with scenarios {
  with_sketch("", () => {
    help = run_command("--help").stdout
    expect ["route FILE SQUARE SQUARE", "settle FILE PERCENT", "solve FILE", "--at-least N"].all(
      part => help.contains(part)
    )
  })
}

test "a sketch that can't be read is reported" with scenarios {
  with_sketch("+---+\n|   |\n+---", () => {
    expect run_command("count sketch") == CommandResult {
      exit_code: 2,
      stderr: "mazes: line 3, column 5: expected '+' for a corner\n",
    }

    expect run_command("count lost")
      == CommandResult { exit_code: 2, stderr: "mazes: lost: no such file or folder\n" }
  })
}

test "an error's line number counts the blank lines above the sketch" with scenarios {
  with_sketch("\n+---+---+\n|   ?   ?\n+---+---+\n", () => {
    expect_error(
      "count sketch",
      2,
      "line 3, column 9: the outer wall can't be undecided, so draw it or leave a door",
    )
  })
}

test "a mistyped name can't send codes to the terminal" with scenarios {
  with_sketch(blank_2_by_3, () => {
    result = run_command("wall sketch '\u{1b}[31m' A1")
    expect result.exit_code == 2 and not result.stderr.contains("\u{1b}")
  })
}
