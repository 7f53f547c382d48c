// These tests run the real main on a simulated machine.
import server/scenarios { CommandResult, run_command }

const blank_2_by_3 = """
  +---+---+---+
  |   ?   ?   |
  + ? + ? + ? +
  |   ?   ?   |
  +---+---+---+

  """

// Runs a test's commands on a machine where the file `sketch` holds this text.
fn with_sketch(text: Str, scene: fn()) {
  scenarios.run(main, autostart: false, files: [("sketch", text)], scene)
}

test "blank prints a sketch to start from" with scenarios {
  with_sketch("", () => {
    expect run_command("blank 2 3") == CommandResult { stdout: blank_2_by_3 }
    expect run_command("blank 1 1") == CommandResult { stdout: "+---+\n|   |\n+---+\n" }
    expect run_command("blank 0 3").exit_code == 2
    expect run_command("blank 4294967296 4294967296")
      == CommandResult { exit_code: 2, stderr: "mazes: that's too many squares to number\n" }
  })
}
