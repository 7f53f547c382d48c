// The sketches and steps that this folder's tests share. They run the real main on a simulated
// machine.
import server/scenarios { CommandResult, run_command }
import ../main

pub const blank_2_by_3 = """
  +---+---+---+
  |   ?   ?   |
  + ? + ? + ? +
  |   ?   ?   |
  +---+---+---+

  """

pub const marked_2_by_3 =
  "+---+---+---+\n| S ?   ?   |\n+ ? + ? + ? +\n|   ?   ? F |\n+---+---+---+\n"

pub const castle = """
  +   +---+---+---+
  | S     ?   ?   |
  + ? +---+ ? + ? +
  |   ?   ?   |   |
  + ? +   + ? + ? +
  |   ?   ?   ? F
  +---+---+---+---+

  """

pub const walled_in = "+---+---+---+\n|   |   ?   |\n+---+---+---+\n"

pub fn corridor(squares: Str) -> Text { "+---+---+---+\n|{squares}|\n+---+---+---+\n" }

// Runs a test's commands on a machine where the file `sketch` holds this text.
pub fn with_sketch(text: Str, scene: fn()) {
  scenarios.run(main.main, autostart: false, files: [("sketch", text)], scene)
}

pub fn expect_error(command: Str, exit_code: u8, message: Str) {
  expect run_command(command) == CommandResult { exit_code, stderr: "mazes: {message}\n" }
}
