// The command line of `mazes`.
import cli
import io
import ./drawing { Drawing }
import ./grid { Grid, Length }
import ./sketch { Sketch }

// Counts the perfect mazes that fit a half-drawn sketch, and finishes it fairly.
type Command =
  | blank(rows: Length, columns: Length)  // print a sketch with every gap undecided

Command is cli.Cli

type TooManySquares {}

const exit_bad_input: u8 = 2

fn run(command: Command) {
  match command {
    :blank(rows, columns) => {
      grid = Grid.of_size(rows, columns) else fail TooManySquares {}
      io.write_stdout(Drawing { sketch: Sketch.blank(grid) }.text())
    }
  }
}

fn report_error(exit_code: u8, message: Str) -> u8 {
  io.print_error("mazes: {message}")
  exit_code
}

fn main() -> u8 {
  command = cli.read<Command>("mazes") catch e { return cli.report(e) }
  run(command) catch failure {
    return match failure {
      TooManySquares(_) => report_error(exit_bad_input, "that's too many squares to number")
      io.Error(e) => report_error(exit_bad_input, "{e.unquoted()}")
    }
  }

  0
}
