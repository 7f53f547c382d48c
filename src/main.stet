// The command line of `mazes`.
import big { Nat }
import cli
import io
import ./counting
import ./drawing { Drawing, SyntaxError }
import ./grid { Grid, Length }
import ./report
import ./sketch { Sketch }

// Counts the perfect mazes that fit a half-drawn sketch, and finishes it fairly.
type Command =
  | blank(rows: Length, columns: Length)  // print a sketch with every gap undecided
  | count(file: cli.FileOrDash)           // count the perfect mazes that fit

Command is cli.Cli

type TooManySquares {}

const exit_bad_input: u8 = 2

fn load(path: Path?) -> Drawing { drawing.parse(io.reader_or_stdin(path).read_all()) }

fn blank(rows: Length, columns: Length) -> Text {
  grid = Grid.of_size(rows, columns) else fail TooManySquares {}
  Drawing { sketch: Sketch.blank(grid) }.text()
}

fn count(sketch: Sketch) -> Text {
  total = counting.count(sketch) catch obstacle {
    return "{report.total_line(Nat.zero())}That's because {obstacle.describe(sketch.grid)}.\n"
  }

  report.total_line(total)
}

// Returns what to print.
fn run(command: Command) -> Text {
  match command {
    :blank(rows, columns) => blank(rows, columns)
    :count(file) => count(load(file.path()).sketch)
  }
}

fn report_error(exit_code: u8, message: Str) -> u8 {
  io.print_error("mazes: {message}")
  exit_code
}

fn main() -> u8 {
  command = cli.read<Command>("mazes") catch e { return cli.report(e) }
  io.write_stdout(run(command)) catch failure {
    return match failure {
      TooManySquares(_) => report_error(exit_bad_input, "that's too many squares to number")
      SyntaxError(e) => report_error(exit_bad_input, e.describe())
      io.Error(e) => report_error(exit_bad_input, "{e.unquoted()}")
    }
  }

  0
}
