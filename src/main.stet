// The command line of `mazes`.
import big { Integer }
import cli
import io
import system
import ./answers
import ./choosing { NoSuchGap, Refusal }
import ./drawing { Drawing, SyntaxError }
import ./finishing { TooShort }
import ./grid { Length, TooManySquares }
import ./laplacian
import ./saving { SavedButNotShown }
import ./settling { Clash, Percent }
import ./solving { UnclearEnds, UndecidedRoute }
import ./tree { Obstacle }

// Counts the perfect mazes that fit a half-drawn sketch, and finishes it fairly.
type Command =
  | blank(rows: Length, columns: Length)     // print a sketch with every gap undecided
  | count(file: cli.FileOrDash)              // count the perfect mazes that fit
  | odds(file: cli.FileOrDash, OddsOptions)  // show the chance that each gap is open
  // draw a wall, as between A1 and B1
  | wall(file: cli.File, square: Text, neighbor: Text)
  | open(file: cli.File, square: Text, neighbor: Text)   // make an opening
  | erase(file: cli.File, square: Text, neighbor: Text)  // make a gap undecided again
  // open a route through its corners, as in A1 A3 B3
  | route(file: cli.File, square: Text, squares: Squares)
  // draw each gap that's at least PERCENT likely to be open, or to be a wall
  | settle(file: cli.File, percent: Percent)
  | solve(file: cli.FileOrDash)  // print the answer key: the route from S to F
  // print a random maze, with a long route if --at-least N
  | finish(file: cli.FileOrDash, FinishOptions)

type Squares = List<Text> where it.size > 0

data OddsOptions {
  counts: Bool,  // also list each gap's exact counts
}

data FinishOptions {
  seed: Int?,              // a whole number of up to 18 digits, to get the same maze each time
  at_least: LeastLength?,  // the fewest squares that the route from S to F may have
}

type LeastLength = Integer where it.sign() > 0, "has to be a whole number from 1 up"

FinishOptions is cli.Cli { at_least as "--at-least N" }

Command is cli.Cli

const exit_refused: u8 = 1
const exit_bad_input: u8 = 2

// Only a choice or settling changes a file.
claim never uses files except [files.read, saving.save_choice, saving.save_settled]

// Settling twice isn't settling once, so there's no long count to interrupt between its save and
// the output that tells of it.
claim before laplacian.eliminate(_) { not saving.save_settled returned _ }

// Nor is anything printed before a save, which might yet fail.
claim before saving.save_choice(_, _) { not Stdout.write_unbuffered called }
claim before saving.save_settled(_, _) { not Stdout.write_unbuffered called }

fn run(command: Command) {
  // Only these five commands save anything, and they save the change that was typed.
  claim before saving.save_choice(_, choice) {
    match command {
      :wall(_, first, second) => choice == :gap(first, second, :wall)
      :open(_, first, second) => choice == :gap(first, second, :open)
      :erase(_, first, second) => choice == :gap(first, second, :undecided)
      :route(_, first, rest) => choice is :route(corners) and corners == [first] + rest
      else => false
    }
  }

  claim before saving.save_settled(_, percent) { command is :settle(_, typed) and percent == typed }

  // Whatever fails after a save says that there was one, and nothing else does.
  claim (fails SavedButNotShown)
    == (fails and (saving.save_choice returned _ or saving.save_settled returned _))

  match command {
    :blank(rows, columns) => io.write_stdout(answers.blank(rows, columns))
    :count(file) => io.write_stdout(answers.count(load(file).sketch))
    :odds(file, options) => io.write_stdout(answers.odds(load(file), options.counts))
    :wall(file, square, neighbor) => saving.choose(file.path(), :gap(square, neighbor, :wall))
    :open(file, square, neighbor) => saving.choose(file.path(), :gap(square, neighbor, :open))
    :erase(file, square, neighbor) => saving.choose(file.path(), :gap(square, neighbor, :undecided))
    :route(file, square, squares) => saving.choose(file.path(), :route([square] + squares))
    :settle(file, percent) => saving.settle(file.path(), percent)
    :solve(file) => io.write_stdout(answers.solve(load(file)))
    :finish(file, options) =>
      io.write_stdout(answers.finish(load(file), options.seed, options.at_least))
  }
}

fn load(file: cli.FileOrDash) -> Drawing {
  drawing.parse(io.reader_or_stdin(file.path()).read_all())
}

fn report_error(exit_code: u8, message: Str) -> u8 {
  io.report(exit_code, "mazes: {system.unquoted_line(message)}")
}

// Each failure has its whole message in `describe`, in the module that declares it.
fn main() -> u8 {
  command = cli.read<Command>("mazes") catch e { return cli.report(e) }
  run(command) catch failure {
    return match failure {
      Obstacle(e) => report_error(exit_refused, e.describe())
      Refusal(e) => report_error(exit_refused, e.describe())
      Clash(e) => report_error(exit_refused, e.describe())
      TooShort(e) => report_error(exit_refused, e.describe())
      UndecidedRoute(e) => report_error(exit_refused, e.describe())
      UnclearEnds(e) => report_error(exit_bad_input, e.describe())
      NoSuchGap(e) => report_error(exit_bad_input, e.describe())
      TooManySquares(e) => report_error(exit_bad_input, e.describe())
      SyntaxError(e) => report_error(exit_bad_input, e.describe())
      SavedButNotShown(e) => report_error(exit_bad_input, e.describe())
      io.Error(e) => report_error(exit_bad_input, e.unquoted())
    }
  }

  0
}
