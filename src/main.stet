// The command line of `mazes`.
import big { Integer }
import cli
import io
import system
import ./answers
import ./choosing { Choice, NoSuchGap, Refusal }
import ./drawing { Drawing, SyntaxError }
import ./finishing { TooShort }
import ./grid { Length, TooManySquares }
import ./laplacian
import ./perfect { has_perfect_completion }
import ./report
import ./settling { Clash, Percent }
import ./sketch { Sketch }
import ./solving { UnclearEnds, UndecidedRoute }
import ./tree { Obstacle }

// Counts the perfect mazes that fit a half-drawn sketch, and finishes it fairly.
type Command =
  | blank(rows: Length, columns: Length)     // print a sketch with every gap undecided
  | count(file: cli.FileOrDash)              // count the perfect mazes that fit
  | odds(file: cli.FileOrDash, OddsOptions)  // show the chance that each gap is open
  // draw a wall, as between A1 and B1
  | wall(file: cli.File, square: Text, neighbor: Text)
  | open(file: cli.File, square: Text, neighbor: Text)   // make an opening
  | erase(file: cli.File, square: Text, neighbor: Text)  // make a gap undecided again
  // open a route through its corners, as in A1 A3 B3
  | route(file: cli.File, square: Text, squares: Squares)
  // draw each gap that's at least PERCENT likely to be open, or to be a wall
  | settle(file: cli.File, percent: Percent)
  | solve(file: cli.FileOrDash)  // print the answer key: the route from S to F
  // print a random maze, with a long route if --at-least N
  | finish(file: cli.FileOrDash, FinishOptions)

type Squares = List<Text> where it.size > 0

data OddsOptions {
  counts: Bool,  // also list each gap's exact counts
}

data FinishOptions {
  seed: Int?,              // a whole number of up to 18 digits, to get the same maze each time
  at_least: LeastLength?,  // the fewest squares that the route from S to F may have
}

type LeastLength = Integer where it.sign() > 0, "has to be a whole number from 1 up"

FinishOptions is cli.Cli { at_least as "--at-least N" }

Command is cli.Cli

// What a command does to the sketch in a file.
type Change = choice(Choice) | settle(Percent)

type SavedButNotShown { cause: io.Error }

fn SavedButNotShown.describe(self) -> Text {
  "the sketch was saved, but couldn't be shown: {@cause.unquoted()}"
}

const exit_refused: u8 = 1
const exit_bad_input: u8 = 2

// Only a choice or settling changes a file.
claim never uses files except [files.read, save_change]

// Settling twice isn't settling once, so there's no long count to interrupt between its save and
// the output that tells of it.
claim before laplacian.eliminate(_) {
  every save_change(_, change, _) returned _ { change is not :settle(_) }
}

// Nor is anything printed before a save, which might yet fail.
claim before save_change(_, _, _) { not Stdout.write_unbuffered called }

fn load(path: Path?) -> Drawing { drawing.parse(io.reader_or_stdin(path).read_all()) }

// Before anything is saved, `prepare` gets the old sketch and the new drawing. Returns its result.
fn save_change<R: Owned>(path: Path, change: Change, prepare: pure fn(Sketch, Drawing) -> R) -> R {
  claim never uses files except [io.update]

  var prepared: R? = none
  io.update(path, contents => {
    // What's saved is the drawing that was read, with nothing changed but the gaps that were named
    // or settled. Unless one is erased, some perfect maze still fits, and nothing drawn is lost.
    claim if succeeds {
      any drawing.parse(text) returned before {
        any Drawing.text(after) returned written {
          contents == text
            and result == written.bytes
            and match change {
              :choice(choice) => choice.turns(before.sketch, after.sketch)
              :settle(percent) => any settling.settle(sketch, asked) returned settled {
                sketch == before.sketch and asked == percent and after.sketch == settled
              }
            }
            and after.keeps_doors_and_marks_of(before)
            and if change is not :choice(:gap(_, _, :undecided)) {
              has_perfect_completion(after.sketch) and every i, gap in before.sketch.gaps {
                gap.state == :undecided or after.sketch.gaps[i] == gap
              }
            }
        }
      }
    }

    // Once the drawing has been read, it's `apply` alone that accepts a choice or refuses it.
    claim if change is :choice(choice) {
      after drawing.parse(_) returned before {
        succeeds == (choosing.apply(before.sketch, choice) returned _)
          and if fails Refusal(reason) {
            any choosing.apply(sketch, tried) failed Refusal(given) {
              sketch == before.sketch and tried == choice and reason == given
            }
          }
      }
    }

    // The same goes for `settle`.
    claim if change is :settle(percent) {
      after drawing.parse(_) returned before {
        succeeds == (settling.settle(before.sketch, percent) returned _)
          and if fails Clash(reason) {
            any settling.settle(sketch, asked) failed Clash(given) {
              sketch == before.sketch and asked == percent and reason == given
            }
          }
          and if fails Obstacle(obstacle) { obstacle.is_in(before.sketch) }
      }
    }

    var paper = drawing.parse(contents else fail io.error(path, :missing))
    next = match change {
      :choice(choice) => choosing.apply(paper.sketch, choice)
      :settle(percent) => settling.settle(paper.sketch, percent)
    }

    before = replace(edit paper.sketch, next)
    prepared = prepare(before, paper)
    paper.text().into_bytes()
  })

  prepared else panic("an update that succeeds has run its closure")
}

fn choose(path: Path, choice: Choice) -> Text {
  paper = save_change(path, :choice(choice), (_, after) => after)

  // An erasure has succeeded even if there's still no maze to give odds for.
  answers.odds(paper) catch obstacle { report.no_mazes(obstacle) }
}

fn settle(path: Path, percent: Percent) -> Text {
  save_change(path, :settle(percent), (before, paper) => {
    chart = answers.odds(paper) catch _ { panic("settling leaves a maze") }

    "{report.drawn_line(before, paper.sketch)}\n{chart}"
  })
}

// Returns what to print.
fn run(command: Command) -> Text {
  // Only these five commands save anything, and they save the change that was typed.
  claim before save_change(_, change, _) {
    match command {
      :wall(_, first, second) => change == :choice(:gap(first, second, :wall))
      :open(_, first, second) => change == :choice(:gap(first, second, :open))
      :erase(_, first, second) => change == :choice(:gap(first, second, :undecided))
      :route(_, first, rest) => change is :choice(:route(corners)) and corners == [first] + rest
      :settle(_, percent) => change == :settle(percent)
      else => false
    }
  }

  match command {
    :blank(rows, columns) => answers.blank(rows, columns)
    :count(file) => answers.count(load(file.path()).sketch)
    :odds(file, options) => answers.odds(load(file.path()), options.counts)
    :wall(file, square, neighbor) => choose(file.path(), :gap(square, neighbor, :wall))
    :open(file, square, neighbor) => choose(file.path(), :gap(square, neighbor, :open))
    :erase(file, square, neighbor) => choose(file.path(), :gap(square, neighbor, :undecided))
    :route(file, square, squares) => choose(file.path(), :route([square] + squares))
    :settle(file, percent) => settle(file.path(), percent)
    :solve(file) => answers.solve(load(file.path()))
    :finish(file, options) => answers.finish(load(file.path()), options.seed, options.at_least)
  }
}

fn run_and_print(command: Command) {
  // Whatever fails after a save says that there was one, and nothing else does.
  claim (fails SavedButNotShown) == (fails and save_change returned _)

  output = run(command)
  io.write_stdout(output) catch cause {
    if command is :wall(..) | :open(..) | :erase(..) | :route(..) | :settle(..) {
      fail SavedButNotShown { cause }
    }

    fail cause
  }
}

fn report_error(exit_code: u8, message: Str) -> u8 {
  io.report(exit_code, "mazes: {system.unquoted_line(message)}")
}

// Each failure has its whole message in `describe`, in the module that declares it.
fn main() -> u8 {
  command = cli.read<Command>("mazes") catch e { return cli.report(e) }
  run_and_print(command) catch failure {
    return match failure {
      Obstacle(e) => report_error(exit_refused, e.describe())
      Refusal(e) => report_error(exit_refused, e.describe())
      Clash(e) => report_error(exit_refused, e.describe())
      TooShort(e) => report_error(exit_refused, e.describe())
      UndecidedRoute(e) => report_error(exit_refused, e.describe())
      UnclearEnds(e) => report_error(exit_bad_input, e.describe())
      NoSuchGap(e) => report_error(exit_bad_input, e.describe())
      TooManySquares(e) => report_error(exit_bad_input, e.describe())
      SyntaxError(e) => report_error(exit_bad_input, e.describe())
      SavedButNotShown(e) => report_error(exit_bad_input, e.describe())
      io.Error(e) => report_error(exit_bad_input, e.unquoted())
    }
  }

  0
}
