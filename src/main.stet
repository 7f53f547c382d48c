// The command line of `mazes`.
import big { Integer }
import cli
import io
import random
import system
import ./choosing { Choice, NoSuchGap, Refusal }
import ./counting
import ./drawing { Drawing, SyntaxError }
import ./finishing { TooShort }
import ./grid { Grid, Length, TooManySquares }
import ./laplacian
import ./perfect {
  completes, has_perfect_completion, is_at_least_apart, is_decided, is_perfect,
  is_route_in_every_maze,
}
import ./report
import ./settling { Clash, Percent }
import ./sketch { Sketch, State }
import ./solving { Ends, UnclearEnds, UndecidedRoute }
import ./tree { Obstacle }

// Counts the perfect mazes that fit a half-drawn sketch, and finishes it fairly.
type Command =
  | blank(rows: Length, columns: Length)     // print a sketch with every gap undecided
  | count(file: cli.FileOrDash)              // count the perfect mazes that fit
  | odds(file: cli.FileOrDash, OddsOptions)  // show the chance that each gap is open
  // draw a wall, as between A1 and B1
  | wall(file: cli.File, square: Text, neighbor: Text)
  | open(file: cli.File, square: Text, neighbor: Text)   // make an opening
  | erase(file: cli.File, square: Text, neighbor: Text)  // make a gap undecided again
  // open a route through its corners, as in A1 A3 B3
  | route(file: cli.File, square: Text, squares: Squares)
  // draw each gap that's at least PERCENT likely to be open, or to be a wall
  | settle(file: cli.File, percent: Percent)
  | solve(file: cli.FileOrDash)  // print the answer key: the route from S to F
  // print a random maze, with a long route if --at-least N
  | finish(file: cli.FileOrDash, FinishOptions)

type Squares = List<Text> where it.size > 0

data OddsOptions {
  counts: Bool,  // also list each gap's exact counts
}

data FinishOptions {
  seed: Int?,              // a whole number of up to 18 digits, to get the same maze each time
  at_least: LeastLength?,  // the fewest squares that the route from S to F may have
}

type LeastLength = Integer where it.sign() > 0, "has to be a whole number from 1 up"

FinishOptions is cli.Cli { at_least as "--at-least N" }

Command is cli.Cli

// What a command does to the sketch in a file.
type Change = choice(Choice) | settle(Percent)

type SavedButNotShown { cause: io.Error }

fn SavedButNotShown.describe(self) -> Text {
  "the sketch was saved, but couldn't be shown: {@cause.unquoted()}"
}

const exit_refused: u8 = 1
const exit_bad_input: u8 = 2

// Only a choice or settling changes a file.
claim never uses files except [files.read, save_change]

// Settling twice isn't settling once, so there's no long count to interrupt between its save and
// the output that tells of it.
claim before laplacian.eliminate(_) {
  every save_change(_, change, _) returned _ { change is not :settle(_) }
}

// Nor is anything printed before a save, which might yet fail.
claim before save_change(_, _, _) { not Stdout.write_unbuffered called }

fn load(path: Path?) -> Drawing { drawing.parse(io.reader_or_stdin(path).read_all()) }

fn blank(rows: Length, columns: Length) -> Text {
  grid = Grid.of_size(rows, columns) else fail TooManySquares {}
  Drawing { sketch: Sketch.blank(grid) }.text()
}

fn count(sketch: Sketch) -> Text {
  // It prints this sketch's count if any maze fits, and otherwise a reason that's true.
  claim if has_perfect_completion(sketch) {
    any counting.count(counted) returned total {
      counted == sketch
        and any report.total_line(shown) returned text { shown == total and result == text }
    }
  } else {
    any report.no_mazes(obstacle) returned text { result == text and obstacle.is_in(sketch) }
  }

  report.total_line(counting.count(sketch)) catch obstacle { report.no_mazes(obstacle) }
}

fn odds(paper: Drawing, options: OddsOptions) -> Text {
  // It's only refused if no perfect maze fits, and then for a reason that's true.
  claim fails == not has_perfect_completion(paper.sketch)
  claim if fails obstacle { obstacle.is_in(paper.sketch) }

  found = counting.odds(paper.sketch)
  chart = report.odds_chart(paper, found)
  if options.counts { "{chart}\n{report.counts_table(paper.sketch, found)}" } else { chart }
}

// Before anything is saved, `prepare` gets the old sketch and the new drawing. Returns its result.
fn save_change<R: Owned>(path: Path, change: Change, prepare: pure fn(Sketch, Drawing) -> R) -> R {
  claim never uses files except [io.update]

  var prepared: R? = none
  io.update(path, contents => {
    // What's saved is the drawing that was read, with nothing changed but the gaps that were named
    // or settled. Unless one is erased, some perfect maze still fits, and nothing drawn is lost.
    claim if succeeds {
      any drawing.parse(text) returned before {
        any Drawing.text(after) returned written {
          contents == text
            and result == written.bytes
            and match change {
              :choice(choice) => choice.turns(before.sketch, after.sketch)
              :settle(percent) => any settling.settle(sketch, asked) returned settled {
                sketch == before.sketch and asked == percent and after.sketch == settled
              }
            }
            and after.keeps_doors_and_marks_of(before)
            and if change is not :choice(:gap(_, _, :undecided)) {
              has_perfect_completion(after.sketch) and every i, gap in before.sketch.gaps {
                gap.state == :undecided or after.sketch.gaps[i] == gap
              }
            }
        }
      }
    }

    // Once the drawing has been read, it's `apply` alone that accepts a choice or refuses it.
    claim if change is :choice(choice) {
      after drawing.parse(_) returned before {
        succeeds == (choosing.apply(before.sketch, choice) returned _)
          and if fails Refusal(reason) {
            any choosing.apply(sketch, tried) failed Refusal(given) {
              sketch == before.sketch and tried == choice and reason == given
            }
          }
      }
    }

    // The same goes for `settle`.
    claim if change is :settle(percent) {
      after drawing.parse(_) returned before {
        succeeds == (settling.settle(before.sketch, percent) returned _)
          and if fails Clash(reason) {
            any settling.settle(sketch, asked) failed Clash(given) {
              sketch == before.sketch and asked == percent and reason == given
            }
          }
          and if fails Obstacle(obstacle) { obstacle.is_in(before.sketch) }
      }
    }

    var paper = drawing.parse(contents else fail io.error(path, :missing))
    next = match change {
      :choice(choice) => choosing.apply(paper.sketch, choice)
      :settle(percent) => settling.settle(paper.sketch, percent)
    }

    before = replace(edit paper.sketch, next)
    prepared = prepare(before, paper)
    paper.text().into_bytes()
  })

  prepared else panic("an update that succeeds has run its closure")
}

fn choose(path: Path, choice: Choice) -> Text {
  paper = save_change(path, :choice(choice), (_, after) => after)

  // An erasure has succeeded even if there's still no maze to give odds for.
  odds(paper, OddsOptions { counts: false }) catch obstacle { report.no_mazes(obstacle) }
}

fn settle(path: Path, percent: Percent) -> Text {
  save_change(path, :settle(percent), (before, paper) => {
    chart = odds(paper, OddsOptions { counts: false }) catch _ { panic("settling leaves a maze") }
    "{report.drawn_line(before, paper.sketch)}\n{chart}"
  })
}

fn solve(paper: Drawing) -> Text {
  // What's printed is the key for the route from S to F in every maze that fits.
  claim if succeeds {
    any report.answer_key(drawn, route) returned text {
      result == text and identical(drawn, paper) and every ends: Ends {
        if ends.are_marked_on(paper) {
          is_route_in_every_maze(paper.sketch, route, ends.start, ends.end)
        }
      }
    }
  }

  // It's refused for the first of these that's missing: the ends, a maze, and a decided route.
  claim (fails UnclearEnds) == not any ends: Ends { ends.are_marked_on(paper) }
  claim if fails Obstacle(obstacle) { obstacle.is_in(paper.sketch) }
  claim every ends: Ends {
    if ends.are_marked_on(paper) {
      (fails Obstacle) == not has_perfect_completion(paper.sketch)
        and succeeds
          == (has_perfect_completion(paper.sketch)
            and is_decided(paper.sketch, ends.start, ends.end))
    }
  }

  route = solving.decided_route(paper.sketch, Ends.of_drawing(paper)) else fail UndecidedRoute {}
  report.answer_key(paper, route)
}

fn finish(paper: Drawing, seed: Int?, at_least: Integer? = none) -> Text {
  // What's printed is a perfect maze that keeps all that was drawn, even the doors and marks. Its
  // route from S to F is as long as was asked for.
  claim if succeeds {
    any Drawing.text(drawn) returned text {
      result == text
        and drawn.sketch.grid == paper.sketch.grid
        and completes(drawn.sketch.gaps, paper.sketch.gaps)
        and is_perfect(drawn.sketch.gaps, paper.sketch.grid.rows * paper.sketch.grid.columns)
        and drawn.keeps_doors_and_marks_of(paper)
        and if at_least is some(least) {
          any ends: Ends {
            ends.are_marked_on(paper)
              and is_at_least_apart(drawn.sketch.gaps, ends.start, ends.end, least.value())
          }
        }
    }
  }

  // Unless a length is asked for, it's only refused if no perfect maze fits. That reason is true.
  claim if at_least is none { fails == not has_perfect_completion(paper.sketch) }
  claim if fails Obstacle(obstacle) { obstacle.is_in(paper.sketch) }

  // With a length and the two ends, it's `finish_at_least` alone that finds a maze or refuses.
  claim every ends: Ends {
    if at_least is some(least) and ends.are_marked_on(paper) {
      succeeds == (finishing.finish_at_least(paper.sketch, ends, least) returned _)
        and (fails Obstacle) == not has_perfect_completion(paper.sketch)
        and if fails TooShort(reason) {
          any finishing.finish_at_least(sketch, tried, asked) failed TooShort(given) {
            sketch == paper.sketch and tried == ends and asked == least and reason == given
          }
        }
    }
  }

  // With a seed, nothing else is left to chance. Without one, no seed is made up.
  claim if seed is not none { Random.below never called }
  claim if seed is none { random.new never called }

  // There are more 8 by 8 mazes than there are seeds, so making up a seed would rule most out.
  var seeded = seed.map(number => random.new(number))
  maze = if at_least is some(least) {
    finishing.finish_at_least(
      paper.sketch,
      Ends.of_drawing(paper),
      least,
      n => random_below(edit seeded, n),
    )
  } else {
    finishing.finish(paper.sketch, n => random_below(edit seeded, n))
  }

  Drawing { ..paper, sketch: maze }.text()
}

fn random_below(edit seeded: random.Rng?, limit: Int) -> Int {
  if edit seeded is some(rng) { rng.below(limit) } else { Random.below(limit) }
}

// Returns what to print.
fn run(command: Command) -> Text {
  // Only these five commands save anything, and they save the change that was typed.
  claim before save_change(_, change, _) {
    match command {
      :wall(_, first, second) => change == :choice(:gap(first, second, :wall))
      :open(_, first, second) => change == :choice(:gap(first, second, :open))
      :erase(_, first, second) => change == :choice(:gap(first, second, :undecided))
      :route(_, first, rest) => change is :choice(:route(corners)) and corners == [first] + rest
      :settle(_, percent) => change == :settle(percent)
      else => false
    }
  }

  match command {
    :blank(rows, columns) => blank(rows, columns)
    :count(file) => count(load(file.path()).sketch)
    :odds(file, options) => odds(load(file.path()), options)
    :wall(file, square, neighbor) => choose(file.path(), :gap(square, neighbor, :wall))
    :open(file, square, neighbor) => choose(file.path(), :gap(square, neighbor, :open))
    :erase(file, square, neighbor) => choose(file.path(), :gap(square, neighbor, :undecided))
    :route(file, square, squares) => choose(file.path(), :route([square] + squares))
    :settle(file, percent) => settle(file.path(), percent)
    :solve(file) => solve(load(file.path()))
    :finish(file, options) => finish(load(file.path()), options.seed, options.at_least)
  }
}

fn run_and_print(command: Command) {
  // Whatever fails after a save says that there was one, and nothing else does.
  claim (fails SavedButNotShown) == (fails and save_change returned _)

  output = run(command)
  io.write_stdout(output) catch cause {
    if command is :wall(..) | :open(..) | :erase(..) | :route(..) | :settle(..) {
      fail SavedButNotShown { cause }
    }

    fail cause
  }
}

fn report_error(exit_code: u8, message: Str) -> u8 {
  io.report(exit_code, "mazes: {system.unquoted_line(message)}")
}

// Each failure has its whole message in `describe`, in the module that declares it.
fn main() -> u8 {
  command = cli.read<Command>("mazes") catch e { return cli.report(e) }
  run_and_print(command) catch failure {
    return match failure {
      Obstacle(e) => report_error(exit_refused, e.describe())
      Refusal(e) => report_error(exit_refused, e.describe())
      Clash(e) => report_error(exit_refused, e.describe())
      TooShort(e) => report_error(exit_refused, e.describe())
      UndecidedRoute(e) => report_error(exit_refused, e.describe())
      UnclearEnds(e) => report_error(exit_bad_input, e.describe())
      NoSuchGap(e) => report_error(exit_bad_input, e.describe())
      TooManySquares(e) => report_error(exit_bad_input, e.describe())
      SyntaxError(e) => report_error(exit_bad_input, e.describe())
      SavedButNotShown(e) => report_error(exit_bad_input, e.describe())
      io.Error(e) => report_error(exit_bad_input, e.unquoted())
    }
  }

  0
}
