// finishing.tests shows that a fair source of chance gives a fair maze. These tests show that the
// `finish` command passes on a fair source, untouched.
import big { Integer }
import clock { FakeRandom }
import random
import server/scenarios { CommandResult, run_command }
import ../answers
import ../drawing { Drawing }
import ../finishing
import ../model
import ../paper
import ../samples
import ./helpers { with_sketch }

// Returns the next of the numbers that the system has given, which has to have had the same limit.
fn replay_system_number(edit used: Int, limit: Int) -> Int {
  call = Random.below.calls[used]
  used += 1
  expect call.args.n == limit
  call.result else panic("the system always gives a number")
}

fn first_long_picture(drawn: Drawing, least: Int, random_below: fn(Int) -> Int) -> Text {
  loop {
    maze = finishing.finish(drawn.sketch, random_below)
    if model.route(maze, 0, maze.grid.square_count() - 1).size >= least {
      return paper.picture(Drawing { ..drawn, sketch: maze })
    }
  }
}

test "with a seed, every random number is the next from one generator" (seed: Int) with scenarios {
  drawn = samples.blank_drawing(5, 5)
  var rng = random.new(seed)
  maze = finishing.finish(drawn.sketch, limit => rng.below(limit))
  with_sketch(paper.picture(drawn), () => {
    expect run_command("finish sketch --seed={seed}")
      == CommandResult { stdout: paper.picture(Drawing { sketch: maze }) }
  })
}

test "without a seed, every random number is the system's own" with Random = FakeRandom.new() {
  drawn = samples.blank_drawing(8, 8)
  printed = answers.finish(drawn, none)
  var used = 0
  maze = finishing.finish(drawn.sketch, limit => replay_system_number(edit used, limit))
  expect used == Random.below.calls.size and printed == paper.picture(Drawing { sketch: maze })
}

test "with a seed, --at-least prints the first long maze that one generator gives" (seed: Int)
    with scenarios {
  drawn = samples.marked_drawing(5, 5)
  var rng = random.new(seed)
  stdout = first_long_picture(drawn, 15, limit => rng.below(limit))
  with_sketch(paper.picture(drawn), () => {
    expect run_command("finish sketch --seed={seed} --at-least 15") == CommandResult { stdout }
  })
}

test "without a seed, --at-least prints the first long maze that the system's numbers give"
    with Random = FakeRandom.new() {
  drawn = samples.marked_drawing(5, 5)
  printed = answers.finish(drawn, none, Integer.from_int(15))
  var used = 0
  expected = first_long_picture(drawn, 15, limit => replay_system_number(edit used, limit))
  expect used == Random.below.calls.size and printed == expected
}
