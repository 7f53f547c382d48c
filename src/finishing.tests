import random
import ./counting
import ./grid { Grid }
import ./model
import ./samples { LargeLength }

test "a finished maze is one of the sketch's perfect completions, if it has any" {
  var rng = random.new(3)
  for sketch in samples.sketches() {
    mazes = model.completions(sketch)
    maze = finish(sketch, n => rng.below(n)) catch _ {
      expect mazes.is_empty()
      continue
    }

    expect mazes.has(maze)
  }
}

test "a larger maze is perfect, and keeps what was drawn" {
  var rng = random.new(4)
  sketch = samples.half_drawn(Grid { rows: 8, columns: 9 }, each(0, 60, 127), edit rng)
  maze = finish(sketch, n => rng.below(n))
  expect maze.is_finished() and model.is_perfect(maze)
  for index, gap in sketch.gaps { expect gap.state == :undecided or maze.gaps[index] == gap }
}

// The second sketch has rooms with two gaps between them, which have to count twice.
test "no maze is favored" {
  var sketch = Sketch.blank(Grid { rows: 3, columns: 3 }), rng = random.new(5)
  if each(false, true) {
    sketch.set(sketch.gap_right_of(0, 0), :open)
    sketch.set(sketch.gap_below(0, 0), :open)
    sketch.set(sketch.gap_below(1, 1), :wall)
  }

  expect_even_picks(model.completions(sketch), () => finish(sketch, n => rng.below(n)))
}

test "no maze that's long enough is favored, and no other is picked" {
  var rng = random.new(14)
  (sketch, ends) = (Sketch.blank(Grid { rows: 3, columns: 3 }), Ends { start: 0, end: 5 })
  long = model.completions(sketch).filter(maze => model.route(maze, 0, 5).size >= 6)
  expect long.any(maze => model.route(maze, 0, 5).size == 8)
  expect_even_picks(
    long,
    () => finish_at_least(sketch, ends, Integer.from_int(6), n => rng.below(n)),
  )
}

fn expect_even_picks<E>(mazes: [Sketch], pick: fn() -> Sketch fails E) {
  fair_share = 500
  var picks = List.filled(mazes.size, 0)
  for _ in 0..fair_share * mazes.size {
    position = mazes.find(pick()) else panic("that maze doesn't fit")
    picks[position] += 1
  }

  // Pearson's chi-squared test, allowing three standard deviations.
  chi_squared = F64(picks.sum(count => (count - fair_share).pow(2))) / F64(fair_share)
  freedom = F64(mazes.size - 1)
  expect chi_squared < freedom + 3.0 * (2.0 * freedom).sqrt()
}

// One answer from the source of chance, which was asked for a number below `limit`.
data Draw { number: Int, limit: Int }

// Tries every way that chance can go in up to `most_draws` draws. For each maze, returns the runs
// that ended in it, with n for a run that has one chance in n.
fn runs_ending_in(mazes: [Sketch], sketch: Sketch, most_draws: Int) -> List<List<Int>> {
  var runs = List.filled(mazes.size, List<Int>()), draws = List<Draw>(), rng = random.new(6)
  loop {
    var asked = 0
    maze = finish(sketch, limit => {
      asked += 1
      if asked > most_draws { return rng.below(limit) }
      if asked > draws.size { draws.push(Draw { number: 0, limit }) }
      draws[asked - 1].number
    })

    if asked <= most_draws {
      var one_in = 1
      for draw in draws { one_in *= draw.limit }
      runs[mazes.find(maze) else panic("that maze doesn't fit")].push(one_in)
    }

    // Go on to the next run, as an odometer does.
    last = draws.find_last_where(draw => draw.number + 1 < draw.limit) else return runs
    draws.truncate(last + 1)
    draws[last].number += 1
  }
}

// In Wilson's algorithm, the loops that get erased have nothing to do with which maze comes out. So
// the mazes' chances are equal even among the short runs, which can all be tried. A run takes one
// draw for each gap that it opens, and one for each step of a loop.
fn expect_exactly_fair(sketch: Sketch, loop_steps: Int) {
  mazes = model.completions(sketch)
  if mazes.is_empty() { return }
  to_open = sketch.grid.square_count() - 1 - sketch.gaps.count(gap => gap.state == :open)
  runs = runs_ending_in(mazes, sketch, to_open + loop_steps).map(chances => chances.sorted())
  expect not runs[0].is_empty() and runs.all(chances => chances == runs[0])
}

test "in every small sketch, each maze has exactly the same chance" {
  for sketch in samples.small_sketches() { expect_exactly_fair(sketch, 2) }
}

test "each maze has exactly the same chance when a walk goes round a longer loop" {
  expect_exactly_fair(Sketch.blank(Grid { rows: 2, columns: 3 }), 6)
  var rng = random.new(7)
  for _ in 0..10 {
    expect_exactly_fair(samples.half_drawn(Grid { rows: 4, columns: 4 }, 7, edit rng), 3)
  }
}

test "each maze has exactly the same chance when two rooms have many gaps between them" {
  (rows, columns) = each((2, 10), (3, 5))
  var sketch = Sketch.blank(Grid { rows, columns })
  for row in 0..rows {
    for column in 0..columns - 1 { sketch.set(sketch.gap_right_of(row, column), :open) }
  }

  expect_exactly_fair(sketch, 2)
}

test "each maze has exactly the same chance when two loops meet at one square or one gap" {
  var eight = Sketch.blank(Grid { rows: 3, columns: 3 })
  for index in [eight.gap_below(0, 2), eight.gap_below(1, 0)] { eight.set(index, :wall) }
  expect_exactly_fair(eight, 2)

  var glasses = Sketch.blank(Grid { rows: 2, columns: 4 })
  glasses.set(glasses.gap_right_of(0, 1), :wall)
  expect_exactly_fair(glasses, 4)
}

test "in a larger sketch, each gap is opened as often as its odds say" {
  var rng = random.new(10)
  sketch = samples.half_drawn(Grid { rows: 8, columns: 9 }, 90, edit rng)
  mazes = List.filled_by(2000, _ => finish(sketch, n => rng.below(n)))
  found = counting.odds(sketch)
  for index, split in found.splits {
    chance =
      split.open.to_integer().divide_to_float(found.total.to_integer()) else panic("some maze fits")
    expected = chance * F64(mazes.size)
    opened = F64(mazes.count(maze => maze.gaps[index].state == :open))

    // This allows four standard deviations, which is nothing at all for a gap that's certain.
    expect (opened - expected).abs() <= 4.0 * (expected * (1.0 - chance)).sqrt()
  }
}

test "giving up takes just 10,000 mazes, and reports the longest of their routes" {
  sketch = Sketch.blank(Grid { rows: 5, columns: 5 })
  var rng = random.new(15), model_rng = random.new(15)
  lengths = List.filled_by(10_000, _ => {
    model.route(finish(sketch, n => model_rng.below(n)), 0, 24).size
  })

  expect finish_at_least(
    sketch,
    Ends { start: 0, end: 24 },
    Integer.from_int(26),
    n => rng.below(n),
  ) fails TooShort.gave_up(longest) and longest == lengths.max()
  expect rng.below(1 << 60) == model_rng.below(1 << 60)
}

test "a route that's decided and too short is refused without a try" {
  var sketch = Sketch.blank(Grid { rows: 2, columns: 3 })
  sketch.set(sketch.gap_right_of(0, 0), :open)
  expect finish_at_least(
    sketch,
    Ends { start: 0, end: 1 },
    Integer.from_int(3),
    _ => panic("it drew"),
  ) fails TooShort.decided(2)
}

// Each step of a walk takes one draw, so this measures work without a clock.
fn draws_to_finish(sketch: Sketch, edit rng: random.Rng) -> Int {
  var draws = 0
  _ = finish(sketch, limit => {
    draws += 1
    rng.below(limit)
  })

  draws
}

test "if only one maze fits, finishing takes at most one draw for each square" (
  rows: LargeLength,
  columns: LargeLength,
  seed: Int,
) {
  var rng = random.new(seed)
  sketch = samples.with_one_maze(Grid { rows, columns }, rng.below(rows * columns), edit rng)
  expect draws_to_finish(sketch, edit rng) <= rows * columns
}

test "parts with one way between them take about as long to finish together as apart" (
  columns: LargeLength,
  seed: Int,
) {
  var rng = random.new(seed)
  parts = List.filled_by(40, _ => {
    grid = Grid { rows: rng.between(1, 4), columns }
    samples.half_drawn(grid, rng.below(Sketch.blank(grid).gaps.size + 1), edit rng)
  })

  whole = samples.stacked(parts, edit rng)
  var together = 0, apart = 0
  for _ in 0..20 {
    together += draws_to_finish(whole, edit rng)

    // The way out of a part may take a draw too.
    for part in parts { apart += draws_to_finish(part, edit rng) + 1 }
  }

  expect together <= 2 * apart
}
