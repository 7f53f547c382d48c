import random
import ./grid { Grid }
import ./model

test "a finished maze is one of the sketch's perfect completions, if it has any" {
  var rng = random.new(3)
  for sketch in model.sketches() {
    mazes = model.completions(sketch)
    maze = finish(sketch, n => rng.below(n)) catch _ {
      expect mazes.is_empty()
      continue
    }

    expect mazes.has(maze)
  }
}

test "a larger maze is perfect, and keeps what was drawn" {
  var rng = random.new(4)
  sketch = model.half_drawn(Grid { rows: 8, columns: 9 }, each(0, 60, 127), edit rng)
  maze = finish(sketch, n => rng.below(n))
  expect maze.is_finished() and model.is_perfect(maze)
  for index, gap in sketch.gaps { expect gap.state == :undecided or maze.gaps[index] == gap }
}

// The second sketch has rooms with two links between them, which have to count twice.
test "no maze is favored" {
  var sketch = Sketch.blank(Grid { rows: 3, columns: 3 }), rng = random.new(5)
  if each(false, true) {
    sketch.set(sketch.gap_right_of(0, 0), :open)
    sketch.set(sketch.gap_below(0, 0), :open)
    sketch.set(sketch.gap_below(1, 1), :wall)
  }

  mazes = model.completions(sketch)
  fair_share = 500
  var picks = List.filled(mazes.size, 0)
  for _ in 0..fair_share * mazes.size {
    position = mazes.find(finish(sketch, n => rng.below(n))) else panic("that maze doesn't fit")
    picks[position] += 1
  }

  // Pearson's chi-squared test, allowing three standard deviations.
  chi_squared = F64(picks.sum(count => (count - fair_share).pow(2))) / F64(fair_share)
  freedom = F64(mazes.size - 1)
  expect chi_squared < freedom + 3.0 * (2.0 * freedom).sqrt()
}
