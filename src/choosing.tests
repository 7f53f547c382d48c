import random
import ./grid { Grid }
import ./model
import ./paper
import ./samples

test "a choice is refused just when it leaves no maze, and otherwise changes only its gap" {
  state = each(State.wall, State.open)
  for sketch in samples.sketches() {
    mazes = model.completions(sketch)
    for index, gap in sketch.gaps {
      if gap.state != :undecided { continue }
      choice = Choice.gap(sketch.grid.name(gap.first), sketch.grid.name(gap.second), state)
      if mazes.any(maze => maze.gaps[index].state == state) {
        expect apply(sketch, choice) == model.changed(sketch, index, state)
      } else {
        expect apply(sketch, choice) fails Refusal.leaves_no_maze(_)
      }
    }
  }
}

fn blank() -> Sketch { Sketch.blank(Grid { rows: 2, columns: 2 }) }

test "what's drawn can be repeated or erased, but not overruled" {
  walled = decide(blank(), 0, :wall)
  opened = decide(blank(), 0, :open)
  expect decide(walled, 0, :open) fails Refusal.already_wall
  expect decide(opened, 0, :wall) fails Refusal.already_open
  expect decide(walled, 0, :wall) == walled and decide(opened, 0, :open) == opened
  expect decide(walled, 0, :undecided) == blank() and decide(opened, 0, :undecided) == blank()
}

test "a sketch that no maze fits can be mended by erasing a gap at a time" {
  var sketch = blank()
  for index in 0..4 { sketch.set(index, :wall) }
  for index in 0..4 { sketch = decide(sketch, index, :undecided) }
  expect sketch == blank()
}

test "a gap is named by its two squares, in either order and either case" {
  expect find_gap(blank(), "B1", "B2") == 2 and find_gap(blank(), "b2", "b1") == 2
  expect find_gap(blank(), "A1", each("A1", "B2")) fails NoSuchGap.not_neighbors(_, _)
  expect find_gap(blank(), "B1", "A2") fails NoSuchGap.not_neighbors("B1", "A2")
  expect find_gap(blank(), "A1", each("", "A0", "A3", "C1", "1A")) fails NoSuchGap.unknown_square(
    _,
    "B2",
  )
}

// Each corner differs from the one before, and shares its row or its column.
fn random_corners(grid: Grid, edit rng: random.Rng) -> List<Int> {
  (squares, columns, count) = (grid.rows * grid.columns, grid.columns, rng.between(2, 6))
  var corners: List<Int> = [rng.below(squares)]
  while corners.size < count {
    (from, to) = (corners[corners.size - 1], rng.below(squares))
    if (from / columns == to / columns) != (from % columns == to % columns) { corners.push(to) }
  }

  corners
}

test "a route is accepted just when one maze has all of it, and then opens only its own gaps" {
  var rng = random.new(12)
  for sketch in samples.sketches().filter(sketch => not sketch.gaps.is_empty()) {
    mazes = model.completions(sketch)
    for _ in 0..8 {
      expect_route(sketch, mazes, random_corners(sketch.grid, edit rng))
    }
  }
}

fn expect_route(sketch: Sketch, mazes: [Sketch], corners: [Int]) {
  columns = sketch.grid.columns
  choice = Choice.route(corners.map(square => paper.name(square, columns)))
  crossed = model.gaps_crossed(sketch, corners)
  var opened = copy sketch
  for index in crossed { opened.set(index, :open) }

  if mazes.any(maze => crossed.all(index => maze.gaps[index].state == :open)) {
    expect apply(sketch, choice) == opened
  } else if crossed.map(index => sketch.gaps[index]).first_where(gap => gap.state == :wall)
      is some(wall) {
    expect refusal(sketch, choice)
      == Refusal.crosses_wall(paper.name(wall.first, columns), paper.name(wall.second, columns))
  } else {
    expect tree.fit(opened) fails Obstacle { .. }
    _ = tree.fit(opened) catch obstacle {
      expect refusal(sketch, choice) == Refusal.leaves_no_maze(obstacle)
    }
  }
}

fn refusal(sketch: Sketch, choice: Choice) -> Refusal? {
  _ = apply(sketch, choice) catch Refusal(reason) { return reason }
  none
}

test "corners that are out of line are reported, even after a wall" {
  walled = decide(blank(), 0, :wall)
  expect apply(walled, :route(["A1", "B1", "b1"])) fails NoSuchGap.not_a_run("B1", "B1")
  expect apply(walled, :route(["A1", "B1", "A2"])) fails NoSuchGap.not_a_run("B1", "A2")
  expect apply(walled, :route(["A1", "B1", "B3"])) fails NoSuchGap.unknown_square("B3", "B2")
}
