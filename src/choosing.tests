import ./grid { Grid }
import ./model

test "a choice is refused just when it leaves no maze, and otherwise changes only its gap" {
  state = each(State.wall, State.open)
  for sketch in model.sketches() {
    mazes = model.completions(sketch)
    for index, gap in sketch.gaps {
      if gap.state != :undecided { continue }
      choice = Choice {
        first: sketch.grid.name(gap.first),
        second: sketch.grid.name(gap.second),
        state,
      }

      if mazes.any(maze => maze.gaps[index].state == state) {
        expect apply(sketch, choice) == model.changed(sketch, index, state)
      } else {
        expect apply(sketch, choice) fails Refusal.leaves_no_maze(_)
      }
    }
  }
}

fn blank() -> Sketch { Sketch.blank(Grid { rows: 2, columns: 2 }) }

test "what's drawn can be repeated or erased, but not overruled" {
  walled = decide(blank(), 0, :wall)
  opened = decide(blank(), 0, :open)
  expect decide(walled, 0, :open) fails Refusal.already_wall
  expect decide(opened, 0, :wall) fails Refusal.already_open
  expect decide(walled, 0, :wall) == walled and decide(opened, 0, :open) == opened
  expect decide(walled, 0, :undecided) == blank() and decide(opened, 0, :undecided) == blank()
}

test "a sketch that no maze fits can be mended by erasing a gap at a time" {
  var sketch = blank()
  for index in 0..4 { sketch.set(index, :wall) }
  for index in 0..4 { sketch = decide(sketch, index, :undecided) }
  expect sketch == blank()
}

test "a gap is named by its two squares, in either order and either case" {
  expect find_gap(blank(), "B1", "B2") == 2 and find_gap(blank(), "b2", "b1") == 2
  expect find_gap(blank(), "A1", each("A1", "B2")) fails NoSuchGap.not_neighbors(_, _)
  expect find_gap(blank(), "B1", "A2") fails NoSuchGap.not_neighbors("B1", "A2")
  expect find_gap(blank(), "A1", each("", "A0", "A3", "C1", "1A")) fails NoSuchGap.unknown_square(
    _,
    "B2",
  )
}
