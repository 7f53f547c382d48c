import ./drawing
import ./model
import ./samples

fn is_real(obstacle: Obstacle, sketch: Sketch) -> Bool {
  squares = obstacle.squares
  match obstacle.kind {
    :ring => {
      for i, square in squares {
        next = squares[(i + 1) % squares.size]
        ends = (min(square, next), max(square, next))
        if not sketch.gaps.any(gap => gap.state == :open and (gap.first, gap.second) == ends) {
          return false
        }
      }

      squares.size >= 4 and Set.of(squares).size == squares.size
    }
    :cut_off => {
      boundary = sketch.gaps.filter(gap => squares.has(gap.first) != squares.has(gap.second))
      not boundary.is_empty() and boundary.all(gap => gap.state == :wall)
    }
  }
}

test "there's an obstacle just when no maze fits, and it's really there" {
  for sketch in samples.sketches() {
    mazes = model.completions(sketch)
    maze = fit(sketch) catch obstacle {
      expect mazes.is_empty() and is_real(obstacle, sketch)
      continue
    }

    expect mazes.has(maze)
  }
}

fn reason(lines: [Str]) -> Text {
  sketch = drawing.parse(lines.join("\n")).sketch
  _ = fit(sketch) catch obstacle { return obstacle.reason() }
  "none"
}

test "a reason names the squares to look at" {
  expect reason(["+---+---+", "|       |", "+   +   +", "|       |", "+---+---+"])
    == "the openings make a loop, A1-A2-B2-B1-A1"
  expect reason(["+---+---+", "|   |   |", "+---+ ? +", "|   ?   |", "+---+---+"])
    == "the walls cut off A1 from the other squares"
  squares: List<Size> = List.filled_by(10, i => i)
  expect Obstacle { kind: :cut_off, squares, grid: Grid { rows: 5, columns: 5 } }.reason()
    == "the walls cut off A1, B1, C1, D1, E1, A2, B2, C2 and 2 more from the other squares"
}

test "if there's a loop and a wall, the reason is the wall, seen from its smaller side" {
  expect reason([
    "+---+---+---+",
    "|       |   |",
    "+   +   + ? +",
    "|       |   |",
    "+---+---+---+",
  ]) == "the walls cut off C1, C2 from the other squares"
}

test "a long loop is named in full, and a large part by its first squares" {
  top = "+---+---+---+---+---+---+"
  row = "|                       |"
  expect reason([top, row, "+   +---+---+---+---+   +", row, top])
    == "the openings make a loop, A1-A2-B2-C2-D2-E2-F2-F1-E1-D1-C1-B1-A1"
  between = "+ ? + ? + ? + ? + ? + ? +"
  expect reason([top, row, between, row, between, row, top, row, between, row, top])
    == "the walls cut off A4, B4, C4, D4, E4, F4, A5, B5 and 4 more from the other squares"
}
