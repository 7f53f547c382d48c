import random
import ./grid { Grid }
import ./model
import ./sketch { State }

fn nat(number: Int) -> Nat { Nat.from_u64(u64(number)) }

test "the count is what trying every completion finds" {
  for sketch in model.sketches() {
    total = count(sketch) catch _ { Nat.zero() }
    expect total == nat(model.completions(sketch).size)
  }
}

fn blank_count(rows: Int, columns: Int) -> Text {
  count(Sketch.blank(Grid { rows, columns })).decimal()
}

// These are from A007341 and A001353 in the On-Line Encyclopedia of Integer Sequences.
test "blank sketches have their published counts" {
  expect blank_count(3, 3) == "192"
  expect blank_count(4, 4) == "100352"
  expect blank_count(8, 8) == "126231322912498539682594816"
  expect blank_count(10, 10) == "5694319004079097795957215725765328371712000"
  expect blank_count(2, 10) == "151316" and blank_count(10, 2) == "151316"
}

test "each gap's counts are what trying every completion finds" {
  for sketch in model.sketches() {
    mazes = model.completions(sketch)
    found = odds(sketch) catch _ {
      expect mazes.is_empty()
      continue
    }

    expect found.total == nat(mazes.size)
    expect found.splits == List.filled_by(sketch.gaps.size, index => Split {
      open: nat(mazes.count(maze => maze.gaps[index].state == :open)),
      closed: nat(mazes.count(maze => maze.gaps[index].state == :wall)),
    })
  }
}

fn count_with(sketch: Sketch, index: Size, state: State) -> Nat {
  drawn = sketch.gaps[index].state
  if drawn != :undecided and drawn != state { return Nat.zero() }
  count(model.changed(sketch, index, state)) catch _ { Nat.zero() }
}

test "on sketches too large for that, they're the counts after deciding the gap each way" {
  var rng = random.new(2)
  grid = each(Grid { rows: 9, columns: 7 }, Grid { rows: 6, columns: 11 })
  sketch = model.half_drawn(grid, each(40, 80, 105), edit rng)
  for index, split in odds(sketch).splits {
    expect split.open == count_with(sketch, index, :open)
    expect split.closed == count_with(sketch, index, :wall)
  }
}
