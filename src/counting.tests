import random
import ./grid { Grid }
import ./model
import ./samples { MediumLength }
import ./sketch { State }
import ./tallying

fn nat(number: Int) -> Nat { Nat.from_u64(u64(number)) }

test "the count is what trying every completion finds" {
  for sketch in samples.sketches() {
    total = count(sketch) catch _ { Nat.zero() }
    expect total == nat(model.completions(sketch).size)
  }
}

fn blank_count(rows: Int, columns: Int) -> Text {
  count(Sketch.blank(Grid { rows, columns })).decimal()
}

// These are from A007341 and A001353 in the On-Line Encyclopedia of Integer Sequences.
test "blank sketches have their published counts" {
  expect blank_count(3, 3) == "192"
  expect blank_count(4, 4) == "100352"
  expect blank_count(8, 8) == "126231322912498539682594816"
  expect blank_count(10, 10) == "5694319004079097795957215725765328371712000"
  expect blank_count(2, 10) == "151316" and blank_count(10, 2) == "151316"
}

test "each gap's counts are what trying every completion finds" {
  for sketch in samples.sketches() {
    mazes = model.completions(sketch)
    found = odds(sketch) catch _ {
      expect mazes.is_empty()
      continue
    }

    expect found.total == nat(mazes.size)
    expect found.splits == List.filled_by(sketch.gaps.size, index => Split {
      open: nat(mazes.count(maze => maze.gaps[index].state == :open)),
      closed: nat(mazes.count(maze => maze.gaps[index].state == :wall)),
    })
  }
}

// The sketch with one more gap decided, or none if the opposite is drawn there.
fn deciding(sketch: Sketch, index: Size, state: State) -> Sketch? {
  drawn = sketch.gaps[index].state
  if drawn == :undecided or drawn == state { model.changed(sketch, index, state) } else { none }
}

fn count_with(sketch: Sketch, index: Size, state: State) -> Nat {
  count(deciding(sketch, index, state) else return Nat.zero()) catch _ { Nat.zero() }
}

test "in a larger sketch, a gap's counts are the totals after deciding it each way" {
  var rng = random.new(2)
  grid = each(Grid { rows: 9, columns: 7 }, Grid { rows: 6, columns: 11 })
  sketch = samples.half_drawn(grid, each(40, 80, 105), edit rng)
  for index, split in odds(sketch).splits {
    expect split.open == count_with(sketch, index, :open)
    expect split.closed == count_with(sketch, index, :wall)
  }
}

test "the sweep and the plain determinant agree with trying every completion" {
  for sketch in samples.sketches() {
    total = model.completions(sketch).size
    expect tallying.count_by_sweeping(sketch) == nat(total)
    expect tallying.count_modulo_prime(sketch) == total
  }
}

fn swept(sketch: Sketch?) -> Nat {
  sketch.map(s => tallying.count_by_sweeping(s)) else Nat.zero()
}

test "past 5 by 5, a half-drawn sketch's total is what a sweep finds" (
  rows: MediumLength,
  columns: MediumLength,
  seed: Int,
) {
  var rng = random.new(seed)
  sketch = samples.half_drawn(Grid { rows, columns }, rows * columns, edit rng)
  expect count(sketch) == swept(sketch)
}

// The last one's counts need more than 64 bits.
test "each gap's open count and closed count are what two separate sweeps find" {
  set_time_limit(120s)
  var rng = random.new(8)
  (rows, columns, undecided) = each((7, 7, 55), (6, 9, 50), (10, 6, 52), (22, 3, 100))
  sketch = samples.half_drawn(Grid { rows, columns }, undecided, edit rng)
  found = odds(sketch)
  expect found.total == swept(sketch)
  if rows == 22 { expect found.total.bit_length() > 64 }
  for index, split in found.splits {
    expect split.open == swept(deciding(sketch, index, :open))
    expect split.closed == swept(deciding(sketch, index, :wall))
  }
}

fn agrees_modulo_prime(number: Nat, sketch: Sketch?) -> Bool {
  remainder = sketch.map(s => tallying.count_modulo_prime(s)) else 0
  number.div_rem(nat(tallying.prime))?.remainder == nat(remainder)
}

test "on a page of squares, the counts agree with a plain determinant, modulo a prime" {
  var rng = random.new(9)
  (rows, columns, undecided) = each((30, 30, 1100), (14, 40, 900), (40, 14, 500))
  sketch = samples.half_drawn(Grid { rows, columns }, undecided, edit rng)
  found = odds(sketch)
  expect found.total == count(sketch) and agrees_modulo_prime(found.total, sketch)
  for _ in 0..8 {
    index = rng.below(sketch.gaps.size)
    expect agrees_modulo_prime(found.splits[index].open, deciding(sketch, index, :open))
    expect agrees_modulo_prime(found.splits[index].closed, deciding(sketch, index, :wall))
  }
}
