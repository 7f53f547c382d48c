// Makes the sketches and drawings that the tests are tried on.
import graph
import random
import ./drawing { Drawing, Position }
import ./grid { Grid, Length }
import ./model
import ./sketch { Sketch, State }

// How many rows or columns a generated sketch has.
pub type SmallLength = Int where 1 <= it <= 6
pub type MediumLength = Int where 6 <= it <= 9
pub type LargeLength = Int where 1 <= it <= 20
pub type LongLength = Int where 100 <= it <= 200

// Every sketch of up to six squares, and a sample of larger ones.
pub fn sketches() -> List<Sketch> {
  var all = small_sketches(), rng = random.new(1)
  for _ in 0..150 {
    grid = Grid { rows: rng.between(3, 5), columns: rng.between(3, 5) }
    sketch = half_drawn(grid, 9, edit rng)
    all.push(model.changed(sketch, rng.below(sketch.gaps.size), State.all[rng.below(3)]))
  }

  all
}

pub fn small_sketches() -> List<Sketch> {
  var all = List<Sketch>()
  for rows in 1..=6 {
    for columns in 1..=6 / rows { all.append(every_sketch(Grid { rows, columns })) }
  }

  all
}

fn every_sketch(grid: Grid) -> List<Sketch> {
  blank = Sketch.blank(grid)
  var all: List<Sketch> = [blank]
  for index in 0..blank.gaps.size {
    all = all.flat_map(sketch => State.all.map(state => model.changed(sketch, index, state)))
  }

  all
}

// Some perfect maze, with this many of its gaps rubbed out.
pub fn half_drawn(grid: Grid, undecided_count: Size, edit rng: random.Rng) -> Sketch {
  var sketch = Sketch.blank(grid)
  var areas = List.filled_by(grid.rows * grid.columns, square => square)
  var order = List.filled_by(sketch.gaps.size, index => index)
  rng.shuffle(edit order)
  for index in order {
    (kept, merged) = (areas[sketch.gaps[index].first], areas[sketch.gaps[index].second])
    sketch.set(index, if kept == merged { :wall } else { :open })
    areas = areas.map(area => if area == merged { kept } else { area })
  }

  for index in rng.sample(order, undecided_count) { sketch.set(index, :undecided) }
  sketch
}

// Some perfect maze, with this many of its openings rubbed out, and then each wall that would only
// make a loop. No other maze fits.
pub fn with_one_maze(grid: Grid, rubbed_out: Size, edit rng: random.Rng) -> Sketch {
  var sketch = half_drawn(grid, 0, edit rng), joined = graph.UnionFind.new()
  indexes = List.filled_by(sketch.gaps.size, index => index)
  for index in rng.sample(indexes.filter(i => sketch.gaps[i].state == :open), rubbed_out) {
    sketch.set(index, :undecided)
  }

  for gap in sketch.gaps {
    if gap.state == :open { _ = joined.union(gap.first, gap.second) }
  }

  for index in indexes {
    gap = sketch.gaps[index]
    if gap.state == :wall and joined.find(gap.first) == joined.find(gap.second) {
      sketch.set(index, :undecided)
    }
  }

  sketch
}

// Its rows need two digits, and its columns two letters.
pub fn large_sketch() -> Sketch {
  var rng = random.new(11)
  half_drawn(Grid { rows: 11, columns: 28 }, 300, edit rng)
}

// Puts the parts one under another, with a wall between each two that has one way through it.
pub fn stacked(parts: [Sketch], edit rng: random.Rng) -> Sketch {
  columns = parts[0].grid.columns
  var sketch = Sketch.blank(Grid { rows: parts.sum(part => part.grid.rows), columns }), top = 0
  for part in parts {
    if top > 0 {
      for column in 0..columns { sketch.set(sketch.gap_below(top - 1, column), :wall) }
      way_through = sketch.gap_below(top - 1, rng.below(columns))
      sketch.set(way_through, if rng.chance(0.5) { :open } else { :undecided })
    }

    for index, gap in part.gaps { sketch.set(sketch.gap_right_of(top, 0) + index, gap.state) }
    top += part.grid.rows
  }

  sketch
}

pub fn blank_drawing(rows: Length, columns: Length) -> Drawing {
  Drawing { sketch: Sketch.blank(Grid { rows, columns }) }
}

// It's blank but for an S at its top left, and an F at its bottom right.
pub fn marked_drawing(rows: Length, columns: Length) -> Drawing {
  var drawn = blank_drawing(rows, columns)
  drawn.marks[Position { down: 1, across: 1 }] = " S "
  drawn.marks[Position { down: 2 * rows - 1, across: 2 * columns - 1 }] = " F "
  drawn
}

// Some maze fits it, and it has doors, marks and up to six undecided gaps.
pub fn random_drawing(rows: SmallLength, columns: SmallLength, edit rng: random.Rng) -> Drawing {
  with_doors_and_marks(half_drawn(Grid { rows, columns }, 6, edit rng), edit rng)
}

// It may have doors all round or none, and any mark that's allowed.
pub fn with_doors_and_marks(sketch: Sketch, edit rng: random.Rng) -> Drawing {
  (bottom, right) = (2 * sketch.grid.rows, 2 * sketch.grid.columns)
  (door_chance, mark_chance) = (F64(rng.below(4)) / 3.0, F64(rng.below(4)) / 3.0)
  var drawn = Drawing { sketch }
  for down in 0..=bottom {
    for across in 0..=right {
      position = Position { down, across }
      is_on_edge = down == 0 or down == bottom or across == 0 or across == right
      if is_on_edge and (down + across) % 2 == 1 and rng.chance(door_chance) {
        drawn.doors.add(position)
      }

      if down % 2 == 1 and across % 2 == 1 and rng.chance(mark_chance) {
        mark = List.filled_by(3, _ => mark_character(edit rng)).utf8_lossy()
        if not mark.is_blank() { drawn.marks[position] = mark }
      }
    }
  }

  drawn
}

fn mark_character(edit rng: random.Rng) -> u8 {
  byte = u8(rng.between(' ', '~'))
  if "+-|?".has(byte) or rng.chance(0.5) { ' ' } else { byte }
}
