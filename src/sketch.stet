// What has been decided about each gap between two squares.
import ./grid { Grid }

pub type State = wall | open | undecided

// `first` is the square to the left of the gap or above it.
pub data Gap { first: Size, second: Size, state: State = :undecided }

pub fn Gap.joins(self, a: Int, b: Int) -> Bool {
  (@first == a and @second == b) or (@first == b and @second == a)
}

// The gaps are in the order that they're met when the drawing is read line by line.
pub type Sketch { pub readonly grid: Grid, pub readonly gaps: List<Gap> }
  claim every gap in @gaps { gap.first < gap.second < @grid.rows * @grid.columns }

pub fn Sketch.blank(grid: Grid) -> Sketch {
  var gaps = List<Gap>()
  for row in 0..grid.rows {
    for column in 0..grid.columns - 1 {
      gaps.push(Gap { first: grid.square_at(row, column), second: grid.square_at(row, column + 1) })
    }

    if row == grid.rows - 1 { break }
    for column in 0..grid.columns {
      gaps.push(Gap { first: grid.square_at(row, column), second: grid.square_at(row + 1, column) })
    }
  }

  Sketch { grid, gaps }
}

pub fn Sketch.gap_right_of(self, row: Int, column: Int) -> Size {
  row * (2 * @grid.columns - 1) + column
}

pub fn Sketch.gap_below(self, row: Int, column: Int) -> Size {
  @gap_right_of(row, column) + @grid.columns - 1
}

// The indexes of the gaps on a square's sides.
pub fn Sketch.gaps_around(self, square: Size) -> List<Size> {
  (row, column) = (square / @grid.columns, square % @grid.columns)
  var around = List<Size>()
  if row > 0 { around.push(@gap_below(row - 1, column)) }
  if column > 0 { around.push(@gap_right_of(row, column - 1)) }
  if column < @grid.columns - 1 { around.push(@gap_right_of(row, column)) }
  if row < @grid.rows - 1 { around.push(@gap_below(row, column)) }
  around
}

pub fn Sketch.is_finished(self) -> Bool { @gaps.all(gap => gap.state != :undecided) }

pub fn Sketch.set(edit self, gap_index: Size, state: State) { @gaps[gap_index].state = state }

// Opens the undecided gaps that pass the test, and makes walls of the others.
pub fn Sketch.completed(self, should_open: fn(Gap) -> Bool) -> Sketch {
  gaps = @gaps.map(gap => {
    if gap.state != :undecided { return gap }
    Gap { ..gap, state: if should_open(gap) { :open } else { :wall } }
  })

  Sketch { grid: @grid, gaps }
}

test "a gap's index leads to the squares on either side of it" {
  sketch = Sketch.blank(Grid { rows: 3, columns: 4 })
  expect sketch.gaps.size == 17
  expect sketch.gaps[sketch.gap_right_of(2, 1)] == Gap { first: 9, second: 10 }
  expect sketch.gaps[sketch.gap_below(1, 3)] == Gap { first: 7, second: 11 }
}
