// What has been decided about each gap between two squares.
part proofs/sketch

import ./grid { Grid }

pub type State = wall | open | undecided

// `first` is the square to the left of the gap or above it.
pub data Gap { first: Size, second: Size, state: State = :undecided }

pub fn Gap.joins(self, a: Int, b: Int) -> Bool {
  (@first == a and @second == b) or (@first == b and @second == a)
}

pub spec fn Gap.touches(self, square: Int) -> Bool { @first == square or @second == square }

// The straight run from one square to the other passes both sides of the gap.
pub spec fn Gap.is_on_run(self, grid: Grid, from: Int, to: Int) -> Bool {
  opaque

  grid.is_between(@first, from, to) and grid.is_between(@second, from, to)
}

// The gaps are in the order that they're met when the drawing is read line by line.
pub type Sketch { pub readonly grid: Grid, pub readonly gaps: List<Gap> }
  claim every gap in @gaps { gap.first < gap.second < @grid.rows * @grid.columns }
  // Every gap is between two squares that share a side on the paper, and none is listed twice.
  claim every index, gap in @gaps {
    @grid.are_neighbors(gap.first, gap.second)
      and index == gap_index_between(@grid, gap.first, gap.second)
  }
  // No two squares that share a side are left without one.
  claim every first: Size, second: Size {
    if @grid.are_neighbors(first, second) {
      @gaps.get(gap_index_between(@grid, first, second)) is some(gap)
        and gap.first == first
        and gap.second == second
    }
  }

// Each row has a gap to the right of every square but its last, and then one below every square.
pub spec fn gap_index_between(grid: Grid, first: Int, second: Int) -> Int {
  opaque

  first / grid.columns * (2 * grid.columns - 1)
    + first % grid.columns
    + if second == first + grid.columns { grid.columns - 1 } else { 0 }
}

pub fn Sketch.blank(grid: Grid) -> Sketch {
  claim result.grid == grid and every gap in result.gaps { gap.state == :undecided }

  var gaps = List<Gap>()
  for row in 0..grid.rows {
    for column in 0..grid.columns - 1 {
      invariant gaps.size == row * (2 * grid.columns - 1) + column and are_in_place(grid, gaps)

      gaps.push(Gap { first: grid.square_at(row, column), second: grid.square_at(row, column + 1) })
    }

    if row == grid.rows - 1 { break }
    for column in 0..grid.columns {
      invariant gaps.size == row * (2 * grid.columns - 1) + grid.columns - 1 + column
        and are_in_place(grid, gaps)

      gaps.push(Gap { first: grid.square_at(row, column), second: grid.square_at(row + 1, column) })
    }
  }

  proof none_is_missing(grid, gaps)
  Sketch { grid, gaps }
}

pub spec fn Sketch.has_gap_at(self, index: Int, first: Int, second: Int) -> Bool {
  @gaps.get(index) is some(gap) and gap.first == first and gap.second == second
}

pub fn Sketch.gap_right_of(self, row: Int, column: Int) -> Size {
  claim if 0 <= row < @grid.rows and 0 <= column < @grid.columns - 1 {
    @has_gap_at(result, row * @grid.columns + column, row * @grid.columns + column + 1)
  }

  proof gaps_of_square(@grid, row, column)
  row * (2 * @grid.columns - 1) + column
}

pub fn Sketch.gap_below(self, row: Int, column: Int) -> Size {
  claim if 0 <= row < @grid.rows - 1 and 0 <= column < @grid.columns {
    @has_gap_at(result, row * @grid.columns + column, (row + 1) * @grid.columns + column)
  }

  proof gaps_of_square(@grid, row, column)
  @gap_right_of(row, column) + @grid.columns - 1
}

// The indexes of the gaps on a square's sides.
pub fn Sketch.gaps_around(self, square: Size) -> List<Size> {
  proved require @grid.has_square(square)
  claim never panics
  claim every index in result { @gaps.get(index) is some(gap) and gap.touches(square) }
  claim every index, gap in @gaps {
    if gap.touches(square) { result.has(index) }
  }

  (row, column) = (square / @grid.columns, square % @grid.columns)
  var around = List<Size>()
  if row > 0 { around.push(@gap_below(row - 1, column)) }
  if column > 0 { around.push(@gap_right_of(row, column - 1)) }
  if column < @grid.columns - 1 { around.push(@gap_right_of(row, column)) }
  if row < @grid.rows - 1 { around.push(@gap_below(row, column)) }
  around
}

// The indexes of the gaps on a straight run, in the order that it meets them.
pub fn Sketch.gaps_along(self, from: Size, to: Size) -> List<Size> {
  proved require @grid.has_square(from) and @grid.has_square(to) and @grid.are_in_line(from, to)
  claim never panics
  claim every index in result {
    @gaps.get(index) is some(gap) and gap.is_on_run(@grid, from, to)
  }

  claim every index, gap in @gaps {
    if gap.is_on_run(@grid, from, to) { result.has(index) }
  }

  (first, last) = (min(from, to), max(from, to))
  (row, column) = (first / @grid.columns, first % @grid.columns)
  along: List<Size> = if last / @grid.columns == row {
    List.filled_by(last % @grid.columns - column, step => @gap_right_of(row, column + step))
  } else {
    List.filled_by(last / @grid.columns - row, step => @gap_below(row + step, column))
  }

  prove every index, gap in @gaps {
    if gap.is_on_run(@grid, from, to) { along.has(index) }
  } by {
    gap_is_in_run(@grid, gap, first, last)
    prove along.get(
      if last / @grid.columns == row {
        gap.first % @grid.columns - column
      } else {
        gap.first / @grid.columns - row
      }
    ) == index
  }

  if from <= to { along } else { along.reversed() }
}

pub fn Sketch.is_finished(self) -> Bool { @gaps.all(gap => gap.state != :undecided) }

pub fn Sketch.set(edit self, gap_index: Size, state: State) { @gaps[gap_index].state = state }

// Opens the undecided gaps that pass the test, and makes walls of the others.
pub fn Sketch.completed(self, should_open: fn(Gap) -> Bool) -> Sketch {
  gaps = @gaps.map(gap => {
    if gap.state != :undecided { return gap }
    Gap { ..gap, state: if should_open(gap) { :open } else { :wall } }
  })

  Sketch { grid: @grid, gaps }
}

test "the squares that share a side are those that do on paper" {
  sketch = Sketch.blank(Grid { rows: 2, columns: 3 })
  expect sketch.gaps.map(gap => (gap.first, gap.second))
    == [(0, 1), (1, 2), (0, 3), (1, 4), (2, 5), (3, 4), (4, 5)]
}

test "a gap's index leads to the squares on either side of it" {
  sketch = Sketch.blank(Grid { rows: 3, columns: 4 })
  expect sketch.gaps.size == 17
  expect sketch.gaps[sketch.gap_right_of(2, 1)] == Gap { first: 9, second: 10 }
  expect sketch.gaps[sketch.gap_below(1, 3)] == Gap { first: 7, second: 11 }
}
