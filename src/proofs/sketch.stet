// Where each gap is in a sketch's list. The arithmetic of rows and columns is kept in here.
part of sketch

spec fn are_in_place(grid: Grid, gaps: [Gap]) -> Bool {
  every index, gap in gaps {
    gap.first < gap.second < grid.rows * grid.columns
      and grid.are_neighbors(gap.first, gap.second)
      and index == gap_index_between(grid, gap.first, gap.second)
      and gap.state == :undecided
  }
}

proof fn divides_into(row: Int, column: Int, width: Int) {
  require row >= 0, 0 <= column < width
  claim (row * width + column) / width == row and (row * width + column) % width == column
}

proof fn gaps_of_square(grid: Grid, row: Int, column: Int) {
  spec square = row * grid.columns + column
  spec right = row * (2 * grid.columns - 1) + column
  claim if 0 <= row < grid.rows and 0 <= column < grid.columns - 1 {
    0 <= square
      and square + 1 < grid.rows * grid.columns
      and grid.are_neighbors(square, square + 1)
      and gap_index_between(grid, square, square + 1) == right
  }

  claim if 0 <= row < grid.rows - 1 and 0 <= column < grid.columns {
    0 <= square
      and square + grid.columns < grid.rows * grid.columns
      and grid.are_neighbors(square, square + grid.columns)
      and gap_index_between(grid, square, square + grid.columns) == right + grid.columns - 1
  }

  if row < 0 or column < 0 or column >= grid.columns { return }
  divides_into(row, column, grid.columns)
  divides_into(row + 1, column, grid.columns)
  if column < grid.columns - 1 { divides_into(row, column + 1, grid.columns) }
}

spec fn is_right_or_below(grid: Grid, first: Int, second: Int) -> Bool {
  (row, column) = (first / grid.columns, first % grid.columns)
  0 <= row < grid.rows
    and 0 <= column < grid.columns
    and first == row * grid.columns + column
    and if second == first + grid.columns {
      second / grid.columns == row + 1 and second % grid.columns == column and row + 1 < grid.rows
    } else {
      second == first + 1
        and second / grid.columns == row
        and second % grid.columns == column + 1
        and column + 1 < grid.columns
    }
}

proof fn right_or_below(grid: Grid, first: Int, second: Int) {
  require grid.are_neighbors(first, second)
  claim is_right_or_below(grid, first, second)
}

// A gap's index gives back its squares, so no two gaps have the same one.
proof fn index_gives_squares(grid: Grid, first: Int, second: Int) {
  require grid.are_neighbors(first, second)

  spec index = gap_index_between(grid, first, second)
  spec row = index / (2 * grid.columns - 1)
  spec step = index % (2 * grid.columns - 1)
  claim 0 <= index < grid.rows * (2 * grid.columns - 1) - grid.columns
  claim if step < grid.columns - 1 {
    first == row * grid.columns + step and second == first + 1
  } else {
    first == row * grid.columns + step - (grid.columns - 1) and second == first + grid.columns
  }

  right_or_below(grid, first, second)
  if second == first + grid.columns {
    divides_into(
      first / grid.columns,
      first % grid.columns + grid.columns - 1,
      2 * grid.columns - 1,
    )
  } else {
    divides_into(first / grid.columns, first % grid.columns, 2 * grid.columns - 1)
  }
}

proof fn none_is_missing(grid: Grid, gaps: [Gap]) {
  require are_in_place(grid, gaps), gaps.size == grid.rows * (2 * grid.columns - 1) - grid.columns
  claim every first: Size, second: Size {
    if grid.are_neighbors(first, second) {
      gaps.get(gap_index_between(grid, first, second)) is some(gap)
        and gap.first == first
        and gap.second == second
    }
  } by {
    index_gives_squares(grid, first, second)
    gap = gaps[gap_index_between(grid, first, second)]
    index_gives_squares(grid, gap.first, gap.second)
  }
}
