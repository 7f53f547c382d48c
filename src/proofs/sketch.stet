// Where each gap is in a sketch's list. The arithmetic of rows and columns is kept in here.
part of sketch

spec fn are_in_place(grid: Grid, gaps: [Gap]) -> Bool {
  every index, gap in gaps {
    gap.first < gap.second < grid.rows * grid.columns
      and grid.are_neighbors(gap.first, gap.second)
      and index == gap_index_between(grid, gap.first, gap.second)
      and gap.state == :undecided
  }
}

proof fn gaps_of_square(grid: Grid, row: Int, column: Int) {
  spec square = row * grid.columns + column
  spec right = row * (2 * grid.columns - 1) + column
  claim if 0 <= row < grid.rows and 0 <= column < grid.columns - 1 {
    0 <= square
      and square + 1 < grid.rows * grid.columns
      and grid.are_neighbors(square, square + 1)
      and gap_index_between(grid, square, square + 1) == right
  }

  claim if 0 <= row < grid.rows - 1 and 0 <= column < grid.columns {
    0 <= square
      and square + grid.columns < grid.rows * grid.columns
      and grid.are_neighbors(square, square + grid.columns)
      and gap_index_between(grid, square, square + grid.columns) == right + grid.columns - 1
  }
}

// Different pairs of neighbors have different indexes, so a list of this size has every pair.
proof fn none_is_missing(grid: Grid, gaps: [Gap]) {
  require are_in_place(grid, gaps), gaps.size == grid.rows * (2 * grid.columns - 1) - grid.columns
  claim every first: Size, second: Size {
    if grid.are_neighbors(first, second) {
      gaps.get(gap_index_between(grid, first, second)) is some(gap)
        and gap.first == first
        and gap.second == second
    }
  }
}

proof fn gap_is_in_run(grid: Grid, gap: Gap, first: Size, last: Size) {
  require grid.are_neighbors(gap.first, gap.second), first <= last, grid.are_in_line(first, last)
  require gap.is_on_run(grid, first, last)

  spec row = gap.first / grid.columns
  spec column = gap.first % grid.columns
  spec right = row * (2 * grid.columns - 1) + column
  claim if first / grid.columns == last / grid.columns {
    row == first / grid.columns
      and first % grid.columns <= column < last % grid.columns
      and gap_index_between(grid, gap.first, gap.second) == right
  } else {
    column == first % grid.columns
      and first / grid.columns <= row < last / grid.columns
      and gap_index_between(grid, gap.first, gap.second) == right + grid.columns - 1
  }
}
