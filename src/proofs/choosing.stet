// A route in terms of its corners' squares, once their names have been looked up.
part of choosing

// Each name is that of its own square, and of no other.
spec fn are_names_of(grid: Grid, names: [Text], squares: [Size]) -> Bool {
  names.size == squares.size and every i in 0..names.size {
    grid.is_name_of(names[i], squares[i]) and every other: Size {
      if grid.is_name_of(names[i], other) { other == squares[i] }
    }
  }
}

spec fn are_corners(grid: Grid, squares: [Size]) -> Bool {
  (every square in squares { grid.has_square(square) }) and every i in 1..squares.size {
    squares[i - 1] != squares[i] and grid.are_in_line(squares[i - 1], squares[i])
  }
}

spec fn is_on_route(grid: Grid, gap: Gap, corners: [Size]) -> Bool {
  any i in 1..corners.size { gap.is_on_run(grid, corners[i - 1], corners[i]) }
}

spec fn misses_walls(sketch: Sketch, corners: [Size]) -> Bool {
  every gap in sketch.gaps {
    if is_on_route(sketch.grid, gap, corners) { gap.state != :wall }
  }
}

spec fn opens_route(before: Sketch, after: Sketch, corners: [Size]) -> Bool {
  after.grid == before.grid
    and after.gaps.size == before.gaps.size
    and every i, gap in before.gaps {
      after.gaps[i]
        == if is_on_route(before.grid, gap, corners) { Gap { ..gap, state: :open } } else { gap }
    }
}
