// What it means for a maze to be perfect, to complete a sketch, and for a sketch to have a loop or
// a part that's walled off. Only claims use these.
import ./sketch { Gap, Sketch }

pub spec data Route { squares: List<Int> }

pub spec fn has_opening(gaps: [Gap], a: Int, b: Int) -> Bool {
  any gap in gaps {
    gap.state == :open
      and ((gap.first == a and gap.second == b) or (gap.first == b and gap.second == a))
  }
}

// A route goes from square to square through openings, and never visits one twice.
pub spec fn is_route(gaps: [Gap], squares: [Int], from: Int, to: Int) -> Bool {
  squares.size > 0
    and squares[0] == from
    and squares[squares.size - 1] == to
    and every i in 1..squares.size { has_opening(gaps, squares[i - 1], squares[i]) }
    and every i in 0..squares.size {
      every j in 0..i { squares[i] != squares[j] }
    }
}

pub spec fn has_exactly_one_route(gaps: [Gap], from: Int, to: Int) -> Bool {
  any route: Route {
    is_route(gaps, route.squares, from, to) and every other: Route {
      if is_route(gaps, other.squares, from, to) { other.squares == route.squares }
    }
  }
}

pub spec fn is_perfect(gaps: [Gap], square_count: Int) -> Bool {
  every from in 0..square_count {
    every to in 0..square_count { has_exactly_one_route(gaps, from, to) }
  }
}

// No route between the two squares has fewer squares than this, counting both ends.
pub spec fn is_at_least_apart(gaps: [Gap], from: Int, to: Int, least: Int) -> Bool {
  every route: Route {
    if is_route(gaps, route.squares, from, to) { route.squares.size >= least }
  }
}

// The maze decides each of the sketch's gaps, and keeps its walls and openings.
pub spec fn completes(maze: [Gap], sketch: [Gap]) -> Bool {
  maze.size == sketch.size and every i in 0..sketch.size {
    maze[i].first == sketch[i].first
      and maze[i].second == sketch[i].second
      and maze[i].state != :undecided
      and (sketch[i].state == :undecided or maze[i].state == sketch[i].state)
  }
}

pub spec fn has_perfect_completion(sketch: Sketch) -> Bool {
  any maze: Sketch {
    completes(maze.gaps, sketch.gaps)
      and is_perfect(maze.gaps, sketch.grid.rows * sketch.grid.columns)
  }
}

pub spec fn is_route_in_some_maze(sketch: Sketch, squares: [Int], from: Int, to: Int) -> Bool {
  any maze: Sketch {
    completes(maze.gaps, sketch.gaps)
      and is_perfect(maze.gaps, sketch.grid.rows * sketch.grid.columns)
      and is_route(maze.gaps, squares, from, to)
  }
}

pub spec fn is_route_in_every_maze(sketch: Sketch, squares: [Int], from: Int, to: Int) -> Bool {
  every maze: Sketch {
    if completes(maze.gaps, sketch.gaps)
        and is_perfect(maze.gaps, sketch.grid.rows * sketch.grid.columns) {
      is_route(maze.gaps, squares, from, to)
    }
  }
}

// Every perfect maze that fits has the same route between the two squares.
pub spec fn is_decided(sketch: Sketch, from: Int, to: Int) -> Bool {
  any route: Route { is_route_in_every_maze(sketch, route.squares, from, to) }
}

// Openings lead through three or more different squares in turn, and back to the first.
pub spec fn is_ring(gaps: [Gap], squares: [Int]) -> Bool {
  squares.size >= 3
    and is_route(gaps, squares, squares[0], squares[squares.size - 1])
    and has_opening(gaps, squares[squares.size - 1], squares[0])
}

// These are some of the squares but not all, and every gap between them and the others is a wall.
pub spec fn is_cut_off(sketch: Sketch, squares: [Int]) -> Bool {
  squares.size > 0
    and (every square in squares { sketch.grid.has_square(square) })
    and (any other in 0..sketch.grid.rows * sketch.grid.columns { not squares.has(other) })
    and every gap in sketch.gaps {
      if squares.has(gap.first) != squares.has(gap.second) { gap.state == :wall }
    }
}
