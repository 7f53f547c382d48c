// Why a route with no detour is in every maze that fits.
part of solving

// It's the route between its own ends in one of the mazes.
spec fn is_candidate(sketch: Sketch, route: [Int]) -> Bool {
  route.size > 0
    and (every square in route { sketch.grid.has_square(square) })
    and is_route_in_some_maze(sketch, route, route[0], route[route.size - 1])
}

// Each square has a place, and those on the route have their own.
spec fn are_places_on(sketch: Sketch, route: [Int], places: [Int]) -> Bool {
  places.size == sketch.grid.rows * sketch.grid.columns
    and (every place in places { place < route.size })
    and every place, square in route { places.get(square) == place }
}

spec fn are_last_undecided(sketch: Sketch, route: [Int], latest: [Int]) -> Bool {
  latest.size <= route.size and every place, last in latest {
    0 <= last <= place
      and (last == 0 or not has_opening(sketch.gaps, route[last - 1], route[last]))
      and every later in last + 1..place + 1 {
        has_opening(sketch.gaps, route[later - 1], route[later])
      }
  }
}

spec fn is_detour(gap: Gap, route: [Int], places: [Int], last_undecided: [Int]) -> Bool {
  a = places.get(gap.first) else return false
  b = places.get(gap.second) else return false
  last = last_undecided.get(max(a, b)) else return false
  gap.state != :wall and last > min(a, b) and not is_step(gap, route, max(a, b))
}

// The route enters this place through the gap.
spec fn is_step(gap: Gap, route: [Int], place: Int) -> Bool {
  1 <= place < route.size
    and ((gap.first == route[place - 1] and gap.second == route[place])
      or (gap.first == route[place] and gap.second == route[place - 1]))
}

// No opening leads from a square whose place is below the limit to one whose place isn't.
spec fn is_split_at(maze: [Gap], places: [Int], limit: Int) -> Bool {
  every gap in maze {
    gap.second < places.size
      and gap.first < places.size
      and if gap.state == :open { (places[gap.first] < limit) == (places[gap.second] < limit) }
  }
}

proof fn route_stays_on_its_side(
  maze: [Gap],
  places: [Int],
  limit: Int,
  squares: [Int],
  from: Int,
  to: Int,
  i: Int,
) {
  require is_split_at(maze, places, limit), is_route(maze, squares, from, to)
  require 0 <= from < places.size, 0 <= i < squares.size
  decreases i
  claim 0 <= squares[i] < places.size and (places[squares[i]] < limit) == (places[from] < limit)

  if i > 0 {
    route_stays_on_its_side(maze, places, limit, squares, from, to, i - 1)
  }
}

proof fn perfect_maze_is_not_split(maze: [Gap], places: [Int], limit: Int, from: Int, to: Int) {
  require is_perfect(maze, places.size), 0 <= from < places.size, 0 <= to < places.size
  require places[from] < limit <= places[to]
  claim not is_split_at(maze, places, limit)

  prove every route: Route {
    if is_route(maze, route.squares, from, to) and is_split_at(maze, places, limit) {
      places[to] < limit
    }
  } by {
    route_stays_on_its_side(maze, places, limit, route.squares, from, to, route.squares.size - 1)
  }
}

// An undecided step is the only way from the places before it to the rest, so every maze opens it.
proof fn route_without_detour_is_decided(
  sketch: Sketch,
  route: [Int],
  places: [Int],
  last_undecided: [Int],
) {
  require is_candidate(sketch, route), are_places_on(sketch, route, places)
  require last_undecided.size == route.size, are_last_undecided(sketch, route, last_undecided)
  require every gap in sketch.gaps { not is_detour(gap, route, places, last_undecided) }
  claim is_route_in_every_maze(sketch, route, route[0], route[route.size - 1])
  claim is_decided(sketch, route[0], route[route.size - 1])

  prove every maze: Sketch, place: Int {
    if completes(maze.gaps, sketch.gaps)
        and is_perfect(maze.gaps, places.size)
        and 1 <= place < route.size {
      has_opening(maze.gaps, route[place - 1], route[place])
    }
  } by {
    if not has_opening(maze.gaps, route[place - 1], route[place]) {
      prove not has_opening(sketch.gaps, route[place - 1], route[place])

      // With a wall at this step, no opening would join the earlier places to the later ones.
      prove is_split_at(maze.gaps, places, place)
      perfect_maze_is_not_split(maze.gaps, places, place, route[place - 1], route[place])
    }
  }
}

// A route that every maze had would have to be this one, since one maze has no other.
proof fn other_maze_leaves_route_undecided(sketch: Sketch, route: [Int], maze: Sketch) {
  require is_candidate(sketch, route)

  spec from = route[0]
  spec to = route[route.size - 1]

  require not is_route(maze.gaps, route, from, to)
  require completes(maze.gaps, sketch.gaps),
    is_perfect(maze.gaps, sketch.grid.rows * sketch.grid.columns)

  claim not is_decided(sketch, from, to)

  prove every other: Route {
    if is_route_in_every_maze(sketch, other.squares, from, to) {
      other.squares == Route { squares: route }.squares
    }
  }
}
