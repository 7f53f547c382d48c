// A slow model, written from the words of SPEC.md. It only uses the program's code to hold a
// sketch.
import ./sketch { Sketch, State }

fn count_routes(maze: Sketch, from: Int, to: Int, edit visited: List<Int>) -> Int {
  if from == to { return 1 }
  var routes = 0
  visited.push(from)
  for gap in maze.gaps {
    if gap.state != :open or (gap.first != from and gap.second != from) { continue }
    next = gap.first + gap.second - from
    if not visited.has(next) { routes += count_routes(maze, next, to, edit visited) }
  }

  _ = visited.pop()
  routes
}

// "A perfect maze has exactly one route between any two squares."
pub fn is_perfect(maze: Sketch) -> Bool {
  var visited = List<Int>()
  for to in 0..maze.grid.rows * maze.grid.columns {
    for from in 0..to {
      if count_routes(maze, from, to, edit visited) != 1 { return false }
    }
  }

  true
}

// The squares of a perfect maze's route, including both ends.
pub fn route(maze: Sketch, from: Int, to: Int) -> List<Int> {
  var trails: List<List<Int>> = [[from]]
  while trails.pop() is some(trail) {
    at = trail[trail.size - 1]
    if at == to { return trail }
    for gap in maze.gaps {
      if gap.state != :open or (gap.first != at and gap.second != at) { continue }
      next = gap.first + gap.second - at
      if not trail.has(next) { trails.push(trail + [next]) }
    }
  }

  panic("a perfect maze has a route")
}

// Tries every way of deciding the undecided gaps.
pub fn completions(sketch: Sketch) -> List<Sketch> {
  index = sketch.gaps.find_where(gap => gap.state == :undecided) else {
    return if is_perfect(sketch) { [sketch] } else { [] }
  }

  completions(changed(sketch, index, :wall)) + completions(changed(sketch, index, :open))
}

// Walks from corner to corner, a square at a time, and returns the indexes of the gaps on the way.
pub fn gaps_crossed(sketch: Sketch, corners: [Int]) -> List<Int> {
  columns = sketch.grid.columns
  var crossed = List<Int>(), at = corners[0]
  for corner in corners {
    while at != corner {
      next = at + (corner - at).sign() * if corner / columns == at / columns { 1 } else { columns }
      index =
        sketch.gaps.find_where(gap => gap.first == min(at, next) and gap.second == max(at, next))
      crossed.push(index else panic("the corners are in line"))
      at = next
    }
  }

  crossed
}

// Draws each undecided gap the way that at least this percent of the sketch's mazes have it.
pub fn settled(sketch: Sketch, mazes: [Sketch], percent: Int) -> Sketch {
  var next = copy sketch
  for index, gap in sketch.gaps {
    for state in [State.open, State.wall] {
      count = mazes.count(maze => maze.gaps[index].state == state)
      if gap.state == :undecided and 100 * count >= percent * mazes.size { next.set(index, state) }
    }
  }

  next
}

// The maze has all of the sketch's walls and openings.
pub fn fits(maze: Sketch, sketch: Sketch) -> Bool {
  for index, gap in sketch.gaps {
    if gap.state != :undecided and maze.gaps[index] != gap { return false }
  }

  true
}

pub fn changed(take sketch: Sketch, index: Int, state: State) -> Sketch {
  sketch.set(index, state)
  sketch
}
