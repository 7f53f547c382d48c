// Picks one of the mazes that fit a sketch, each as likely as any other.
import big { Integer }
import ./gap_graph { Edge, GapGraph, hub }
import ./perfect {
  Route, completes, has_exactly_one_route, has_perfect_completion, is_at_least_apart, is_perfect,
  is_route, is_route_in_every_maze, is_route_in_some_maze,
}
import ./sketch { Sketch }
import ./solving { Ends }
import ./tree { Obstacle }

// Why no maze with a long enough route was picked. After giving up, there may still be one.
pub type TooShort = decided(length: Size) | gave_up(longest: Size)

const most_tries = 10_000

// `random_below(n)` has to give each number from 0 to n - 1 the same chance. If no maze fits, this
// fails with the Obstacle that says why.
pub fn finish(sketch: Sketch, random_below: fn(Int) -> Int) -> Sketch {
  // A finished maze keeps every wall and opening that was drawn.
  claim if succeeds {
    result.grid == sketch.grid and completes(result.gaps, sketch.gaps)
  }

  // It has exactly one route between any two squares.
  claim if succeeds {
    is_perfect(result.gaps, sketch.grid.rows * sketch.grid.columns)
  }

  // It's only refused if no perfect maze fits, and then for a reason that's true.
  claim fails == not has_perfect_completion(sketch)
  claim if fails obstacle { obstacle.is_in(sketch) }

  pick(GapGraph.of_sketch(sketch), random_below)
}

fn pick(graph: GapGraph, random_below: fn(Int) -> Int) -> Sketch {
  sketch = graph.sketch
  edges = random_spanning_tree(graph, random_below)
  chosen = Set.of(edges.map(edge => sketch.gaps[edge.gap_index]))
  maze = sketch.completed(gap => chosen.has(gap))

  // Nothing is left to decide, so this only checks the maze, and gives it back.
  tree.fit(maze) catch _ { panic("a spanning tree of the graph makes a perfect maze") }
}

// Picks a maze whose route has at least this many squares, or fails with an Obstacle or TooShort.
// Each try starts afresh, since lengthening a maze that fell short would favor some over others.
pub fn finish_at_least(
  sketch: Sketch,
  ends: Ends,
  least: Integer,
  random_below: fn(Int) -> Int,
) -> Sketch {
  claim if succeeds {
    result.grid == sketch.grid
      and completes(result.gaps, sketch.gaps)
      and is_perfect(result.gaps, sketch.grid.rows * sketch.grid.columns)
  }

  // The route is never too short.
  claim if succeeds {
    is_at_least_apart(result.gaps, ends.start, ends.end, least.value())
  }

  // A refusal's reason is true, and it only gives up once all of its tries have been made.
  claim (fails Obstacle) == not has_perfect_completion(sketch)
  claim if fails Obstacle(obstacle) { obstacle.is_in(sketch) }
  claim if fails TooShort.decided(length) {
    length < least.value() and any route: Route {
      route.squares.size == length
        and is_route_in_every_maze(sketch, route.squares, ends.start, ends.end)
    }
  }

  claim if fails TooShort.gave_up(longest) { longest < least.value() and pick.calls.size == 10_000 }

  if solving.decided_route(sketch, ends) is some(route) and is_short(route.size, least) {
    fail TooShort.decided(route.size)
  }

  graph = GapGraph.of_sketch(sketch)
  var longest: Size = 0
  for tries in 0..most_tries {
    invariant pick.calls.size == tries and (tries == 0 or longest < least.value())
    invariant tries > 0 or longest == 0

    maze = pick(graph, random_below)
    length = route_length(maze, ends)
    if not is_short(length, least) { return maze }
    longest = max(longest, length)
  }

  fail TooShort.gave_up(longest)
}

// `tree.route` gives the route in some maze that fits. A finished maze is the only one that fits
// itself, so that's its own route.
fn route_length(maze: Sketch, ends: Ends) -> Size {
  proved require maze.is_finished() and is_perfect(maze.gaps, maze.grid.rows * maze.grid.columns)
  claim succeeds and every other: Route {
    if is_route(maze.gaps, other.squares, ends.start, ends.end) { other.squares.size == result }
  }

  tree.route(maze, ends.start, ends.end).size
}

fn is_short(length: Size, least: Integer) -> Bool { Integer.from_int(length).compare(least) < 0 }

pub fn TooShort.describe(self) -> Text {
  match self {
    :decided(length) => "the route is already decided, and has only {length.with_commas()} squares"
    :gave_up(longest) => {
      tries = most_tries.with_commas()
      "gave up after {tries} tries, in which the longest route had {longest.with_commas()} squares"
    }
  }
}

// Wilson's algorithm. The better-known ways to make a maze, such as a depth-first search or
// opening gaps in a shuffled order, favor some mazes over others.
fn random_spanning_tree(graph: GapGraph, random_below: fn(Int) -> Int) -> List<Edge> {
  var edges_at = List.filled(graph.node_count, List<Edge>())
  for edge in graph.edges {
    edges_at[edge.low].push(edge)
    edges_at[edge.high].push(edge)
  }

  var chosen = List<Edge>(), last_exits = List.filled(graph.node_count, 0)
  var is_joined = List.filled_by(graph.node_count, node => node == hub)
  for start in 0..graph.node_count {
    // Wander until the tree is met. Keeping only the last exit from each node erases the loops.
    var node = start
    while not is_joined[node] {
      last_exits[node] = random_below(edges_at[node].size)
      node = edges_at[node][last_exits[node]].other_end(node)
    }

    node = start
    while not is_joined[node] {
      edge = edges_at[node][last_exits[node]]
      chosen.push(edge)
      is_joined[node] = true
      node = edge.other_end(node)
    }
  }

  chosen
}
