// Picks one of the mazes that fit a sketch, each as likely as any other.
import big { Integer }
import ./perfect {
  Route, completes, has_exactly_one_route, has_perfect_completion, is_at_least_apart, is_perfect,
  is_route, is_route_in_every_maze, is_route_in_some_maze,
}
import ./rooms { Link, Rooms }
import ./sketch { Sketch }
import ./solving { Ends }
import ./tree { Obstacle }

// Why no maze with a long enough route was picked. After giving up, there may still be one.
pub type TooShort = decided(length: Size) | gave_up(longest: Size)

const most_tries = 10_000

// `random_below(n)` has to give each number from 0 to n - 1 the same chance. If no maze fits, this
// fails with the Obstacle that says why.
pub fn finish(sketch: Sketch, random_below: fn(Int) -> Int) -> Sketch {
  // A finished maze keeps every wall and opening that was drawn.
  claim if succeeds {
    result.grid == sketch.grid and completes(result.gaps, sketch.gaps)
  }

  // It has exactly one route between any two squares.
  claim if succeeds {
    is_perfect(result.gaps, sketch.grid.rows * sketch.grid.columns)
  }

  // It's only refused if no perfect maze fits, and then for a reason that's true.
  claim fails == not has_perfect_completion(sketch)
  claim if fails obstacle { obstacle.is_in(sketch) }

  pick(sketch, Rooms.of_sketch(sketch), random_below)
}

// The rooms have to be the sketch's own.
fn pick(sketch: Sketch, rooms: Rooms, random_below: fn(Int) -> Int) -> Sketch {
  links = random_spanning_tree(rooms, random_below)
  chosen = Set.of(links.map(link => sketch.gaps[link.gap_index]))
  maze = sketch.completed(gap => chosen.has(gap))

  // Nothing is left to decide, so this only checks the maze, and gives it back.
  tree.fit(maze) catch _ { panic("a spanning tree of the rooms makes a perfect maze") }
}

// Picks a maze whose route has at least this many squares, or fails with an Obstacle or TooShort.
// Each try starts afresh, since lengthening a maze that fell short would favor some over others.
pub fn finish_at_least(
  sketch: Sketch,
  ends: Ends,
  least: Integer,
  random_below: fn(Int) -> Int,
) -> Sketch {
  claim if succeeds {
    result.grid == sketch.grid
      and completes(result.gaps, sketch.gaps)
      and is_perfect(result.gaps, sketch.grid.rows * sketch.grid.columns)
  }

  // The route is never too short.
  claim if succeeds {
    is_at_least_apart(result.gaps, ends.start, ends.end, least.value())
  }

  // A refusal's reason is true, and it only gives up once all of its tries have been made.
  claim (fails Obstacle) == not has_perfect_completion(sketch)
  claim if fails Obstacle(obstacle) { obstacle.is_in(sketch) }
  claim if fails TooShort.decided(length) {
    length < least.value() and any route: Route {
      route.squares.size == length
        and is_route_in_every_maze(sketch, route.squares, ends.start, ends.end)
    }
  }

  claim if fails TooShort.gave_up(longest) { longest < least.value() and pick.calls.size == 10_000 }

  if solving.decided_route(sketch, ends) is some(route) and is_short(route.size, least) {
    fail TooShort.decided(route.size)
  }

  rooms = Rooms.of_sketch(sketch)
  var longest: Size = 0
  for tries in 0..most_tries {
    invariant pick.calls.size == tries and (tries == 0 or longest < least.value())
    invariant tries > 0 or longest == 0

    maze = pick(sketch, rooms, random_below)
    length = route_length(maze, ends)
    if not is_short(length, least) { return maze }
    longest = max(longest, length)
  }

  fail TooShort.gave_up(longest)
}

fn route_length(maze: Sketch, ends: Ends) -> Size {
  proved require completes(maze.gaps, maze.gaps)
    and is_perfect(maze.gaps, maze.grid.rows * maze.grid.columns)
  claim succeeds and every other: Route {
    if is_route(maze.gaps, other.squares, ends.start, ends.end) { other.squares.size == result }
  }

  tree.route(maze, ends.start, ends.end).size
}

fn is_short(length: Size, least: Integer) -> Bool { Integer.from_int(length).compare(least) < 0 }

pub fn TooShort.describe(self) -> Text {
  match self {
    :decided(length) => "the route is already decided, and has only {length.with_commas()} squares"
    :gave_up(longest) => {
      tries = most_tries.with_commas()
      "gave up after {tries} tries, in which the longest route had {longest.with_commas()} squares"
    }
  }
}

// Wilson's algorithm. The better-known ways to make a maze, such as a depth-first search or
// opening gaps in a shuffled order, favor some mazes over others.
fn random_spanning_tree(rooms: Rooms, random_below: fn(Int) -> Int) -> List<Link> {
  var links_at = List.filled(rooms.count, List<Link>())
  for link in rooms.links {
    links_at[link.low].push(link)
    links_at[link.high].push(link)
  }

  var chosen = List<Link>(), last_exits = List.filled(rooms.count, 0)
  var is_joined = List.filled_by(rooms.count, room => room == 0)
  for start in 0..rooms.count {
    // Wander until the tree is met. Keeping only the last exit from each room erases the loops.
    var room = start
    while not is_joined[room] {
      last_exits[room] = random_below(links_at[room].size)
      room = links_at[room][last_exits[room]].other_end(room)
    }

    room = start
    while not is_joined[room] {
      link = links_at[room][last_exits[room]]
      chosen.push(link)
      is_joined[room] = true
      room = link.other_end(room)
    }
  }

  chosen
}
