// Deciding one gap at a time, or all those along a route.
part proofs/choosing

import ./grid { Grid }
import ./perfect { completes, has_perfect_completion, is_perfect }
import ./sketch { Gap, Sketch, State }
import ./tree { Obstacle }

// Squares are named as they were typed.
pub type Choice =
  | gap(first: Text, second: Text, state: State)  // To choose :undecided is to erase what's there.
  | route(corners: List<Text>)                    // Opens the straight runs between the corners.

// What the choice makes of its gaps.
pub spec fn Choice.state(self) -> State {
  match self {
    :gap(_, _, state) => state
    :route(_) => :open
  }
}

pub type NoSuchGap =
  | unknown_square(name: Text, last_name: Text)
  | not_neighbors(first: Text, second: Text)
  | not_a_run(from: Text, to: Text)

pub type Refusal =
  | already_wall
  | already_open
  | crosses_wall(first: Text, second: Text)
  | leaves_no_maze(Obstacle)

// The gap is between the two squares that the choice names, or on a run between two of its corners.
pub spec fn Choice.is_for(self, grid: Grid, gap: Gap) -> Bool {
  match self {
    :gap(first, second, _) => is_named(grid, gap, first, second)
    :route(corners) => any i in 1..corners.size {
      any from: Size, to: Size {
        grid.is_name_of(corners[i - 1], from)
          and grid.is_name_of(corners[i], to)
          and gap.is_on_run(grid, from, to)
      }
    }
  }
}

pub spec fn is_named(grid: Grid, gap: Gap, first: Str, second: Str) -> Bool {
  (grid.is_name_of(first, gap.first) and grid.is_name_of(second, gap.second))
    or (grid.is_name_of(first, gap.second) and grid.is_name_of(second, gap.first))
}

// It names two squares that share a side, or the corners of a route.
pub spec fn Choice.is_on(self, sketch: Sketch) -> Bool {
  match self {
    :gap(first, second, _) => any gap in sketch.gaps { is_named(sketch.grid, gap, first, second) }
    :route(corners) => are_corners_named(sketch.grid, corners)
  }
}

// Each name is of a square, which differs from the one before and shares its row or its column.
pub spec fn are_corners_named(grid: Grid, names: [Text]) -> Bool {
  (every name in names {
    any square: Size { grid.is_name_of(name, square) }
  })
    and every i in 1..names.size {
      every from: Size, to: Size {
        if grid.is_name_of(names[i - 1], from) and grid.is_name_of(names[i], to) {
          from != to and grid.are_in_line(from, to)
        }
      }
    }
}

// The gaps that were named are as they were chosen to be, and nothing else has changed.
pub spec fn Choice.turns(self, before: Sketch, after: Sketch) -> Bool {
  after.grid == before.grid
    and after.gaps.size == before.gaps.size
    and every i, gap in before.gaps {
      after.gaps[i] == if @is_for(before.grid, gap) { Gap { ..gap, state: @state() } } else { gap }
    }
}

// Some perfect maze that fits the sketch has all the gaps that were named as they were chosen to
// be.
pub spec fn Choice.is_possible_in(self, sketch: Sketch) -> Bool {
  any maze: Sketch {
    completes(maze.gaps, sketch.gaps)
      and is_perfect(maze.gaps, sketch.grid.rows * sketch.grid.columns)
      and every i, gap in sketch.gaps {
        if @is_for(sketch.grid, gap) { maze.gaps[i].state == @state() }
      }
  }
}

// Returns the sketch with the choice made, or fails with a NoSuchGap or a Refusal.
pub fn apply(sketch: Sketch, choice: Choice) -> Sketch {
  // A wall or an opening is only accepted if some perfect maze still fits.
  claim if succeeds and choice.state() != :undecided { has_perfect_completion(result) }

  // Nothing that's drawn is lost, except by erasing it.
  claim if succeeds and choice.state() != :undecided {
    every i, gap in sketch.gaps { gap.state == :undecided or result.gaps[i] == gap }
  }

  // It changes all the gaps that were named, and no other.
  claim if succeeds { choice.turns(sketch, result) }

  // Two squares that share a side always name a gap, and corners in line a route. Nothing else
  // does.
  claim (fails NoSuchGap) == not choice.is_on(sketch)

  // Erasing is never refused, and nor is a wall, an opening or a route that one of the mazes has.
  claim if choice.is_on(sketch) {
    succeeds == (choice.state() == :undecided or choice.is_possible_in(sketch))
  }

  // A refusal's reason is true.
  claim if fails Refusal.already_wall {
    any gap in sketch.gaps { choice.is_for(sketch.grid, gap) and gap.state == :wall }
  }

  claim if fails Refusal.already_open {
    any gap in sketch.gaps { choice.is_for(sketch.grid, gap) and gap.state == :open }
  }

  claim if fails Refusal.crosses_wall(first, second) {
    any gap in sketch.gaps {
      choice.is_for(sketch.grid, gap)
        and gap.state == :wall
        and is_named(sketch.grid, gap, first, second)
    }
  }

  claim if fails Refusal.leaves_no_maze(obstacle) {
    any next: Sketch { choice.turns(sketch, next) and obstacle.is_in(next) }
  }

  // It always answers. The only recursion is over the letters of a column's name.
  claim terminates
  claim never panics except ["deep recursion"]

  match choice {
    :gap(first, second, state) => decide(sketch, find_gap(sketch, first, second), state)
    :route(corners) => draw_route(sketch, find_corners(sketch, corners))
  }
}

fn find_gap(sketch: Sketch, first: Str, second: Str) -> Size {
  (a, b) = (find_square(sketch, first), find_square(sketch, second))
  sketch.gaps.find_where(gap => gap.joins(a, b))
    else fail NoSuchGap.not_neighbors(sketch.grid.name(a), sketch.grid.name(b))
}

fn find_corners(sketch: Sketch, names: [Text]) -> List<Size> {
  claim if succeeds {
    are_names_of(sketch.grid, names, result) and are_corners(sketch.grid, result)
  }

  claim succeeds == are_corners_named(sketch.grid, names)

  grid = sketch.grid
  var corners = List<Size>()
  for done, name in names {
    invariant are_names_of(grid, names[..done], corners) and are_corners(grid, corners)

    to = find_square(sketch, name)
    if corners.last() is some(from) and (from == to or not grid.are_in_line(from, to)) {
      fail NoSuchGap.not_a_run(grid.name(from), grid.name(to))
    }

    corners.push(to)
  }

  corners
}

fn find_square(sketch: Sketch, name: Str) -> Size {
  grid = sketch.grid
  grid.square_named(name)
    else fail NoSuchGap.unknown_square(name, grid.name(grid.square_count() - 1))
}

fn decide(sketch: Sketch, gap_index: Size, state: State) -> Sketch {
  require gap_index < sketch.gaps.size

  // A choice changes only its gap.
  claim if succeeds {
    result.grid == sketch.grid
      and result.gaps
        == sketch.gaps.with_item_at(gap_index, Gap { ..sketch.gaps[gap_index], state })
  }

  var next = copy sketch
  next.set(gap_index, state)

  // Erasing is never refused, since a sketch may need it more than once before any maze fits.
  if state == :undecided { return next }

  drawn = sketch.gaps[gap_index].state
  if drawn == :wall and state == :open { fail Refusal.already_wall }
  if drawn == :open and state == :wall { fail Refusal.already_open }
  _ = tree.fit(next) catch obstacle { fail Refusal.leaves_no_maze(obstacle) }
  next
}

fn draw_route(sketch: Sketch, corners: [Size]) -> Sketch {
  proved require are_corners(sketch.grid, corners)
  claim never panics except ["deep recursion"]
  claim if succeeds {
    opens_route(sketch, result, corners) and has_perfect_completion(result)
  }

  claim if succeeds { misses_walls(sketch, corners) }
  claim if fails reason {
    match reason {
      :crosses_wall(first, second) => any gap in sketch.gaps {
        is_on_route(sketch.grid, gap, corners)
          and gap.state == :wall
          and is_named(sketch.grid, gap, first, second)
      }
      :leaves_no_maze(obstacle) => any next: Sketch {
        opens_route(sketch, next, corners)
          and obstacle.is_in(next)
          and not has_perfect_completion(next)
      }
      else => false
    }
  }

  var next = copy sketch
  for i in 1..corners.size {
    invariant opens_route(sketch, next, corners.first_items(i))
      and misses_walls(sketch, corners.first_items(i))

    open_run(edit next, corners[i - 1], corners[i])
  }

  _ = tree.fit(next) catch obstacle { fail Refusal.leaves_no_maze(obstacle) }
  next
}

fn open_run(edit sketch: Sketch, from: Size, to: Size) {
  proved require sketch.grid.has_square(from)
    and sketch.grid.has_square(to)
    and sketch.grid.are_in_line(from, to)
  claim never panics except ["deep recursion"]
  claim if succeeds {
    sketch.grid == (old sketch).grid
      and sketch.gaps.size == (old sketch).gaps.size
      and every i, gap in (old sketch).gaps {
        if gap.is_on_run(sketch.grid, from, to) {
          gap.state != :wall and sketch.gaps[i] == Gap { ..gap, state: :open }
        } else {
          sketch.gaps[i] == gap
        }
      }
  }

  claim if fails reason {
    reason is :crosses_wall(first, second) and any gap in (old sketch).gaps {
      gap.is_on_run((old sketch).grid, from, to)
        and gap.state == :wall
        and is_named((old sketch).grid, gap, first, second)
    }
  }

  along = sketch.gaps_along(from, to)
  for done, index in along {
    invariant every i, gap in (old sketch).gaps {
      if along[..done].has(i) {
        gap.state != :wall and sketch.gaps[i] == Gap { ..gap, state: :open }
      } else {
        sketch.gaps[i] == gap
      }
    }

    gap = sketch.gaps[index]
    if gap.state == :wall {
      fail Refusal.crosses_wall(sketch.grid.name(gap.first), sketch.grid.name(gap.second))
    }

    sketch.set(index, :open)
  }
}

pub fn NoSuchGap.describe(self) -> Text {
  match self {
    :unknown_square(name, last_name) => "there's no square {name}, only A1 to {last_name}"
    :not_neighbors(first, second) => "{first} and {second} don't share a side"
    :not_a_run(from, to) =>
      "a route goes straight to another square in its row or column, so not from {from} to {to}"
  }
}

pub fn Refusal.describe(self) -> Text { "refused: {@reason()}" }

fn Refusal.reason(self) -> Text {
  match self {
    :already_wall => "that gap is already a wall, so erase it first"
    :already_open => "that gap is already open, so erase it first"
    :crosses_wall(first, second) =>
      "the route crosses the wall between {first} and {second}, so erase it first"
    :leaves_no_maze(obstacle) => "with that choice {obstacle.describe()}"
  }
}
