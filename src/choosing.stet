// Deciding one gap at a time.
import ./grid { Grid }
import ./perfect { completes, has_perfect_completion, is_perfect }
import ./sketch { Gap, Sketch, State }
import ./tree { Obstacle }

// What's wanted of the gap between two squares, which are named as they were typed. To choose
// :undecided is to erase what's there.
pub data Choice { first: Text, second: Text, state: State }

pub type NoSuchGap =
  | unknown_square(name: Text, last_name: Text)
  | not_neighbors(first: Text, second: Text)

pub type Refusal = already_wall | already_open | leaves_no_maze(Obstacle)

// The gap is between the two squares that the choice names.
pub spec fn Choice.is_for(self, grid: Grid, gap: Gap) -> Bool {
  (grid.is_name_of(@first, gap.first) and grid.is_name_of(@second, gap.second))
    or (grid.is_name_of(@first, gap.second) and grid.is_name_of(@second, gap.first))
}

// The gap that was named is as it was chosen to be, and nothing else has changed.
pub spec fn Choice.turns(self, before: Sketch, after: Sketch) -> Bool {
  after.grid == before.grid
    and after.gaps.size == before.gaps.size
    and every i, gap in before.gaps {
      after.gaps[i] == if @is_for(before.grid, gap) { Gap { ..gap, state: @state } } else { gap }
    }
}

// Some perfect maze that fits the sketch has the gap in this state.
pub spec fn is_possible(sketch: Sketch, gap_index: Int, state: State) -> Bool {
  any maze: Sketch {
    completes(maze.gaps, sketch.gaps)
      and is_perfect(maze.gaps, sketch.grid.rows * sketch.grid.columns)
      and maze.gaps.get(gap_index)?.state == state
  }
}

// Returns the sketch with the choice made, or fails with a NoSuchGap or a Refusal.
pub fn apply(sketch: Sketch, choice: Choice) -> Sketch {
  // A wall or an opening is only accepted if some perfect maze still fits.
  claim if succeeds and choice.state != :undecided { has_perfect_completion(result) }

  // Nothing that's drawn is lost, except by erasing it.
  claim if succeeds and choice.state != :undecided {
    every i, gap in sketch.gaps { gap.state == :undecided or result.gaps[i] == gap }
  }

  // It changes the gap between the two squares that were named, and no other.
  claim if succeeds { choice.turns(sketch, result) }

  // Two squares that share a side always name a gap, and nothing else does.
  claim (fails NoSuchGap) == not any gap in sketch.gaps { choice.is_for(sketch.grid, gap) }

  // Erasing is never refused, and nor is a wall or an opening that one of the mazes has.
  claim every i, gap in sketch.gaps {
    if choice.is_for(sketch.grid, gap) {
      succeeds == (choice.state == :undecided or is_possible(sketch, i, choice.state))
    }
  }

  // A refusal's reason is true.
  claim if fails Refusal.already_wall {
    any gap in sketch.gaps { choice.is_for(sketch.grid, gap) and gap.state == :wall }
  }

  claim if fails Refusal.already_open {
    any gap in sketch.gaps { choice.is_for(sketch.grid, gap) and gap.state == :open }
  }

  claim if fails Refusal.leaves_no_maze(obstacle) {
    any next: Sketch { choice.turns(sketch, next) and obstacle.is_in(next) }
  }

  // It always answers. The only recursion is over the letters of a column's name.
  claim terminates
  claim never panics except ["deep recursion"]

  decide(sketch, find_gap(sketch, choice.first, choice.second), choice.state)
}

fn find_gap(sketch: Sketch, first: Str, second: Str) -> Size {
  (a, b) = (find_square(sketch, first), find_square(sketch, second))
  sketch.gaps.find_where(gap => gap.joins(a, b))
    else fail NoSuchGap.not_neighbors(sketch.grid.name(a), sketch.grid.name(b))
}

fn find_square(sketch: Sketch, name: Str) -> Size {
  grid = sketch.grid
  grid.square_named(name)
    else fail NoSuchGap.unknown_square(name, grid.name(grid.square_count() - 1))
}

fn decide(sketch: Sketch, gap_index: Size, state: State) -> Sketch {
  require gap_index < sketch.gaps.size

  // A choice changes only its gap.
  claim if succeeds {
    result.grid == sketch.grid
      and result.gaps
        == sketch.gaps.with_item_at(gap_index, Gap { ..sketch.gaps[gap_index], state })
  }

  var next = copy sketch
  next.set(gap_index, state)

  // Erasing is never refused, since a sketch may need it more than once before any maze fits.
  if state == :undecided { return next }

  drawn = sketch.gaps[gap_index].state
  if drawn == :wall and state == :open { fail Refusal.already_wall }
  if drawn == :open and state == :wall { fail Refusal.already_open }
  _ = tree.fit(next) catch obstacle { fail Refusal.leaves_no_maze(obstacle) }
  next
}

pub fn NoSuchGap.describe(self) -> Text {
  match self {
    :unknown_square(name, last_name) => "there's no square {name}, only A1 to {last_name}"
    :not_neighbors(first, second) => "{first} and {second} don't share a side"
  }
}

pub fn Refusal.describe(self) -> Text {
  match self {
    :already_wall => "that gap is already a wall, so erase it first"
    :already_open => "that gap is already open, so erase it first"
    :leaves_no_maze(obstacle) =>
      "with that choice no perfect maze fits, because {obstacle.describe()}"
  }
}
