// Deciding one gap at a time.
import ./perfect { has_perfect_completion }
import ./sketch { Gap, Sketch, State }
import ./tree { Obstacle }

// What's wanted of the gap between two squares, which are named as they were typed. To choose
// :undecided is to erase what's there.
pub data Choice { first: Text, second: Text, state: State }

pub type NoSuchGap =
  | unknown_square(name: Text, last_name: Text)
  | not_neighbors(first: Text, second: Text)

pub type Refusal = already_wall | already_open | leaves_no_maze(Obstacle)

// Returns the sketch with the choice made, or fails with a NoSuchGap or a Refusal.
pub fn apply(sketch: Sketch, choice: Choice) -> Sketch {
  // A wall or an opening is only accepted if some perfect maze still fits.
  claim if succeeds and choice.state != :undecided { has_perfect_completion(result) }

  // Nothing that's drawn is lost, except by erasing it.
  claim if succeeds and choice.state != :undecided {
    every i, gap in sketch.gaps { gap.state == :undecided or result.gaps[i] == gap }
  }

  decide(sketch, find_gap(sketch, choice.first, choice.second), choice.state)
}

fn find_gap(sketch: Sketch, first: Str, second: Str) -> Size {
  (a, b) = (find_square(sketch, first), find_square(sketch, second))
  sketch.gaps.find_where(gap => gap.joins(a, b))
    else fail NoSuchGap.not_neighbors(sketch.grid.name(a), sketch.grid.name(b))
}

fn find_square(sketch: Sketch, name: Str) -> Size {
  grid = sketch.grid
  grid.square_named(name)
    else fail NoSuchGap.unknown_square(name, grid.name(grid.square_count() - 1))
}

fn decide(sketch: Sketch, gap_index: Size, state: State) -> Sketch {
  require gap_index < sketch.gaps.size

  // A choice changes only its gap.
  claim if succeeds {
    result.grid == sketch.grid
      and result.gaps
        == sketch.gaps.with_item_at(gap_index, Gap { ..sketch.gaps[gap_index], state })
  }

  var next = copy sketch
  next.set(gap_index, state)

  // Erasing is never refused, since a sketch may need it more than once before any maze fits.
  if state == :undecided { return next }

  drawn = sketch.gaps[gap_index].state
  if drawn == :wall and state == :open { fail Refusal.already_wall }
  if drawn == :open and state == :wall { fail Refusal.already_open }
  _ = tree.fit(next) catch obstacle { fail Refusal.leaves_no_maze(obstacle) }
  next
}

pub fn NoSuchGap.describe(self) -> Text {
  match self {
    :unknown_square(name, last_name) => "there's no square {name}, only A1 to {last_name}"
    :not_neighbors(first, second) => "{first} and {second} don't share a side"
  }
}

pub fn Refusal.describe(self) -> Text {
  match self {
    :already_wall => "that gap is already a wall, so erase it first"
    :already_open => "that gap is already open, so erase it first"
    :leaves_no_maze(obstacle) =>
      "with that choice no perfect maze fits, because {obstacle.describe()}"
  }
}
