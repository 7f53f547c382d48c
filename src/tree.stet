// Finds one way to make a sketch into a perfect maze, or the reason that there's none.
part proofs/tree, proofs/obstacles

import ./grid { Grid }
import ./perfect {
  Route, completes, has_exactly_one_route, has_opening, has_perfect_completion, is_cut_off,
  is_perfect, is_ring, is_route, is_route_in_some_maze,
}
import ./sketch { Gap, Sketch }

// A perfect maze, seen from its root, which is square 0. A square's parent is the next one on its
// route to the root, and its depth is that route's length. The root is its own parent.
data Tree {
  parents: List<Size>,
  depths: List<Int>,
  // Squares that are joined by openings make a room. This has, for each square, the square of its
  // room that was reached first.
  entrances: ProofOnly<List<Size>>,
}

// Why no maze fits a sketch.
pub data Obstacle { kind: ObstacleKind, squares: List<Size>, grid: Grid }

pub type ObstacleKind =
  | ring     // Openings lead through the squares in turn, and back to the first.
  | cut_off  // Walls separate the squares from all the others.

// The obstacle can be found on the paper, just as its description says.
pub spec fn Obstacle.is_in(self, sketch: Sketch) -> Bool {
  @grid == sketch.grid and match @kind {
    :ring => is_ring(sketch.gaps, @squares)
    :cut_off => is_cut_off(sketch, @squares)
  }
}

const unreached = -1
const most_squares_named = 8

// Returns some perfect completion of the sketch, always the same one, or fails with an Obstacle.
pub fn fit(sketch: Sketch) -> Sketch {
  claim if succeeds {
    result.grid == sketch.grid and completes(result.gaps, sketch.gaps)
  }

  claim if succeeds {
    is_perfect(result.gaps, sketch.grid.rows * sketch.grid.columns)
  }

  // A sketch is only refused if no perfect maze fits it, and the reason that's given is true.
  claim fails == not has_perfect_completion(sketch)
  claim if fails obstacle { obstacle.is_in(sketch) }

  // It always gives one answer or the other.
  claim terminates
  claim never panics

  tree = span(sketch)
  maze = sketch.completed(gap => tree.links(gap.first, gap.second))

  proof tree_is_perfect(tree, maze.gaps)
  maze
}

// Returns the route between two squares in one of the mazes that fit, or fails with an Obstacle.
pub fn route(sketch: Sketch, from: Size, to: Size) -> List<Size> {
  require from < sketch.grid.square_count(), to < sketch.grid.square_count()
  claim if succeeds { is_route_in_some_maze(sketch, result, from, to) }
  claim if succeeds {
    every square in result { sketch.grid.has_square(square) }
  }

  claim fails == not has_perfect_completion(sketch)
  claim if fails obstacle { obstacle.is_in(sketch) }

  tree = span(sketch)
  spec maze = sketch.completed(gap => tree.has_link(gap.first, gap.second))
  proof tree_is_perfect(tree, maze.gaps)
  proof climb_is_route(tree, maze.gaps, from, to)
  tree.route(from, to)
}

// Returns a tree that reaches every square and uses every opening, or fails with an Obstacle.
fn span(sketch: Sketch) -> Tree {
  tree = grow(sketch)
  if tree.depths.has(unreached) {
    squares = tree.smaller_side()
    proof cut_leaves_no_maze(sketch, squares)
    fail Obstacle { kind: :cut_off, squares, grid: sketch.grid }
  }

  for gap in sketch.gaps {
    if gap.state == :open and not tree.links(gap.first, gap.second) {
      squares = tree.route(gap.first, gap.second)
      proof climb_stays_in_room(tree, sketch.gaps, gap.first, gap.second)
      proof ring_leaves_no_maze(sketch, squares)
      fail Obstacle { kind: :ring, squares, grid: sketch.grid }
    }
  }

  tree
}

// Reaches every square that it can. It only goes through an undecided gap when no opening is left
// to follow, so an opening that it doesn't use closes a loop that's made of openings alone.
fn grow(sketch: Sketch) -> Tree {
  claim result.parents.size == sketch.grid.square_count() and result.is_growing_in(sketch.gaps)
  claim every gap in sketch.gaps {
    if result.is_exit(gap) { gap.state == :wall }
  }

  claim result.has_entrances_in(sketch.gaps) and result.keeps_rooms_whole(sketch.gaps)

  count = sketch.grid.square_count()
  var tree = Tree {
    parents: List.filled(count, 0),
    depths: List.filled(count, unreached),
    entrances: proof_only(List.filled(count, 0)),
  }

  tree.depths[0] = 0

  spec var entrance = 0
  var frontier = Deque<Gap>()
  queue_exits(sketch, 0, edit frontier)
  while frontier.pop_front() is some(gap) {
    decreases (tree.unreached_count(), frontier.size)

    // No wall is ever queued, so the tree never grows through one.
    invariant are_passable(frontier, sketch.gaps) and tree.is_growing_in(sketch.gaps)
    invariant tree.parents.size == count
    invariant every depth in tree.depths { depth + tree.unreached_count() < count }

    // Every way onward is queued, with the openings first, so one room is filled at a time.
    invariant has_openings_first(frontier)
    invariant every exit in sketch.gaps {
      if tree.is_exit(exit) and exit.state != :wall { frontier.has(exit) }
    }

    invariant tree.has_entrances_in(sketch.gaps) and tree.keeps_rooms_whole(sketch.gaps)
    invariant tree.is_filling(sketch.gaps, entrance)

    Gap { first, second, .. } = gap
    if tree.has_reached(first) == tree.has_reached(second) { continue }
    (from, to) = if tree.has_reached(first) { (first, second) } else { (second, first) }
    prove if gap.state != :open {
      every exit in sketch.gaps {
        if tree.is_exit(exit) { exit.state != :open }
      }
    }

    spec before = tree
    spec last_entrance = entrance
    tree.parents[to] = from
    tree.depths[to] = tree.depths[from] + 1
    spec entrance = if gap.state == :open { entrance } else { to }
    tree.entrances = proof_only(tree.entrances.with_item_at(to, entrance))
    proof reaching_keeps_rooms_whole(before, tree, sketch.gaps, to, last_entrance, entrance)
    queue_exits(sketch, to, edit frontier)
  }

  tree
}

fn queue_exits(sketch: Sketch, square: Size, edit frontier: Deque<Gap>) {
  proved require sketch.grid.has_square(square) and are_passable(frontier, sketch.gaps)
  claim never panics
  claim are_passable(frontier, sketch.gaps)
  claim if has_openings_first(old frontier) { has_openings_first(frontier) }
  claim every gap in old frontier { frontier.has(gap) }
  claim every gap in sketch.gaps {
    if gap.touches(square) and gap.state != :wall { frontier.has(gap) }
  }

  around = sketch.gaps_around(square)
  for done, index in around {
    invariant every i in around[..done] {
      sketch.gaps.get(i) is some(gap) and (gap.state == :wall or frontier.has(gap))
    }

    gap = sketch.gaps[index]
    match gap.state {
      :open => frontier.push_front(gap)
      :undecided => frontier.push_back(gap)
      :wall => {}
    }
  }
}

fn Tree.has_reached(self, square: Size) -> Bool { @depths[square] != unreached }

fn Tree.links(self, a: Size, b: Size) -> Bool { @parents[a] == b or @parents[b] == a }

fn Tree.route(self, from: Size, to: Size) -> List<Size> {
  proved require @is_rooted() and @has_square(from) and @has_square(to)
  claim result == @climb(from, to)

  var start = from, end = to, outward = List<Size>(), back = List<Size>()
  while start != end {
    decreases @depths[start] + @depths[end]
    invariant @climb(from, to) == outward + @climb(start, end) + back.reversed()

    if @depths[start] >= @depths[end] {
      outward.push(start)
      start = @parents[start]
    } else {
      back.push(end)
      end = @parents[end]
    }
  }

  outward + [start] + back.reversed()
}

// The squares that were reached, or those that weren't, whichever are quicker to find on paper.
fn Tree.smaller_side(self) -> List<Size> {
  claim every square in result { 0 <= square < @depths.size }
  claim (every square, depth in @depths { result.has(square) == (depth == unreached) })
    or (every square, depth in @depths { result.has(square) == (depth != unreached) })
  claim 2 * result.size <= @depths.size

  var inside = List<Size>(), outside = List<Size>()
  for square, depth in @depths {
    invariant inside.size + outside.size == square

    if depth == unreached { outside.push(square) } else { inside.push(square) }
  }

  if inside.size < outside.size { inside } else { outside }
}

pub fn Obstacle.describe(self) -> Text { "no perfect maze fits, because {@reason()}" }

// A clause that other messages use too.
pub fn Obstacle.reason(self) -> Text {
  names = @squares.map(square => @grid.name(square))
  match @kind {
    :ring => "the openings make a loop, {names.join("-")}-{names[0]}"
    :cut_off => {
      listed = names.first_items(most_squares_named)
      rest = if names.size > listed.size { " and {names.size - listed.size} more" } else { "" }
      "the walls cut off {listed.join(", ")}{rest} from the other squares"
    }
  }
}
