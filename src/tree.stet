// Finds one way to make a sketch into a perfect maze, or the reason that there's none.
part proofs/tree

import ./grid { Grid }
import ./perfect { Route, completes, has_exactly_one_route, has_opening, is_perfect, is_route }
import ./sketch { Gap, Sketch }

// A perfect maze, seen from its root, which is square 0. A square's parent is the next one on its
// route to the root, and its depth is that route's length. The root is its own parent.
data Tree { parents: List<Size>, depths: List<Int> }

// Why no maze fits a sketch.
pub data Obstacle { kind: ObstacleKind, squares: List<Size>, grid: Grid }

pub type ObstacleKind =
  | ring     // Openings lead through the squares in turn, and back to the first.
  | cut_off  // Walls separate the squares from all the others.

const unreached = -1
const most_squares_named = 8

// Returns some perfect completion of the sketch, always the same one, or fails with an Obstacle.
pub fn fit(sketch: Sketch) -> Sketch {
  claim if succeeds {
    result.grid == sketch.grid and completes(result.gaps, sketch.gaps)
  }

  claim if succeeds {
    is_perfect(result.gaps, sketch.grid.rows * sketch.grid.columns)
  }

  tree = grow(sketch)
  if tree.depths.has(unreached) {
    fail Obstacle { kind: :cut_off, squares: tree.smaller_side(), grid: sketch.grid }
  }

  for gap in sketch.gaps {
    if gap.state == :open and not tree.links(gap.first, gap.second) {
      fail Obstacle { kind: :ring, squares: tree.route(gap.first, gap.second), grid: sketch.grid }
    }
  }

  maze = sketch.completed(gap => tree.links(gap.first, gap.second))

  proof tree_is_perfect(tree, maze.gaps)
  maze
}

// Reaches every square that it can. It only goes through an undecided gap when no opening is left
// to follow, so an opening that it doesn't use closes a loop that's made of openings alone.
fn grow(sketch: Sketch) -> Tree {
  claim result.parents.size == sketch.grid.square_count() and result.is_growing_in(sketch.gaps)

  count = sketch.grid.square_count()
  var tree = Tree { parents: List.filled(count, 0), depths: List.filled(count, unreached) }
  tree.depths[0] = 0

  var frontier = Deque<Gap>()
  queue_exits(sketch, 0, edit frontier)
  while frontier.pop_front() is some(gap) {
    // No wall is ever queued, so the tree never grows through one.
    invariant are_passable(frontier, sketch.gaps) and tree.is_growing_in(sketch.gaps)

    Gap { first, second, .. } = gap
    if tree.has_reached(first) == tree.has_reached(second) { continue }
    (from, to) = if tree.has_reached(first) { (first, second) } else { (second, first) }
    tree.parents[to] = from
    tree.depths[to] = tree.depths[from] + 1
    queue_exits(sketch, to, edit frontier)
  }

  tree
}

fn queue_exits(sketch: Sketch, square: Size, edit frontier: Deque<Gap>) {
  proved require are_passable(frontier, sketch.gaps)
  claim are_passable(frontier, sketch.gaps)

  for index in sketch.gaps_around(square) {
    gap = sketch.gaps[index]
    match gap.state {
      :open => frontier.push_front(gap)
      :undecided => frontier.push_back(gap)
      :wall => {}
    }
  }
}

fn Tree.has_reached(self, square: Size) -> Bool { @depths[square] != unreached }

fn Tree.links(self, a: Size, b: Size) -> Bool { @parents[a] == b or @parents[b] == a }

fn Tree.route(self, from: Size, to: Size) -> List<Size> {
  var start = from, end = to, outward = List<Size>(), back = List<Size>()
  while start != end {
    if @depths[start] >= @depths[end] {
      outward.push(start)
      start = @parents[start]
    } else {
      back.push(end)
      end = @parents[end]
    }
  }

  outward + [start] + back.reversed()
}

// The squares that were reached, or those that weren't, whichever are quicker to find on paper.
fn Tree.smaller_side(self) -> List<Size> {
  var inside = List<Size>(), outside = List<Size>()
  for square, depth in @depths {
    if depth == unreached { outside.push(square) } else { inside.push(square) }
  }

  if inside.size < outside.size { inside } else { outside }
}

pub fn Obstacle.describe(self) -> Text {
  names = @squares.map(square => @grid.name(square))
  match @kind {
    :ring => "the openings make a loop, {names.join("-")}-{names[0]}"
    :cut_off => {
      listed = names.first_items(most_squares_named)
      rest = if names.size > listed.size { " and {names.size - listed.size} more" } else { "" }
      "the walls cut off {listed.join(", ")}{rest} from the other squares"
    }
  }
}
