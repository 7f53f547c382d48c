// Why an obstacle that's reported is really there, and why no maze fits a sketch that has one.
part of tree

spec fn Tree.unreached_count(self) -> Int { @depths.count(depth => depth == unreached) }

// The gap leads from a square that has been reached to one that hasn't.
spec fn Tree.is_exit(self, gap: Gap) -> Bool {
  (@depths.get(gap.first) == unreached) != (@depths.get(gap.second) == unreached)
}

spec fn has_openings_first(frontier: Deque<Gap>) -> Bool {
  every j in 0..frontier.size {
    every i in 0..j {
      if frontier.items()[j].state == :open { frontier.items()[i].state == :open }
    }
  }
}

// A square is its room's entrance, or else an opening joins it to its parent, below that entrance.
spec fn Tree.has_entrances_in(self, gaps: [Gap]) -> Bool {
  @entrances.size == @parents.size
    and @depths.size == @parents.size
    and every square in 0..@parents.size {
      if @depths[square] != unreached and @entrances[square] != square {
        @has_square(@parents[square])
          and @has_square(@entrances[square])
          and has_opening(gaps, square, @parents[square])
          and @entrances[@parents[square]] == @entrances[square]
          and 0 <= @depths[@entrances[square]] < @depths[square]
      }
    }
}

// No room has been entered twice.
spec fn Tree.keeps_rooms_whole(self, gaps: [Gap]) -> Bool {
  every gap in gaps {
    if gap.state == :open
        and @depths.get(gap.first) != unreached
        and @depths.get(gap.second) != unreached {
      @entrances.get(gap.first) == @entrances.get(gap.second)
    }
  }
}

// Only the room with this entrance has openings that are left to follow.
spec fn Tree.is_filling(self, gaps: [Gap], entrance: Int) -> Bool {
  every gap in gaps {
    if gap.state == :open and @is_exit(gap) {
      @entrances.get(if @depths.get(gap.first) == unreached { gap.second } else { gap.first })
        == entrance
    }
  }
}

// A new square is either in the room that's being filled, or starts a new one once that's full.
proof fn reaching_keeps_rooms_whole(
  before: Tree,
  after: Tree,
  gaps: [Gap],
  to: Int,
  last_entrance: Int,
  entrance: Int,
) {
  require before.keeps_rooms_whole(gaps), before.is_filling(gaps, last_entrance)
  require before.depths.get(to) == unreached,
    after.depths.get(to) is some(depth) and depth != unreached
  require after.entrances.get(to) == entrance
  require every square: Size {
    square == to
      or (after.depths.get(square) == before.depths.get(square)
        and after.entrances.get(square) == before.entrances.get(square))
  }

  require entrance == last_entrance or every gap in gaps {
    if before.is_exit(gap) { gap.state != :open }
  }

  claim after.keeps_rooms_whole(gaps) and after.is_filling(gaps, entrance)
}

// So the tree's route between two squares of one room only uses openings that were drawn.
proof fn climb_stays_in_room(tree: Tree, gaps: [Gap], from: Int, to: Int) {
  require tree.is_rooted(), tree.has_entrances_in(gaps), tree.has_square(from), tree.has_square(to)
  require tree.entrances[from] == tree.entrances[to]
  decreases tree.depths[from] + tree.depths[to]
  claim is_route(gaps, tree.climb(from, to), from, to)
  claim if from != to and not tree.has_link(from, to) { tree.climb(from, to).size >= 3 }

  if from == to { return }
  if tree.depths[from] >= tree.depths[to] {
    climb_stays_in_room(tree, gaps, tree.parents[from], to)
  } else {
    climb_stays_in_room(tree, gaps, from, tree.parents[to])
  }
}

// Any completion has two routes between the ring's ends: the long way round, and the short way.
proof fn ring_leaves_no_maze(sketch: Sketch, squares: [Int]) {
  require is_ring(sketch.gaps, squares)
  claim not has_perfect_completion(sketch)

  (from, to) = (squares[0], squares[squares.size - 1])
  prove every maze: Sketch {
    if completes(maze.gaps, sketch.gaps) { not has_exactly_one_route(maze.gaps, from, to) }
  } by {
    prove is_route(maze.gaps, Route { squares }.squares, from, to)
    prove is_route(maze.gaps, Route { squares: [from, to] }.squares, from, to)
  }
}

// No completion has a route out of squares that are cut off.
proof fn cut_leaves_no_maze(sketch: Sketch, squares: [Int]) {
  require is_cut_off(sketch, squares)
  claim not has_perfect_completion(sketch)

  prove every maze: Sketch, route: Route, to: Int {
    if completes(maze.gaps, sketch.gaps) and is_route(maze.gaps, route.squares, squares[0], to) {
      squares.has(to)
    }
  } by {
    route_stays_inside(sketch, squares, maze.gaps, route.squares, to, route.squares.size - 1)
  }
}

proof fn route_stays_inside(
  sketch: Sketch,
  squares: [Int],
  maze: [Gap],
  route: [Int],
  to: Int,
  i: Int,
) {
  require is_cut_off(sketch, squares), completes(maze, sketch.gaps)
  require is_route(maze, route, squares[0], to), 0 <= i < route.size
  decreases i
  claim squares.has(route[i])

  if i > 0 { route_stays_inside(sketch, squares, maze, route, to, i - 1) }
}
