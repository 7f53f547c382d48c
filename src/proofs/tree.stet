// Why a maze whose openings are a tree's links has exactly one route between any two squares.
part of tree

spec fn Tree.has_square(self, square: Int) -> Bool { 0 <= square < @parents.size }

// Following parents from any square ends at the root.
spec fn Tree.is_rooted(self) -> Bool {
  @parents.size == @depths.size
    and @parents.size > 0
    and @parents[0] == 0
    and @depths[0] == 0
    and every square in 1..@parents.size {
      @has_square(@parents[square]) and 0 <= @depths[@parents[square]] < @depths[square]
    }
}

// Each square that has been reached is joined to an earlier one by a gap that isn't a wall.
spec fn Tree.is_growing_in(self, gaps: [Gap]) -> Bool {
  @parents.size == @depths.size
    and @parents.size > 0
    and @parents[0] == 0
    and @depths[0] == 0
    and every square in 1..@parents.size {
      if @depths[square] != unreached {
        @has_square(@parents[square])
          and 0 <= @depths[@parents[square]] < @depths[square]
          and may_have_opening(gaps, square, @parents[square])
      }
    }
}

spec fn may_have_opening(gaps: [Gap], a: Int, b: Int) -> Bool {
  any gap in gaps {
    gap.state != :wall
      and ((gap.first == a and gap.second == b) or (gap.first == b and gap.second == a))
  }
}

spec fn are_passable(frontier: Deque<Gap>, gaps: [Gap]) -> Bool {
  every gap in frontier { gaps.has(gap) and gap.state != :wall }
}

spec fn Tree.has_link(self, a: Int, b: Int) -> Bool {
  @has_square(a) and @has_square(b) and (@parents[a] == b or @parents[b] == a)
}

// The openings are just the tree's links.
spec fn Tree.describes(self, gaps: [Gap]) -> Bool {
  @is_rooted()
    and every square in 1..@parents.size { has_opening(gaps, square, @parents[square]) }
    and every gap in gaps {
      if gap.state == :open { @has_link(gap.first, gap.second) }
    }
}

proof fn tree_is_perfect(tree: Tree, gaps: [Gap]) {
  require tree.describes(gaps)
  claim is_perfect(gaps, tree.parents.size)

  prove every from in 0..tree.parents.size {
    every to in 0..tree.parents.size { has_exactly_one_route(gaps, from, to) }
  } by {
    exactly_one_route(tree, gaps, from, to)
  }
}

proof fn exactly_one_route(tree: Tree, gaps: [Gap], from: Int, to: Int) {
  require tree.describes(gaps), tree.has_square(from), tree.has_square(to)
  claim has_exactly_one_route(gaps, from, to)

  route = Route { squares: tree.climb(from, to) }
  climb_is_route(tree, gaps, from, to)
  prove every other: Route {
    if is_route(gaps, other.squares, from, to) { other.squares == route.squares }
  } by {
    routes_are_equal(tree, gaps, other.squares, route.squares, from, to)
  }
}

// There's at least one route: climb from whichever end is deeper, until the two meet.
spec fn Tree.climb(self, from: Int, to: Int) -> [Int] {
  require @is_rooted(), @has_square(from), @has_square(to)
  decreases @depths[from] + @depths[to]
  claim result.size > 0 and result[0] == from and result[result.size - 1] == to
  claim every square in result {
    @has_square(square)
      and (square == from or square == to or @depths[square] < max(@depths[from], @depths[to]))
  }

  if from == to { return [from] }
  if @depths[from] >= @depths[to] { return [from] + @climb(@parents[from], to) }
  @climb(from, @parents[to]) + [to]
}

proof fn climb_is_route(tree: Tree, gaps: [Gap], from: Int, to: Int) {
  require tree.describes(gaps), tree.has_square(from), tree.has_square(to)
  decreases tree.depths[from] + tree.depths[to]
  claim is_route(gaps, tree.climb(from, to), from, to)

  if from == to { return }
  if tree.depths[from] >= tree.depths[to] {
    climb_is_route(tree, gaps, tree.parents[from], to)
  } else {
    climb_is_route(tree, gaps, from, tree.parents[to])
  }
}

// There's at most one, since its first step has to be this square: the child of `from` that `to`
// is under, or if there's none, the parent of `from`.
spec fn Tree.step_toward(self, from: Int, to: Int) -> Int {
  require @is_rooted(), @has_square(from), @has_square(to)
  decreases @depths[to]
  claim if @depths[to] <= @depths[from] { result == @parents[from] }

  if to == 0 { return @parents[from] }
  if @parents[to] == from { to } else { @step_toward(from, @parents[to]) }
}

proof fn first_step_is_forced(tree: Tree, gaps: [Gap], squares: [Int], from: Int, to: Int, i: Int) {
  require tree.describes(gaps), is_route(gaps, squares, from, to), 1 <= i < squares.size
  decreases i
  claim tree.has_square(from) and tree.has_square(squares[i])
  claim tree.step_toward(from, squares[i]) == squares[1]

  if i > 1 { first_step_is_forced(tree, gaps, squares, from, to, i - 1) }
}

proof fn routes_are_equal(tree: Tree, gaps: [Gap], one: [Int], other: [Int], from: Int, to: Int) {
  require tree.describes(gaps), is_route(gaps, one, from, to), is_route(gaps, other, from, to)
  decreases one.size
  claim one == other

  if from == to { return }
  first_step_is_forced(tree, gaps, one, from, to, one.size - 1)
  first_step_is_forced(tree, gaps, other, from, to, other.size - 1)
  routes_are_equal(tree, gaps, one[1..], other[1..], one[1], to)
}
