// The route from the start to the end, once it's the same in every maze that fits a sketch.
part proofs/solving

import ./drawing { Drawing }
import ./perfect {
  Route, completes, has_exactly_one_route, has_opening, has_perfect_completion, is_decided,
  is_perfect, is_route, is_route_in_every_maze, is_route_in_some_maze,
}
import ./sketch { Gap, Sketch }
import ./tree

pub data Ends { start: Size, end: Size }

pub type UnclearEnds {}

pub fn UnclearEnds.describe(self) -> Text { "one square must be marked S and one F" }

pub data UndecidedRoute {}

pub fn UndecidedRoute.describe(self) -> Text { "the route isn't decided yet" }

pub spec fn Ends.are_marked_on(self, paper: Drawing) -> Bool {
  is_only_one_marked(paper, @start, "S") and is_only_one_marked(paper, @end, "F")
}

pub spec fn is_only_one_marked(paper: Drawing, square: Size, letter: Str) -> Bool {
  paper.sketch.grid.has_square(square) and every other: Size {
    if paper.sketch.grid.has_square(other) { paper.is_marked(other, letter) == (other == square) }
  }
}

// Fails with UnclearEnds unless exactly one square is marked S, and one F.
pub fn Ends.of_drawing(paper: Drawing) -> Ends {
  claim if succeeds { result.are_marked_on(paper) }
  claim every ends: Ends {
    if ends.are_marked_on(paper) { succeeds and result == ends }
  }

  Ends { start: only_square_marked(paper, "S"), end: only_square_marked(paper, "F") }
}

fn only_square_marked(paper: Drawing, letter: Str) -> Size {
  claim if succeeds { is_only_one_marked(paper, result, letter) }
  claim succeeds == any square: Size { is_only_one_marked(paper, square, letter) }

  var found: Size? = none
  for square in 0..paper.sketch.grid.square_count() {
    invariant if found is some(first) { first < square }
    invariant every other in 0..square { paper.is_marked(other, letter) == (found == other) }

    if not paper.is_marked(square, letter) { continue }
    if found is not none { fail UnclearEnds {} }
    found = square
  }

  found else fail UnclearEnds {}
}

const unreached = -1

// Returns none if the route isn't decided. If no maze fits, this fails with the Obstacle that says
// why.
//
// It takes the route of any one maze. All the others have it too, unless there's a way around one
// of its undecided gaps, which could then be a wall. Nothing is counted, so large sketches are
// quick.
pub fn decided_route(sketch: Sketch, ends: Ends) -> List<Size>? {
  require ends.start < sketch.grid.square_count(), ends.end < sketch.grid.square_count()
  claim fails == not has_perfect_completion(sketch)
  claim if fails obstacle { obstacle.is_in(sketch) }
  claim if succeeds and result is some(route) {
    is_route_in_every_maze(sketch, route, ends.start, ends.end)
  }

  claim if succeeds {
    (result is not none) == is_decided(sketch, ends.start, ends.end)
  }

  route = tree.route(sketch, ends.start, ends.end)
  places = branching_places(sketch, route)
  last_undecided = last_undecided_steps(sketch, route)
  for gap in sketch.gaps {
    // Unless it's a step itself, this gap is a way around the steps between two places.
    (a, b) = (places[gap.first], places[gap.second])
    (early, late) = (min(a, b), max(a, b))
    if gap.state != :wall
        and last_undecided[late] > early
        and not gap.joins(route[late - 1], route[late]) {
      check_avoidable(sketch, route, last_undecided[late])
      return none
    }
  }

  proof route_without_detour_is_decided(sketch, route, places, last_undecided)
  route
}

// A place is an index into the route. For each square, this finds a place where the route can be
// left to get there, without meeting it again or going through a wall.
fn branching_places(sketch: Sketch, route: [Size]) -> List<Int> {
  proved require is_candidate(sketch, route)
  claim are_places_on(sketch, route, result)

  var places = List.filled(sketch.grid.square_count(), unreached)
  for place, square in route {
    invariant are_places_on(sketch, route[..place], places)

    places[square] = place
  }

  var waiting = copy route
  while waiting.pop() is some(square) {
    invariant every other in waiting { sketch.grid.has_square(other) }

    for index in sketch.gaps_around(square) {
      invariant are_places_on(sketch, route, places)
      invariant every other in waiting { sketch.grid.has_square(other) }

      gap = sketch.gaps[index]
      next = if gap.first == square { gap.second } else { gap.first }
      if gap.state != :wall and places[next] == unreached {
        places[next] = places[square]
        waiting.push(next)
      }
    }
  }

  places
}

// For each place, the latest one up to it that's entered through an undecided gap, or else 0.
fn last_undecided_steps(sketch: Sketch, route: [Size]) -> List<Int> {
  proved require is_candidate(sketch, route)
  claim result.size == route.size and are_last_undecided(sketch, route, result)

  var latest: List<Int> = [0]
  for place in 1..route.size {
    is_open = sketch.gaps[step_into(sketch, route, place)].state == :open
    latest.push(if is_open { latest[place - 1] } else { place })
  }

  latest
}

// The index of the gap through which the route enters a place.
fn step_into(sketch: Sketch, route: [Size], place: Int) -> Size {
  proved require is_candidate(sketch, route)
  require 1 <= place < route.size
  claim result < sketch.gaps.size
  claim every index, gap in sketch.gaps { is_step(gap, route, place) == (index == result) }

  around = sketch.gaps_around(route[place])
  around.first_where(index => sketch.gaps[index].joins(route[place - 1], route[place]))
    else panic("a route goes through gaps")
}

// Finds a maze with a wall at this step, so that no route is called undecided by mistake.
fn check_avoidable(sketch: Sketch, route: [Size], place: Int) {
  proved require is_candidate(sketch, route)
  claim not is_decided(sketch, route[0], route[route.size - 1])

  index = step_into(sketch, route, place)
  if sketch.gaps[index].state != :undecided { panic("only an undecided step can be avoided") }
  var walled = copy sketch
  walled.set(index, :wall)
  maze = tree.fit(walled) catch _ { panic("the way around a step makes up for a wall there") }
  proof other_maze_leaves_route_undecided(sketch, route, maze)
}
