// The route from the start to the end, once it's the same in every maze that fits a sketch.
import ./drawing { Drawing }
import ./perfect { has_perfect_completion, is_decided, is_route_in_every_maze }
import ./sketch { Sketch }
import ./tree

pub data Ends { start: Size, end: Size }

pub type UnclearEnds {}

// Fails with UnclearEnds unless exactly one square is marked S, and one F.
pub fn Ends.of_drawing(paper: Drawing) -> Ends {
  Ends { start: only_square_marked(paper, "S"), end: only_square_marked(paper, "F") }
}

fn only_square_marked(paper: Drawing, letter: Str) -> Size {
  var found: Size? = none
  for square in 0..paper.sketch.grid.square_count() {
    if not paper.is_marked(square, letter) { continue }
    if found is not none { fail UnclearEnds {} }
    found = square
  }

  found else fail UnclearEnds {}
}

const unreached = -1

// Returns none if the route isn't decided. If no maze fits, this fails with the Obstacle that says
// why.
//
// It takes the route of any one maze. All the others have it too, unless there's a way around one
// of its undecided gaps, which could then be a wall. Nothing is counted, so large sketches are
// quick.
pub fn decided_route(sketch: Sketch, ends: Ends) -> List<Size>? {
  require ends.start < sketch.grid.square_count(), ends.end < sketch.grid.square_count()
  claim fails == not has_perfect_completion(sketch)
  claim if fails obstacle { obstacle.is_in(sketch) }
  claim if succeeds and result is some(route) {
    is_route_in_every_maze(sketch, route, ends.start, ends.end)
  }

  claim if succeeds {
    (result is not none) == is_decided(sketch, ends.start, ends.end)
  }

  route = tree.route(sketch, ends.start, ends.end)
  places = branching_places(sketch, route)
  last_undecided = last_undecided_steps(sketch, route)
  for gap in sketch.gaps {
    // Unless it's a step of the route itself, this gap is a way around the steps between two
    // places.
    (a, b) = (places[gap.first], places[gap.second])
    (early, late) = (min(a, b), max(a, b))
    if gap.state != :wall
        and last_undecided[late] > early
        and not gap.joins(route[late - 1], route[late]) {
      return none
    }
  }

  route
}

// A place is an index into the route. For each square, this finds a place where the route can be
// left to get there, without meeting it again or going through a wall.
fn branching_places(sketch: Sketch, route: [Size]) -> List<Int> {
  var places = List.filled(sketch.grid.square_count(), unreached)
  for place, square in route { places[square] = place }

  var waiting = copy route
  while waiting.pop() is some(square) {
    for index in sketch.gaps_around(square) {
      gap = sketch.gaps[index]
      next = if gap.first == square { gap.second } else { gap.first }
      if gap.state != :wall and places[next] == unreached {
        places[next] = places[square]
        waiting.push(next)
      }
    }
  }

  places
}

// For each place, the latest one up to it that's entered through an undecided gap, or else 0.
fn last_undecided_steps(sketch: Sketch, route: [Size]) -> List<Int> {
  var latest: List<Int> = [0]
  for place in 1..route.size {
    is_open = sketch.gaps_around(route[place]).any(index => {
      sketch.gaps[index].state == :open and sketch.gaps[index].joins(route[place - 1], route[place])
    })

    latest.push(if is_open { latest[place - 1] } else { place })
  }

  latest
}
