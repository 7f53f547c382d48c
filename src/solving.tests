import random
import ./counting
import ./grid { Grid }
import ./model
import ./samples
import ./tree { Obstacle }

fn expect_as_in_model(sketch: Sketch, mazes: [Sketch], ends: Ends) {
  routes = mazes.map(maze => model.route(maze, ends.start, ends.end))
  if routes.is_empty() {
    expect decided_route(sketch, ends) fails Obstacle { .. }
  } else if routes.all(route => route == routes[0]) {
    expect decided_route(sketch, ends) is some(route) and route[..] == routes[0][..]
  } else {
    expect decided_route(sketch, ends) is none
  }
}

test "between any two squares, a route is decided just when every maze has the same one" {
  for sketch in samples.sketches() {
    mazes = model.completions(sketch)
    for start in 0..sketch.grid.square_count() {
      for end in 0..start { expect_as_in_model(sketch, mazes, Ends { start, end }) }
      expect_as_in_model(sketch, mazes, Ends { start: 0, end: start })
    }
  }
}

test "in a larger sketch, a route is decided just when the odds say that all its gaps are open" {
  var rng = random.new(13), decided_count = 0
  for _ in 0..200 {
    sketch = samples.half_drawn(Grid { rows: 9, columns: 11 }, rng.below(50), edit rng)
    ends = Ends { start: rng.below(99), end: rng.below(99) }
    route = model.route(tree.fit(sketch), ends.start, ends.end)
    splits = counting.odds(sketch).splits
    is_certain = model.gaps_crossed(sketch, route).all(index => splits[index].closed.is_zero())
    expect (decided_route(sketch, ends) is not none) == is_certain
    if is_certain { decided_count += 1 }
  }

  expect 50 < decided_count < 150
}
