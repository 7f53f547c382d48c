// The work of each command that changes no file. Each returns the text to print.
import big { Integer }
import random
import ./counting
import ./drawing { Drawing }
import ./finishing { TooShort }
import ./grid { Grid, Length, TooManySquares }
import ./perfect {
  completes, has_perfect_completion, is_at_least_apart, is_decided, is_perfect,
  is_route_in_every_maze,
}
import ./report
import ./sketch { Sketch }
import ./solving { Ends, UnclearEnds, UndecidedRoute }
import ./tree { Obstacle }

pub fn blank(rows: Length, columns: Length) -> Text {
  grid = Grid.of_size(rows, columns) else fail TooManySquares {}
  Drawing { sketch: Sketch.blank(grid) }.text()
}

pub fn count(sketch: Sketch) -> Text {
  // It prints this sketch's count if any maze fits, and otherwise a reason that's true.
  claim if has_perfect_completion(sketch) {
    any counting.count(counted) returned total {
      counted == sketch
        and any report.total_line(shown) returned text { shown == total and result == text }
    }
  } else {
    any report.no_mazes(obstacle) returned text { result == text and obstacle.is_in(sketch) }
  }

  report.total_line(counting.count(sketch)) catch obstacle { report.no_mazes(obstacle) }
}

pub fn odds(paper: Drawing, with_counts: Bool = false) -> Text {
  // It's only refused if no perfect maze fits, and then for a reason that's true.
  claim fails == not has_perfect_completion(paper.sketch)
  claim if fails obstacle { obstacle.is_in(paper.sketch) }

  found = counting.odds(paper.sketch)
  chart = report.odds_chart(paper, found)
  if with_counts { "{chart}\n{report.counts_table(paper.sketch, found)}" } else { chart }
}

pub fn solve(paper: Drawing) -> Text {
  // What's printed is the key for the route from S to F in every maze that fits.
  claim if succeeds {
    any report.answer_key(drawn, route) returned text {
      result == text and identical(drawn, paper) and every ends: Ends {
        if ends.are_marked_on(paper) {
          is_route_in_every_maze(paper.sketch, route, ends.start, ends.end)
        }
      }
    }
  }

  // It's refused for the first of these that's missing: the ends, a maze, and a decided route.
  claim (fails UnclearEnds) == not any ends: Ends { ends.are_marked_on(paper) }
  claim if fails Obstacle(obstacle) { obstacle.is_in(paper.sketch) }
  claim every ends: Ends {
    if ends.are_marked_on(paper) {
      (fails Obstacle) == not has_perfect_completion(paper.sketch)
        and succeeds
          == (has_perfect_completion(paper.sketch)
            and is_decided(paper.sketch, ends.start, ends.end))
    }
  }

  route = solving.decided_route(paper.sketch, Ends.of_drawing(paper)) else fail UndecidedRoute {}
  report.answer_key(paper, route)
}

pub fn finish(paper: Drawing, seed: Int?, at_least: Integer? = none) -> Text {
  // What's printed is a perfect maze that keeps all that was drawn, even the doors and marks. Its
  // route from S to F is as long as was asked for.
  claim if succeeds {
    any Drawing.text(drawn) returned text {
      result == text
        and drawn.sketch.grid == paper.sketch.grid
        and completes(drawn.sketch.gaps, paper.sketch.gaps)
        and is_perfect(drawn.sketch.gaps, paper.sketch.grid.rows * paper.sketch.grid.columns)
        and drawn.keeps_doors_and_marks_of(paper)
        and if at_least is some(least) {
          any ends: Ends {
            ends.are_marked_on(paper)
              and is_at_least_apart(drawn.sketch.gaps, ends.start, ends.end, least.value())
          }
        }
    }
  }

  // Unless a length is asked for, it's only refused if no perfect maze fits. That reason is true.
  claim if at_least is none { fails == not has_perfect_completion(paper.sketch) }
  claim if fails Obstacle(obstacle) { obstacle.is_in(paper.sketch) }

  // With a length and the two ends, it's `finish_at_least` alone that finds a maze or refuses.
  claim every ends: Ends {
    if at_least is some(least) and ends.are_marked_on(paper) {
      succeeds == (finishing.finish_at_least(paper.sketch, ends, least) returned _)
        and (fails Obstacle) == not has_perfect_completion(paper.sketch)
        and if fails TooShort(reason) {
          any finishing.finish_at_least(sketch, tried, asked) failed TooShort(given) {
            sketch == paper.sketch and tried == ends and asked == least and reason == given
          }
        }
    }
  }

  // With a seed, nothing else is left to chance. Without one, no seed is made up.
  claim if seed is not none { Random.below never called }
  claim if seed is none { random.new never called }

  // There are more 8 by 8 mazes than there are seeds, so making up a seed would rule most out.
  var seeded = seed.map(number => random.new(number))
  maze = if at_least is some(least) {
    finishing.finish_at_least(
      paper.sketch,
      Ends.of_drawing(paper),
      least,
      n => random_below(edit seeded, n),
    )
  } else {
    finishing.finish(paper.sketch, n => random_below(edit seeded, n))
  }

  Drawing { ..paper, sketch: maze }.text()
}

fn random_below(edit seeded: random.Rng?, limit: Int) -> Int {
  if edit seeded is some(rng) { rng.below(limit) } else { Random.below(limit) }
}
