import random
import ./grid { Grid }
import ./model
import ./samples
import ./tree { Obstacle }

test "the likely gaps are drawn if some maze has them all, and refused if none does" {
  for sketch in samples.sketches() {
    mazes = model.completions(sketch)
    if mazes.is_empty() {
      expect settle(sketch, 51) fails Obstacle { .. }
      continue
    }

    for percent in 51..=100 {
      expected = model.settled(sketch, mazes, percent)
      if mazes.any(maze => model.fits(maze, expected)) {
        expect settle(sketch, percent) == expected
      } else {
        expect settle(sketch, percent) fails Clash { .. }
      }
    }
  }
}

test "settling at 100 leaves the very same mazes" {
  for sketch in samples.sketches() {
    mazes = model.completions(sketch)
    if not mazes.is_empty() { expect model.completions(settle(sketch, 100)) == mazes }
  }
}

test "on sketches too large to try every maze, settling at 100 leaves the count as it was" {
  var rng = random.new(14)
  sketch = samples.half_drawn(Grid { rows: 20, columns: 17 }, each(100, 300, 500), edit rng)
  settled = settle(sketch, 100)
  expect settled != sketch and counting.count(settled) == counting.count(sketch)
}

test "a chance is exact, however large the counts" {
  (one, part) = (Nat.from_u64(1), Nat.from_u64(7).pow(400))
  percent = each(51, 81, 100)
  (enough, total) = (part.mul(Nat.from_u64(u64(percent))), part.mul(Nat.from_u64(100)))
  expect is_likely(enough, total, percent)
  expect not is_likely(enough, total.add(one), percent)
}
