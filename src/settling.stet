// Drawing in all the likely gaps at once.
import big { Nat }
import ./choosing { Refusal }
import ./counting
import ./sketch { Sketch }
import ./tree

// It's over half, so a gap can't be likely both ways.
pub type Percent = Int where 51 <= it <= 100

// Returns the sketch with its likely gaps drawn. Fails with an Obstacle if no maze fits to begin
// with, or with a Refusal if none would afterward.
pub fn settle(sketch: Sketch, percent: Percent) -> Sketch {
  odds = counting.odds(sketch)
  var next = copy sketch
  for index, split in odds.splits {
    if sketch.gaps[index].state != :undecided { continue }
    if is_likely(split.open, odds.total, percent) {
      next.set(index, :open)
    } else if is_likely(split.closed, odds.total, percent) {
      next.set(index, :wall)
    }
  }

  // Gaps that are each likely may be impossible together, like the four of a blank 2 by 2.
  _ = tree.fit(next) catch obstacle { fail Refusal.leaves_no_maze(obstacle) }
  next
}

fn is_likely(count: Nat, total: Nat, percent: Percent) -> Bool {
  count.mul(Nat.from_u64(100)).compare(total.mul(Nat.from_u64(u64(percent)))) >= 0
}
