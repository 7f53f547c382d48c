// Drawing in all the likely gaps at once.
import big { Nat }
import ./counting { Odds, Split }
import ./perfect { has_perfect_completion }
import ./sketch { Gap, Sketch, State }
import ./tree { Obstacle }

// It's over half, so a gap can't be likely both ways.
pub type Percent = Int where 51 <= it <= 100

// The likely gaps can't all be drawn. The obstacle isn't on the paper, but they would make it.
pub data Clash { obstacle: Obstacle }

pub fn Clash.describe(self) -> Text {
  "refused: the likely gaps don't fit together, so none was drawn. "
    + "With all of them, {@obstacle.reason()}. Try a higher percent."
}

// What an undecided gap with these counts should become.
spec fn likely_state(split: Split, percent: Int) -> State {
  (open, closed) = (split.open.value(), split.closed.value())
  if 100 * open >= percent * (open + closed) { return :open }
  if 100 * closed >= percent * (open + closed) { :wall } else { :undecided }
}

spec fn settled_gap(gap: Gap, split: Split, percent: Int) -> Gap {
  if gap.state == :undecided { Gap { ..gap, state: likely_state(split, percent) } } else { gap }
}

// Each undecided gap that's likely enough by these odds has been drawn, and nothing else has
// changed.
spec fn settles(before: Sketch, after: Sketch, odds: Odds, percent: Int) -> Bool {
  after.grid == before.grid
    and after.gaps.size == before.gaps.size
    and odds.splits.size == before.gaps.size
    and every i, gap in before.gaps { after.gaps[i] == settled_gap(gap, odds.splits[i], percent) }
}

// Returns the sketch with its likely gaps drawn. Fails with an Obstacle if no maze fits to begin
// with, or with a Clash if none would afterward.
pub fn settle(sketch: Sketch, percent: Percent) -> Sketch {
  // It goes by the odds of the sketch as it was.
  claim if succeeds {
    any counting.odds(counted) returned found {
      counted == sketch and settles(sketch, result, found, percent)
    }
  }

  // Some perfect maze still fits, and nothing that's drawn is lost.
  claim if succeeds {
    has_perfect_completion(result)
      and every i, gap in sketch.gaps { gap.state == :undecided or result.gaps[i] == gap }
  }

  // No gap is drawn the less likely way. At 100, no counted maze has it the other way at all.
  claim if succeeds {
    any counting.odds(counted) returned found {
      counted == sketch and every i, gap in result.gaps {
        (open, closed) = (found.splits[i].open.value(), found.splits[i].closed.value())
        (if gap.state == :open { open >= closed and (percent < 100 or closed == 0) })
          and (if gap.state == :wall { closed >= open and (percent < 100 or open == 0) })
      }
    }
  }

  // It's only refused if no maze fits to begin with, or none has all the likely gaps. Either reason
  // is true.
  claim (fails Obstacle) == not has_perfect_completion(sketch)
  claim if fails Obstacle(obstacle) { obstacle.is_in(sketch) }
  claim if fails Clash(clash) {
    any counting.odds(counted) returned found {
      counted == sketch and any drawn: Sketch {
        settles(sketch, drawn, found, percent)
          and clash.obstacle.is_in(drawn)
          and not has_perfect_completion(drawn)
      }
    }
  }

  odds = counting.odds(sketch)
  var next = copy sketch
  for index, split in odds.splits {
    invariant next.grid == sketch.grid and next.gaps.size == sketch.gaps.size
    invariant every i, gap in sketch.gaps {
      next.gaps[i] == if i < index { settled_gap(gap, odds.splits[i], percent) } else { gap }
    }

    if sketch.gaps[index].state != :undecided { continue }
    if is_likely(split.open, odds.total, percent) {
      next.set(index, :open)
    } else if is_likely(split.closed, odds.total, percent) {
      next.set(index, :wall)
    }
  }

  // Gaps that are each likely may be impossible together, like the four of a blank 2 by 2.
  _ = tree.fit(next) catch obstacle { fail Clash { obstacle } }
  next
}

fn is_likely(count: Nat, total: Nat, percent: Percent) -> Bool {
  claim result == (100 * count.value() >= percent * total.value())

  count.mul(Nat.from_u64(100)).compare(total.mul(Nat.from_u64(u64(percent)))) >= 0
}
