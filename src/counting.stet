// How many perfect mazes fit a sketch.
import big { Nat }
import ./laplacian
import ./perfect { has_perfect_completion }
import ./rooms { Rooms }
import ./sketch { Sketch }

// If no maze fits, this fails with the Obstacle that says why.
pub fn count(sketch: Sketch) -> Nat {
  claim fails == not has_perfect_completion(sketch)
  claim if fails obstacle { obstacle.is_in(sketch) }

  laplacian.eliminate(Rooms.of_sketch(sketch)).tree_count()
}

// In how many of the mazes a gap is open, and in how many it's a wall.
pub data Split { open: Nat, closed: Nat }

// There's a split for each of the sketch's gaps, whether or not it's decided.
pub type Odds { pub readonly total: Nat, pub readonly splits: List<Split> }
  // Each gap's open and closed counts add up to the total.
  claim every split in @splits { split.open.value() + split.closed.value() == @total.value() }

// If no maze fits, this fails with the Obstacle that says why.
pub fn odds(sketch: Sketch) -> Odds {
  claim fails == not has_perfect_completion(sketch)
  claim if fails obstacle { obstacle.is_in(sketch) }
  claim if succeeds { result.splits.size == sketch.gaps.size }

  rooms = Rooms.of_sketch(sketch)
  elimination = laplacian.eliminate(rooms)
  total = elimination.tree_count()

  // An undecided gap that isn't a link is inside a room, where opening it would make a loop.
  var open_counts = sketch.gaps.map(gap => if gap.state == :open { total } else { Nat.zero() })
  for i, trees in elimination.tree_counts_using(rooms.links) {
    open_counts[rooms.links[i].gap_index] = trees
  }

  var splits = List<Split>()
  for open in open_counts {
    closed = total.checked_sub(open) else panic("a gap is open in at most all of the mazes")
    splits.push(Split { open, closed })
  }

  Odds { total, splits }
}
