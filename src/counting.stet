// How many perfect mazes fit a sketch.
import big { Nat }
import ./gap_graph { GapGraph }
import ./laplacian
import ./perfect { has_perfect_completion }
import ./sketch { Sketch }

// If no maze fits, this fails with the Obstacle that says why.
pub fn count(sketch: Sketch) -> Nat {
  claim fails == not has_perfect_completion(sketch)
  claim if fails obstacle { obstacle.is_in(sketch) }

  laplacian.eliminate(GapGraph.of_sketch(sketch)).tree_count()
}

// In how many of the mazes a gap is open, and in how many it's a wall.
pub data Split { open: Nat, closed: Nat }

// There's a split for each of the sketch's gaps, whether or not it's decided.
pub type Odds { pub readonly total: Nat, pub readonly splits: List<Split> }
  // Each gap's open and closed counts add up to the total.
  claim every split in @splits { split.open.value() + split.closed.value() == @total.value() }

// If no maze fits, this fails with the Obstacle that says why.
pub fn odds(sketch: Sketch) -> Odds {
  claim fails == not has_perfect_completion(sketch)
  claim if fails obstacle { obstacle.is_in(sketch) }
  claim if succeeds { result.splits.size == sketch.gaps.size }

  // A wall that's drawn is open in none of the mazes, and an opening is closed in none.
  claim if succeeds {
    every i, gap in sketch.gaps {
      (gap.state != :wall or result.splits[i].open.value() == 0)
        and (gap.state != :open or result.splits[i].closed.value() == 0)
    }
  }

  // Each maze has one opening fewer than it has squares, so that's what the open counts come to.
  claim if succeeds {
    result.splits.sum(split => split.open.value())
      == result.total.value() * (sketch.grid.rows * sketch.grid.columns - 1)
  }

  graph = GapGraph.of_sketch(sketch)
  elimination = laplacian.eliminate(graph)
  total = elimination.tree_count()

  // An undecided gap that isn't an edge is inside a room, where opening it would make a loop.
  var open_counts = sketch.gaps.map(gap => if gap.state == :open { total } else { Nat.zero() })
  for i, trees in elimination.tree_counts_using(graph.edges) {
    invariant open_counts.size == sketch.gaps.size and every index, gap in sketch.gaps {
      gap.state == :undecided
        or open_counts[index] == if gap.state == :open { total } else { Nat.zero() }
    }

    open_counts[graph.edges[i].gap_index] = trees
  }

  var splits = List<Split>(), openings = Nat.zero()
  for done, open in open_counts {
    invariant openings.value() == splits.sum(split => split.open.value())
    invariant splits.size == done and every i, split in splits {
      split.open == open_counts[i] and split.open.value() + split.closed.value() == total.value()
    }

    closed = total.checked_sub(open) else panic("a gap is open in at most all of the mazes")
    splits.push(Split { open, closed })
    openings = openings.add(open)
  }

  // Open and closed would add up to the total even if both were wrong, which this would notice.
  if openings != total.mul(Nat.from_u64(u64(sketch.grid.square_count() - 1))) {
    panic("each maze has one opening fewer than it has squares")
  }

  Odds { total, splits }
}
