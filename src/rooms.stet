// Squares that are joined by openings make a room. A perfect completion opens just enough
// undecided gaps to join all the rooms, so the completions are the spanning trees of this graph.
import graph
import ./blocks
import ./grid { Grid }
import ./sketch { Sketch }
import ./tree

// An undecided gap between two different rooms. Two rooms may have several.
pub data Link { gap_index: Size, low: Size, high: Size } where low < high

pub fn Link.other_end(self, room: Size) -> Size {
  if room == @low { @high } else { @low }
}

// The links always connect all the rooms. They're rearranged, with the same spanning trees, so that
// parts of the sketch that only meet at one room or one link all meet at room 0 instead. Walks stop
// there and elimination leaves it out, so neither does any work between those parts.
pub type Rooms { pub readonly count: Size, pub readonly links: List<Link> }

// Fails with an Obstacle if no maze fits the sketch.
pub fn Rooms.of_sketch(sketch: Sketch) -> Rooms {
  claim if succeeds {
    every link in result.links { sketch.gaps.get(link.gap_index)?.state == :undecided }
  }

  _ = tree.fit(sketch)

  grid = sketch.grid
  var joined = graph.UnionFind.new()
  for gap in sketch.gaps {
    if gap.state == :open { _ = joined.union(gap.first, gap.second) }
  }

  var numbers = Map<Size, Size>()
  for square in sweep(grid) {
    room = joined.find(square)
    if not numbers.has(room) { numbers[room] = numbers.size }
  }

  room_of = List.filled_by(grid.square_count(), square => {
    numbers.get(joined.find(square)) else panic("the sweep meets every square")
  })

  var gap_indexes = List<Size>(), ends = List<(Int, Int)>()
  for gap_index, gap in sketch.gaps {
    invariant every index in gap_indexes { sketch.gaps.get(index)?.state == :undecided }

    (a, b) = (room_of[gap.first], room_of[gap.second])
    if gap.state == :undecided and a != b {
      gap_indexes.push(gap_index)
      ends.push((a, b))
    }
  }

  var links = List<Link>()
  for i, (a, b) in blocks.join_at_hubs(numbers.size, ends) {
    links.push(Link { gap_index: gap_indexes[i], low: min(a, b), high: max(a, b) })
  }

  Rooms { count: numbers.size, links }
}

// Every square, by rows or by columns, whichever are shorter. Numbering the rooms in this order
// keeps the Laplacian sparse while it's eliminated.
fn sweep(grid: Grid) -> List<Size> {
  List.filled_by(grid.square_count(), step => {
    if grid.columns <= grid.rows {
      step
    } else {
      grid.square_at(step % grid.rows, step / grid.rows)
    }
  })
}
