// A graph whose spanning trees are the mazes that fit a sketch.
//
// A maze opens just enough undecided gaps to join all the rooms, so the graph starts with a node
// for each room, and an edge for each undecided gap between two rooms. Then it's taken apart
// wherever one node is all that joins two parts, and put together again so that all the parts meet
// at the hub. That keeps the spanning trees, but a node no longer stands for any one room.
import ./blocks
import ./rooms { Rooms }
import ./sketch { Sketch }
import ./tree

// The node where the parts meet. `join_at_hubs` merges one node of each part into it.
pub const hub = 0

// An undecided gap. Its ends are nodes, and needn't be the rooms beside it. Two nodes may have
// several edges between them.
pub data Edge { gap_index: Size, low: Size, high: Size } where low < high

pub fn Edge.other_end(self, node: Size) -> Size {
  if node == @low { @high } else { @low }
}

// The edges connect all the nodes. Walks stop at the hub and elimination leaves it out, so neither
// does any work between the parts that meet there.
pub type GapGraph {
  pub readonly sketch: read Sketch,
  pub readonly node_count: Size,
  pub readonly edges: List<Edge>,
}

// Fails with an Obstacle if no maze fits the sketch.
pub fn GapGraph.of_sketch(sketch: Sketch) -> GapGraph {
  claim if succeeds {
    result.sketch == sketch
      and every edge in result.edges { sketch.gaps.get(edge.gap_index)?.state == :undecided }
  }

  // Otherwise the rooms might be cut off from each other, or have loops inside them.
  _ = tree.fit(sketch)

  rooms = Rooms.of_sketch(sketch)
  (gap_indexes, rooms_beside) = gaps_between_rooms(sketch, rooms)
  var edges = List<Edge>()
  for i, (a, b) in blocks.join_at_hubs(rooms.count, rooms_beside) {
    edges.push(Edge { gap_index: gap_indexes[i], low: min(a, b), high: max(a, b) })
  }

  GapGraph { sketch, node_count: rooms.count, edges }
}

// Returns the index of each undecided gap that's between two different rooms, and those rooms.
fn gaps_between_rooms(sketch: Sketch, rooms: Rooms) -> (List<Size>, List<(Int, Int)>) {
  claim every index in result.0 { sketch.gaps.get(index)?.state == :undecided }

  var gap_indexes = List<Size>(), rooms_beside = List<(Int, Int)>()
  for gap_index, gap in sketch.gaps {
    invariant every index in gap_indexes { sketch.gaps.get(index)?.state == :undecided }

    (a, b) = (rooms.room_of[gap.first], rooms.room_of[gap.second])
    if gap.state == :undecided and a != b {
      gap_indexes.push(gap_index)
      rooms_beside.push((a, b))
    }
  }

  (gap_indexes, rooms_beside)
}
