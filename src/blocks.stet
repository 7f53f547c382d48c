// A block is a largest part of a graph that stays connected when any one node is taken away. It may
// be just one edge. No loop leaves its block, so a spanning tree is a separate choice of one for
// each block, and it makes no difference where the blocks are joined.
import graph { Network }

// Takes a connected graph apart into its blocks, and joins them again at their hubs, which together
// become node 0. Returns the new ends of each edge. There are as many nodes as before, and the same
// sets of edges are spanning trees. A block's other nodes keep their order.
pub fn join_at_hubs(node_count: Size, edges: [(Int, Int)]) -> List<(Int, Int)> {
  var joined = copy edges, next_number = 1

  // These are only about the current block. A node can be in several.
  var degrees = List.filled(node_count, 0), numbers = List.filled(node_count, 0)
  for_each_block(node_count, edges, block => {
    var nodes = List<Int>()
    for edge in block {
      for node in [edges[edge].0, edges[edge].1] {
        if degrees[node] == 0 { nodes.push(node) }
        degrees[node] += 1
      }
    }

    nodes.sort()
    hub = choose_hub(nodes, degrees)
    for node in nodes {
      degrees[node] = 0
      numbers[node] = if node == hub { 0 } else { next_number }
      if node != hub { next_number += 1 }
    }

    for edge in block {
      joined[edge] = (numbers[edges[edge].0], numbers[edges[edge].1])
    }
  })

  joined
}

// Any node would do, but a random walk soon meets this one: the middle of those with most edges.
fn choose_hub(nodes: [Int], degrees: [Int]) -> Int {
  most = nodes.map(node => degrees[node]).max()
  busiest = nodes.filter(node => degrees[node] == most)
  busiest[busiest.size / 2]
}

// A node on the path of a depth-first search.
data Visit {
  node: Size,
  edges_before: Size,  // How many edges were pending before the one that led here.
  least_depth: Int,    // The nearest to the root that an edge leads, from here or from below.
  edges_tried: Size = 0,
}

const unreached = -1

// Passes on the indexes of each block's edges, by Hopcroft and Tarjan's algorithm. It keeps its own
// stack, since a path may pass through a million nodes.
fn for_each_block(node_count: Size, edges: [(Int, Int)], handle: fn([Size])) {
  network = Network.undirected(node_count, edges) else panic("memory runs out before 2^30 edges")
  var depths = List.filled(node_count, unreached), is_followed = List.filled(edges.size, false)
  var path: List<Visit> = [Visit { node: 0, edges_before: 0, least_depth: 0 }]
  var pending = List<Size>()
  depths[0] = 0
  loop {
    depth = path.size - 1
    Visit { node, edges_before, least_depth, edges_tried } = path[depth]
    if network.out_edges(node).get(edges_tried) is some(edge) {
      path[depth].edges_tried += 1
      if is_followed[edge] { continue }
      is_followed[edge] = true
      next = network.successors(node)[edges_tried]
      if depths[next] == unreached {
        depths[next] = depth + 1
        path.push(Visit { node: next, edges_before: pending.size, least_depth: depth + 1 })
      } else {
        path[depth].least_depth = min(least_depth, depths[next])
      }

      pending.push(edge)
    } else {
      if depth == 0 { return }
      path.truncate(depth)
      path[depth - 1].least_depth = min(path[depth - 1].least_depth, least_depth)

      // If nothing from here on leads past the node before, then that node ends a block.
      if least_depth >= depth - 1 {
        handle(pending[edges_before..])
        pending.truncate(edges_before)
      }
    }
  }
}

expect join_at_hubs(1, []).is_empty()
expect join_at_hubs(4, [(0, 1), (1, 2), (2, 3)]) == [(3, 0), (2, 0), (1, 0)]

test "two edges between the same nodes are a block, and so is a loop" {
  expect join_at_hubs(5, [(0, 1), (0, 1), (1, 2), (2, 3), (3, 4), (2, 4)])
    == [(4, 0), (4, 0), (3, 0), (1, 0), (0, 2), (1, 2)]
}
