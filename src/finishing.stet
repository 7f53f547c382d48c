// Picks one of the mazes that fit a sketch, each as likely as any other.
import ./perfect { completes }
import ./rooms { Link, Rooms }
import ./sketch { Sketch }

// `random_below(n)` has to give each number from 0 to n - 1 the same chance. If no maze fits, this
// fails with the Obstacle that says why.
pub fn finish(sketch: Sketch, random_below: fn(Int) -> Int) -> Sketch {
  // A finished maze keeps every wall and opening that was drawn.
  claim if succeeds {
    result.grid == sketch.grid and completes(result.gaps, sketch.gaps)
  }

  var is_chosen = List.filled(sketch.gaps.size, false)
  for link in random_spanning_tree(Rooms.of_sketch(sketch), random_below) {
    is_chosen[link.gap_index] = true
  }

  var maze = copy sketch
  for index, gap in sketch.gaps {
    if gap.state == :undecided {
      maze.set(index, if is_chosen[index] { :open } else { :wall })
    }
  }

  maze
}

// Wilson's algorithm. The better-known ways to make a maze, such as a depth-first search or
// opening gaps in a shuffled order, favor some mazes over others.
fn random_spanning_tree(rooms: Rooms, random_below: fn(Int) -> Int) -> List<Link> {
  var links_at = List.filled(rooms.count, List<Link>())
  for link in rooms.links {
    links_at[link.low].push(link)
    links_at[link.high].push(link)
  }

  var chosen = List<Link>(), last_exits = List.filled(rooms.count, 0)
  var is_joined = List.filled_by(rooms.count, room => room == 0)
  for start in 0..rooms.count {
    // Wander until the tree is met. Keeping only the last exit from each room erases the loops.
    var room = start
    while not is_joined[room] {
      last_exits[room] = random_below(links_at[room].size)
      room = links_at[room][last_exits[room]].other_end(room)
    }

    room = start
    while not is_joined[room] {
      link = links_at[room][last_exits[room]]
      chosen.push(link)
      is_joined[room] = true
      room = link.other_end(room)
    }
  }

  chosen
}
