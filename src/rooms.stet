// Squares that are joined by openings make a room.
import graph
import ./grid { Grid }
import ./sketch { Sketch }

// Rooms are numbered from 0. `room_of` has the number of each square's room.
pub type Rooms { pub readonly count: Size, pub readonly room_of: List<Size> }

pub fn Rooms.of_sketch(sketch: Sketch) -> Rooms {
  var joined = graph.UnionFind.new()
  for gap in sketch.gaps {
    if gap.state == :open { _ = joined.union(gap.first, gap.second) }
  }

  number_rooms(sketch.grid, edit joined)
}

fn number_rooms(grid: Grid, edit joined: graph.UnionFind) -> Rooms {
  var numbers = Map<Size, Size>()
  for square in sweep(grid) {
    room = joined.find(square)
    if not numbers.has(room) { numbers[room] = numbers.size }
  }

  room_of = List.filled_by(grid.square_count(), square => {
    numbers.get(joined.find(square)) else panic("the sweep meets every square")
  })

  Rooms { count: numbers.size, room_of }
}

// Every square, by rows or by columns, whichever are shorter. Numbering the rooms in this order
// keeps the Laplacian sparse while it's eliminated.
fn sweep(grid: Grid) -> List<Size> {
  List.filled_by(grid.square_count(), step => {
    if grid.columns <= grid.rows {
      step
    } else {
      grid.square_at(step % grid.rows, step / grid.rows)
    }
  })
}
