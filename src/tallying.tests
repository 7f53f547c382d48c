// Two more ways to count a sketch's mazes, for sketches that are too large to try every completion.
// They share no code with the program's counting.
import big { Nat }
import ./sketch { Sketch }

// Decides the gaps a square at a time, without any matrix. All that matters of the part that's done
// is which of its latest squares are joined, so the ways to reach each such pattern are added up.
// A pattern gives squares the same number if they're joined.
pub fn count_by_sweeping(sketch: Sketch) -> Nat {
  columns = sketch.grid.columns
  var ways = Map<List<Int>, Nat>()
  ways[List<Int>()] = Nat.from_u64(1)
  for square in 0..sketch.grid.rows * columns {
    ways = advance(ways, pattern => [pattern + [pattern.size]])
    for gap in sketch.gaps.filter(gap => gap.second == square) {
      ways = advance(ways, pattern => {
        (here, there) = (pattern[pattern.size - 1], pattern[pattern.size - 1 - square + gap.first])
        var next = List<List<Int>>()
        if gap.state != :open { next.push(pattern) }

        // An opening between squares that are joined already would be a second route.
        if gap.state != :wall and here != there { next.push(merged(pattern, here, there)) }
        next
      })
    }

    // The square above has no gaps left, so it needs a route to one that has.
    if square >= columns {
      ways = advance(ways, pattern => if pattern[1..].has(pattern[0]) {
        [copy pattern[1..]]
      } else {
        []
      })
    }
  }

  ways.get(List.filled(columns, 0)) else Nat.zero()
}

fn advance(
  ways: Map<List<Int>, Nat>,
  next_patterns: fn(List<Int>) -> List<List<Int>>,
) -> Map<List<Int>, Nat> {
  var next_ways = Map<List<Int>, Nat>()
  for pattern, count in ways {
    for next in next_patterns(pattern) {
      renumbered = next.map(number => next.find(number) else panic("it's one of them"))
      edit sum = next_ways.get_or_insert(renumbered, Nat.zero())
      sum = sum.add(count)
    }
  }

  next_ways
}

fn merged(numbers: [Int], kept: Int, lost: Int) -> List<Int> {
  numbers.map(number => if number == lost { kept } else { number })
}

pub const prime = 2_147_483_647

// The count's remainder when it's divided by `prime`, from a full matrix and the textbook's
// elimination. This is quick enough for a page of squares.
pub fn count_modulo_prime(sketch: Sketch) -> Int {
  var areas = List.filled_by(sketch.grid.rows * sketch.grid.columns, square => square)
  for gap in sketch.gaps.filter(gap => gap.state == :open) {
    if areas[gap.first] == areas[gap.second] { return 0 }
    areas = merged(areas, areas[gap.second], areas[gap.first])
  }

  distinct = Set.of(areas).keys().sorted()
  var matrix = List.filled(distinct.size, List.filled(distinct.size, 0))
  for gap in sketch.gaps.filter(gap => gap.state == :undecided) {
    a = distinct.partition_point(area => area < areas[gap.first])
    b = distinct.partition_point(area => area < areas[gap.second])
    matrix[a][a] += 1
    matrix[b][b] += 1
    matrix[a][b] -= 1
    matrix[b][a] -= 1
  }

  determinant(matrix, distinct.size - 1)
}

// Of the first `size` rows and columns.
fn determinant(take matrix: List<List<Int>>, size: Int) -> Int {
  var product = 1
  for step in 0..size {
    offset = matrix[step..size].find_where(row => row[step] != 0) else return 0
    if offset > 0 {
      matrix.swap(step, step + offset)
      product = -product
    }

    pivot_row = copy matrix[step]
    product = (product * pivot_row[step]).floor_mod(prime)
    scale = inverse(pivot_row[step])
    for edit row in matrix[step + 1..size] {
      if row[step] == 0 { continue }
      factor = row[step] * scale % prime
      for column in step..size {
        row[column] = (row[column] - factor * pivot_row[column]) % prime
      }
    }
  }

  product
}

// By Fermat's little theorem.
fn inverse(number: Int) -> Int {
  var power = 1
  for bit in reverse 0..31 {
    power = power * power % prime
    if ((prime - 2) >> bit) % 2 == 1 { power = power * number % prime }
  }

  power
}
