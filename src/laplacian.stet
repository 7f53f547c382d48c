// Kirchhoff's matrix-tree theorem, in exact integers.
//
// The Laplacian has each room's number of links on its diagonal, and minus the number of links
// between two rooms elsewhere. Without the row and the column of room 0, its determinant is the
// number of spanning trees.
import big { Integer }
import ./rooms { Link, Rooms }

// The matrices here are symmetric and sparse, so a row has only the columns up to the diagonal,
// and only some of those.
type Row = Map<Size, Integer>

// The Laplacian after Bareiss's fraction-free elimination, from the last room down to room 1.
// minors[k] is the determinant of the rows and columns from k on, so the last, of none, is 1.
// Nothing is kept for room 0.
pub type Elimination { rows: List<Row>, minors: List<Integer> }

pub fn eliminate(rooms: Rooms) -> Elimination {
  var rows = laplacian(rooms)
  var minors = List.filled(rooms.count + 1, Integer.from_int(1))

  // A step only scales a row that isn't linked to its pivot, so that's put off until the row is
  // next needed. This is the last step that each row has been through.
  var last_steps = List.filled(rooms.count, rooms.count)

  // The rooms are connected, so the matrix is positive definite, and no pivot is 0.
  for step in reverse 1..rooms.count {
    divisor = minors[step + 1]
    linked = rows[step].keys()
    for room in linked {
      if last_steps[room] != step + 1 { scale(edit rows[room], divisor, minors[last_steps[room]]) }
      last_steps[room] = step
    }

    pivot_row = rows[step]
    pivot = entry(pivot_row, step)
    for room, factor in pivot_row {
      if room == step { continue }
      edit row = rows[room]
      for _, edit value in row { value = value.mul(pivot) }
      for column, value in pivot_row {
        if column <= room { add(edit row, column, factor.mul(value).neg()) }
      }

      for _, edit value in row { value = divide_exactly(value, divisor) }
    }

    minors[step] = pivot
  }

  Elimination { rows, minors }
}

pub fn Elimination.tree_count(self) -> big.Nat { as_count(@minors[1]) }

// How many of the spanning trees use each link. That's the total times the resistance between the
// link's ends, if every link were a resistor of one ohm.
pub fn Elimination.tree_counts_using(self, links: [Link]) -> List<big.Nat> {
  adjugate = @adjugate()
  links.map(link => {
    high = entry(adjugate[link.high], link.high)
    if link.low == 0 { return as_count(high) }
    low = entry(adjugate[link.low], link.low)
    between = entry(adjugate[link.high], link.low)
    as_count(high.add(low).sub(between.mul_int(2)))
  })
}

// The inverse times the determinant, by Takahashi's recurrence. It only has entries where the
// elimination does, which covers every link, and costs about as much as one more determinant.
fn Elimination.adjugate(self) -> List<Row> {
  var adjugate = List.filled(@rows.size, Map<Size, Integer>())
  for room in 1..@rows.size {
    // The diagonal comes last, since it needs the rest of its row.
    for column in @rows[room].keys().sorted() {
      var sum = if column == room { @minors[1].mul(@minors[room + 1]) } else { Integer.from_int(0) }
      for other, factor in @rows[room] {
        if other == room { continue }
        sum = sum.sub(factor.mul(entry(adjugate[max(other, column)], min(other, column))))
      }

      adjugate[room][column] = divide_exactly(sum, @minors[room])
    }
  }

  adjugate
}

fn laplacian(rooms: Rooms) -> List<Row> {
  one = Integer.from_int(1)
  var rows = List.filled(rooms.count, Map<Size, Integer>())
  for link in rooms.links {
    add(edit rows[link.high], link.high, one)
    if link.low == 0 { continue }
    add(edit rows[link.low], link.low, one)
    add(edit rows[link.high], link.low, one.neg())
  }

  rows
}

fn entry(row: Row, column: Size) -> read Integer {
  row.get(column) else panic("elimination fills in every entry that's needed later")
}

fn add(edit row: Row, column: Size, amount: Integer) {
  edit value = row.get_or_insert(column, Integer.from_int(0))
  value = value.add(amount)
}

fn scale(edit row: Row, numerator: Integer, denominator: Integer) {
  for _, edit value in row { value = divide_exactly(value.mul(numerator), denominator) }
}

fn divide_exactly(dividend: Integer, divisor: Integer) -> Integer {
  division = dividend.div_rem_truncated(divisor) else panic("no pivot is 0")
  if not division.remainder.is_zero() { panic("every quotient is a minor, so it's whole") }
  division.quotient
}

fn as_count(number: Integer) -> big.Nat {
  require not number.negative

  number.magnitude
}
