// Kirchhoff's matrix-tree theorem, in exact integers.
//
// The Laplacian has each node's number of edges on its diagonal, and minus the number of edges
// between two nodes elsewhere. Without the row and the column of the hub, its determinant is the
// number of spanning trees.
import big { Integer }
import ./gap_graph { Edge, GapGraph, hub }

// The matrices here are symmetric and sparse, so a row has only the columns up to the diagonal,
// and only some of those.
type Row = Map<Size, Integer>

// The Laplacian after Bareiss's fraction-free elimination, from the last node down to node 1.
// minors[k] is the determinant of the rows and columns from k on, so the last, of none, is 1.
// Nothing is kept for the hub, which is node 0.
pub type Elimination { rows: List<Row>, minors: List<Integer> }

pub fn eliminate(graph: GapGraph) -> Elimination {
  var rows = laplacian(graph)
  var minors = List.filled(graph.node_count + 1, Integer.from_int(1))

  // A step only scales a row that isn't linked to its pivot, so that's put off until the row is
  // next needed. This is the last step that each row has been through.
  var last_steps = List.filled(graph.node_count, graph.node_count)

  // The nodes are connected, so the matrix is positive definite, and no pivot is 0.
  for step in reverse 1..graph.node_count {
    divisor = minors[step + 1]
    linked = rows[step].keys()
    for node in linked {
      if last_steps[node] != step + 1 { scale(edit rows[node], divisor, minors[last_steps[node]]) }
      last_steps[node] = step
    }

    pivot_row = rows[step]
    pivot = entry(pivot_row, step)
    for node, factor in pivot_row {
      if node == step { continue }
      edit row = rows[node]
      for _, edit value in row { value = value.mul(pivot) }
      for column, value in pivot_row {
        if column <= node { add(edit row, column, factor.mul(value).neg()) }
      }

      for _, edit value in row { value = divide_exactly(value, divisor) }
    }

    minors[step] = pivot
  }

  Elimination { rows, minors }
}

pub fn Elimination.tree_count(self) -> big.Nat { as_count(@minors[1]) }

// How many of the spanning trees use each edge. That's the total times the resistance between the
// edge's ends, if every edge were a resistor of one ohm.
pub fn Elimination.tree_counts_using(self, edges: [Edge]) -> List<big.Nat> {
  adjugate = @adjugate()
  edges.map(edge => {
    high = entry(adjugate[edge.high], edge.high)
    if edge.low == hub { return as_count(high) }
    low = entry(adjugate[edge.low], edge.low)
    between = entry(adjugate[edge.high], edge.low)
    as_count(high.add(low).sub(between.mul_int(2)))
  })
}

// The inverse times the determinant, by Takahashi's recurrence. It only has entries where the
// elimination does, which covers every edge, and costs about as much as one more determinant.
fn Elimination.adjugate(self) -> List<Row> {
  var adjugate = List.filled(@rows.size, Map<Size, Integer>())
  for node in 1..@rows.size {
    // The diagonal comes last, since it needs the rest of its row.
    for column in @rows[node].keys().sorted() {
      var sum = if column == node { @minors[1].mul(@minors[node + 1]) } else { Integer.from_int(0) }
      for other, factor in @rows[node] {
        if other == node { continue }
        sum = sum.sub(factor.mul(entry(adjugate[max(other, column)], min(other, column))))
      }

      adjugate[node][column] = divide_exactly(sum, @minors[node])
    }
  }

  adjugate
}

fn laplacian(graph: GapGraph) -> List<Row> {
  one = Integer.from_int(1)
  var rows = List.filled(graph.node_count, Map<Size, Integer>())
  for edge in graph.edges {
    add(edit rows[edge.high], edge.high, one)
    if edge.low == hub { continue }
    add(edit rows[edge.low], edge.low, one)
    add(edit rows[edge.high], edge.low, one.neg())
  }

  rows
}

fn entry(row: Row, column: Size) -> read Integer {
  row.get(column) else panic("elimination fills in every entry that's needed later")
}

fn add(edit row: Row, column: Size, amount: Integer) {
  edit value = row.get_or_insert(column, Integer.from_int(0))
  value = value.add(amount)
}

fn scale(edit row: Row, numerator: Integer, denominator: Integer) {
  for _, edit value in row { value = divide_exactly(value.mul(numerator), denominator) }
}

fn divide_exactly(dividend: Integer, divisor: Integer) -> Integer {
  division = dividend.div_rem_truncated(divisor) else panic("no pivot is 0")
  if not division.remainder.is_zero() { panic("every quotient is a minor, so it's whole") }
  division.quotient
}

fn as_count(number: Integer) -> big.Nat {
  require not number.negative

  number.magnitude
}
