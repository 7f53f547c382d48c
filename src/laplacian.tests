import random
import ./grid { Grid }
import ./samples { LargeLength }

// The work of counting, and of finding odds, grows with the entries that elimination fills in.
test "if only one maze fits, counting takes at most one entry for each room" (
  rows: LargeLength,
  columns: LargeLength,
  seed: Int,
) {
  var rng = random.new(seed)
  sketch = samples.with_one_maze(Grid { rows, columns }, rng.below(rows * columns), edit rng)
  graph = GapGraph.of_sketch(sketch)
  elimination = eliminate(graph)
  expect elimination.tree_count().to_u64() == 1
  expect elimination.rows.sum(row => row.size) <= graph.node_count
}
