import random
import ./drawing
import ./grid { Grid }
import ./model
import ./paper
import ./samples { SmallLength }
import ./tree

const sample = """
  +   +---+---+
  | S     ?   |
  +   + ? +---+
  |       ? F
  +---+---+---+
  """

fn label(open: u64, closed: u64) -> Text {
  chance_label(Split { open: Nat.from_u64(open), closed: Nat.from_u64(closed) })
}

fn shown_around(line: Str, middle: Int) -> Str { line[middle - 1..middle + 2].trim() }

// In a chart's lines, the middle of the piece that's `across` from the left is at
// `left + step * across`.
data Layout { left: Int, step: Int }

fn layout(top_wall: [u8], columns: Int) -> Layout {
  Layout {
    left: top_wall.find('+') else panic("the top wall has corners"),
    step: (top_wall.trim().size - 1) / (2 * columns),
  }
}

expect total_line(Nat.from_u64(1)) == "1 perfect maze fits this sketch.\n"
expect total_line(Nat.from_u64(100_352)) == "100,352 perfect mazes fit this sketch.\n"

test "only the gaps that were added are counted as drawn, with commas in thousands" {
  var before = Sketch.blank(Grid { rows: 40, columns: 40 })
  before.set(0, :open)
  before.set(1, :wall)

  // The first 25 rows have 79 gaps each, of the 3,120 in all.
  expect drawn_line(before, before.completed(gap => gap.first < 25 * 40))
    == "Drew 1,973 openings and 1,145 walls.\n"
}

expect label(0, 5) == "no" and label(5, 0) == "yes"
expect label(1, 2) == "33%" and label(2, 1) == "67%" and label(1, 7) == "13%"
expect label(1, 199) == "1%" and label(1, 200) == "<1%"
expect label(198, 1) == "99%" and label(199, 1) == ">99"

test "the chart keeps what's drawn, and labels what isn't" {
  drawn = drawing.parse(sample)
  expected = """
         A     B     C
      +     +-----+-----+
    1 |  S       yes    |
      +     + no  +-----+
    2 |          yes F
      +-----+-----+-----+

    An undecided gap shows its chance of being open, or yes or no if that's certain.
    1 perfect maze fits this sketch.

    """
  expect odds_chart(drawn, counting.odds(drawn.sketch)) == expected
}

test "a finished maze's chart has no chances to explain" {
  drawn = drawing.parse("+---+\n|   |\n+---+")
  expect odds_chart(drawn, counting.odds(drawn.sketch))
    == "     A\n  +-----+\n1 |     |\n  +-----+\n\n1 perfect maze fits this sketch.\n"
}

test "a large chart has each gap's own chance between its squares, under their names" {
  sketch = samples.large_sketch()
  found = counting.odds(sketch)
  lines = odds_chart(Drawing { sketch }, found).lines().map(line => line.pad_end(200))
  for column in 0..28 {
    expect shown_around(lines[0], 6 * column + 6) == paper.column_letters(column)
  }

  for row in 0..11 { expect lines[2 * row + 2][..2].trim() == "{row + 1}" }
  for index, gap in sketch.gaps {
    expected = match gap.state {
      :undecided => chance_label(found.splits[index])
      :open => ""
      :wall => if gap.second == gap.first + 1 { "|" } else { "---" }
    }

    line = gap.first / 28 + gap.second / 28 + 2
    expect shown_around(lines[line], 3 * (gap.first % 28 + gap.second % 28) + 6) == expected
  }
}

test "a large table has each gap's own counts, whether or not it's decided" {
  sketch = samples.large_sketch()
  found = counting.odds(sketch)
  lines =
    counts_table(sketch, found).replace(",", "").lines().map(line => line.words().list().join(" "))
  expect lines[1..] == List.filled_by(sketch.gaps.size, index => {
    (gap, split) = (sketch.gaps[index], found.splits[index])
    names = "{paper.name(gap.first, 28)} {paper.name(gap.second, 28)}"
    "{names} {gap.state.name} {split.open} {split.closed} {chance_label(split)}"
  })
}

test "a number in a square doesn't run into the chance beside it" {
  drawn = drawing.parse("+---+---+\n| 1.?   |\n+ ? +   +\n|   ?END\n+   +---+")
  expected = """
          A       B
      +-------+-------+
    1 |   1. 67%      |
      +  67%  +       +
    2 |      67% END
      +       +-------+
    """
  expect odds_chart(drawn, counting.odds(drawn.sketch)).cut_text("\n\n").0 == expected
}

test "whatever the marks, each chance stands alone in its gap, and all else is as it was drawn" (
  rows: SmallLength,
  columns: SmallLength,
  seed: Int,
) {
  var rng = random.new(seed)
  sketch = samples.half_drawn(Grid { rows, columns }, rows * columns, edit rng)
  drawn = samples.with_doors_and_marks(sketch, edit rng)
  found = counting.odds(sketch)
  lines = odds_chart(drawn, found).lines().map(line => line.pad_end(100))
  Layout { left, step } = layout(lines[1], columns)
  for column in 0..columns {
    expect shown_around(lines[0], left + step * (2 * column + 1)) == paper.column_letters(column)
  }

  for down, line in paper.picture(drawn).lines().map(line => line.pad_end(100)) {
    for across in 0..=2 * columns {
      (middle, reach) = (left + step * across, across % 2)
      piece = line[2 * across - reach..2 * across + reach + 1]
      expect piece.has('?') or lines[down + 1][middle - reach..middle + reach + 1] == piece
    }
  }

  for index, gap in sketch.gaps {
    if gap.state != :undecided { continue }
    line = lines[gap.first / columns + gap.second / columns + 2]
    middle = left + step * (gap.first % columns + gap.second % columns + 1)
    expect line[middle - 2..middle + 3].trim() == chance_label(found.splits[index])
  }
}

test "the key has a star at each step of the route, and is otherwise the sketch as it's charted" (
  rows: SmallLength,
  columns: SmallLength,
  seed: Int,
) {
  var rng = random.new(seed)
  sketch = samples.half_drawn(Grid { rows, columns }, rows * columns, edit rng)
  drawn = samples.with_doors_and_marks(sketch, edit rng)
  route = model.route(tree.fit(sketch), rng.below(rows * columns), rng.below(rows * columns))
  var expected = drawn.chart_with_labels(sketch.gaps.map(_ => Text("?")))
    .lines()
    .map(line => line.pad_end(100).into_bytes())
  Layout { left, step } = layout(expected[1], columns)
  for i, a in route {
    for b in route[max(i - 1, 0)..i + 1] {
      (down, across) = (a / columns + b / columns + 1, a % columns + b % columns + 1)
      if not drawn.marks.has(drawing.Position { down, across }) {
        expected[down + 1][left + step * across] = '*'
      }
    }
  }

  chart = expected.map(line => "{line.utf8_lossy().trim_end()}\n").join("")
  names = route.map(square => paper.name(square, columns)).join(" ")
  expect answer_key(drawn, route.map(square => Size(square)))
    == "{chart}\nThe route from S to F has {route.size} squares.\n{names}\n"
}

test "a long route's length has commas" {
  drawn = Drawing { sketch: Sketch.blank(Grid { rows: 1200, columns: 1 }) }
  expect answer_key(drawn, List.filled_by(1200, square => square)).contains(" has 1,200 squares.\n")
}

test "a column's name stays over its squares, even past ZZZ" {
  sketch = Sketch.blank(Grid { rows: 1, columns: 18_290 })
  names = odds_chart(Drawing { sketch }, counting.odds(sketch)).cut('\n').0 + " "
  for column in 0..18_290 {
    expect names[6 * column + 3..6 * column + 8].trim() == grid.column_name(column)
  }
}
