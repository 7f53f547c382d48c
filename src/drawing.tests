import random
import sim
import ./paper
import ./samples { LongLength, SmallLength }

const sample_text = """
  +   +---+
  | S ?   |
  + ? +   +
  |   | F
  +---+---+

  """

fn sample() -> Drawing {
  var sketch = Sketch.blank(Grid { rows: 2, columns: 2 })
  sketch.set(2, :open)
  sketch.set(3, :wall)
  var drawing = Drawing { sketch }
  drawing.doors.add(Position { down: 0, across: 1 })
  drawing.doors.add(Position { down: 3, across: 4 })
  drawing.marks[Position { down: 1, across: 1 }] = " S "
  drawing.marks[Position { down: 3, across: 3 }] = " F "
  drawing
}

test "walls, openings, undecided gaps, doors and marks are all drawn" {
  expect sample().text() == sample_text
}

test "a drawing is read back whole, however an editor has saved the file" {
  text = each(
    Text(sample_text),
    Text(sample_text.trim_end()),
    sample_text.replace("\n", "  \r\n"),
    "\u{feff}\n\n{sample_text}\n \n",
  )
  expect parse(text) == sample()
}

test "any sketch is drawn as on paper, and reads back with its doors and marks" (
  rows: SmallLength,
  columns: SmallLength,
  states: [State; 60],
  seed: Int,
) {
  var sketch = Sketch.blank(Grid { rows, columns })
  for index in 0..sketch.gaps.size { sketch.set(index, states[index]) }
  var rng = random.new(seed)
  for drawing in [Drawing { sketch }, samples.with_doors_and_marks(sketch, edit rng)] {
    expect drawing.text() == paper.picture(drawing)
    expect parse(drawing.text()) == drawing
  }
}

test "a corridor with a door at each end is an empty line" {
  expect parse("+---+---+\n\n+---+---+").sketch.gaps.map(gap => gap.state) == [:open]
}

test "damaged text is either refused or read without losing anything" {
  var text = copy sample_text.bytes
  text[each(0..text.size)] = each(" \t\n+-|?x\u{e9}".bytes)
  drawing = parse(text) catch _ { return }
  expect drawing.text().lines() == text.utf8_lossy().trim().lines().map(line => line.trim_end())
}

expect parse("") fails SyntaxError { line: 1, column: 1, problem: :no_top_wall }
expect parse("\n +---+") fails SyntaxError { line: 2, column: 1, problem: :no_top_wall }
expect parse("+---+") fails SyntaxError { line: 2, column: 1, problem: :no_bottom_wall }
expect parse("+---+\n|   |\n") fails SyntaxError { line: 3, column: 1, problem: :no_bottom_wall }
expect parse("+---\n|   |\n+---+") fails SyntaxError { line: 1, column: 5, problem: :not_corner }
expect parse("+---+\n|   ||\n+---+") fails SyntaxError { line: 2, column: 6, problem: :too_long }
expect parse("+---+\n|   |\n+- -+") fails SyntaxError { line: 3, column: 2, problem: :not_wide_gap }

expect parse("+---+\n!   |\n+---+") fails SyntaxError {
  line: 2,
  column: 1,
  problem: :not_narrow_gap,
}

expect parse("+---+\n|  |\n+---+") fails SyntaxError { line: 2, column: 2, problem: :not_mark }

expect parse("+---+\n|   ?\n+---+") fails SyntaxError {
  line: 2,
  column: 5,
  problem: :undecided_outer_wall,
}

test "a line that's left out or added is reported where that happened" {
  expect parse("+---+\n+ ? +\n|   |\n+---+") fails SyntaxError {
    line: 2,
    column: 1,
    problem: :not_narrow_gap,
  }

  expect parse("+---+\n|   |\n+---+\nby Anna") fails SyntaxError {
    line: 4,
    column: 1,
    problem: :not_narrow_gap,
  }
}

test "the first line that's out of place is the one reported, however many follow it" (
  rows: SmallLength,
  columns: SmallLength,
  seed: Int,
) {
  var rng = random.new(seed)
  sketch = samples.half_drawn(Grid { rows, columns }, rows * columns, edit rng)
  text = paper.picture(samples.with_doors_and_marks(sketch, edit rng))
  lines = text.lines()
  for good in 1..=lines.size {
    // The next line is a repeat, a stray one, or the one after it.
    var endings = [lines[good - 1..], ["by Anna"] + lines[good..]].map(rest => rest.join("\n"))
    if good + 1 < lines.size { endings.push(lines[good + 1..].join("\n")) }
    for ending in endings {
      for note in ["", "\nthe end"] {
        expect wrong_line("{lines[..good].join("\n")}\n{ending}{note}") == good + 1
      }
    }
  }
}

fn wrong_line(text: Str) -> Int? {
  _ = parse(text) catch e { return e.line }
  none
}

fn bytes_to_parse(text: Str) -> Int {
  sim.bytes_allocated(() => { _ = wrong_line(text) })
}

test "a long top wall over blank lines is refused without taking much memory" {
  text = "+---".repeat(1000) + "+" + "\n".repeat(2000) + "+"
  expect wrong_line(text) == 3
  expect bytes_to_parse(text) < 1_000_000
}

test "reading takes memory in proportion to the text, wherever it stops being a sketch" (
  rows: LongLength,
  columns: LongLength,
  seed: Int,
) {
  var rng = random.new(seed)
  text = Drawing { sketch: Sketch.blank(Grid { rows, columns }) }.text()
  lines = text.lines()
  for good in [1, rng.between(2, 9), rng.between(1, lines.size), lines.size] {
    kept = rng.below(6)
    short = List.filled_by(lines.size, i => if i < good { lines[i] } else { lines[i][..kept] })
    damaged = short.join("\n") + if good < lines.size { "+" } else { "" }
    expect bytes_to_parse(damaged) <= 200 * damaged.size
  }
}
