const sample_text = """
  +   +---+
  | S ?   |
  + ? +   +
  |   | F
  +---+---+

  """

fn sample() -> Drawing {
  var sketch = Sketch.blank(Grid { rows: 2, columns: 2 })
  sketch.set(2, :open)
  sketch.set(3, :wall)
  var drawing = Drawing { sketch }
  drawing.doors.add(Position { down: 0, across: 1 })
  drawing.doors.add(Position { down: 3, across: 4 })
  drawing.marks[Position { down: 1, across: 1 }] = " S "
  drawing.marks[Position { down: 3, across: 3 }] = " F "
  drawing
}

test "walls, openings, undecided gaps, doors and marks are all drawn" {
  expect sample().text() == sample_text
}
