import ./grid { Grid }
import ./model

fn nat(number: Int) -> Nat { Nat.from_u64(u64(number)) }

test "the count is what trying every completion finds" {
  for sketch in model.sketches() {
    total = count(sketch) catch _ { Nat.zero() }
    expect total == nat(model.completions(sketch).size)
  }
}

fn blank_count(rows: Int, columns: Int) -> Text {
  count(Sketch.blank(Grid { rows, columns })).decimal()
}

// These are from A007341 and A001353 in the On-Line Encyclopedia of Integer Sequences.
test "blank sketches have their published counts" {
  expect blank_count(3, 3) == "192"
  expect blank_count(4, 4) == "100352"
  expect blank_count(8, 8) == "126231322912498539682594816"
  expect blank_count(10, 10) == "5694319004079097795957215725765328371712000"
  expect blank_count(2, 10) == "151316" and blank_count(10, 2) == "151316"
}
