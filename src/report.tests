import ./drawing

expect total_line(Nat.from_u64(1)) == "1 perfect maze fits this sketch.\n"
expect total_line(Nat.from_u64(100_352)) == "100,352 perfect mazes fit this sketch.\n"

fn label(open: u64, closed: u64) -> Text {
  chance_label(Split { open: Nat.from_u64(open), closed: Nat.from_u64(closed) })
}

expect label(0, 5) == "no" and label(5, 0) == "yes"
expect label(1, 2) == "33%" and label(2, 1) == "67%" and label(1, 7) == "13%"
expect label(1, 199) == "1%" and label(1, 200) == "<1%"
expect label(198, 1) == "99%" and label(199, 1) == ">99"

const sample = """
  +   +---+---+
  | S     ?   |
  +   + ? +---+
  |       ? F
  +---+---+---+
  """

test "the chart keeps what's drawn, and labels what isn't" {
  paper = drawing.parse(sample)
  expected = """
         A     B     C
      +     +-----+-----+
    1 |  S       yes    |
      +     + no  +-----+
    2 |          yes F
      +-----+-----+-----+

    An undecided gap shows its chance of being open, or yes or no if that's certain.
    1 perfect maze fits this sketch.

    """
  expect odds_chart(paper, counting.odds(paper.sketch)) == expected
}
