// The squared paper. Squares are numbered from 0 in reading order, and named as in a spreadsheet.

// The most that graph.UnionFind can number.
const max_squares = 1 << 32

pub type Length = Int where 1 <= it <= max_squares

pub data Grid { rows: Length, columns: Length } where rows * columns <= max_squares

pub fn Grid.of_size(rows: Int, columns: Int) -> Grid? {
  if rows < 1 or columns < 1 or rows > max_squares / columns { return none }
  Grid { rows, columns }
}

pub fn Grid.square_count(self) -> Size { @rows * @columns }

pub fn Grid.square_at(self, row: Int, column: Int) -> Size { row * @columns + column }

pub spec fn Grid.has_square(self, square: Int) -> Bool { 0 <= square < @rows * @columns }

// The two squares share a side: `second` is just to the right of `first`, or just below it.
pub spec fn Grid.are_neighbors(self, first: Int, second: Int) -> Bool {
  opaque

  (down, across) = (second / @columns - first / @columns, second % @columns - first % @columns)
  @has_square(first)
    and @has_square(second)
    and ((down == 0 and across == 1) or (down == 1 and across == 0))
}

pub fn Grid.name(self, square: Size) -> Text {
  "{column_name(square % @columns)}{square / @columns + 1}"
}

pub fn Grid.square_named(self, name: Str) -> Size? {
  for square in 0..@square_count() {
    if @name(square).equals_no_case_ascii(name) { return square }
  }

  none
}

// Column 0 is A, and AA comes after Z.
pub fn column_name(column: Size) -> Text {
  letter = Char('A' + u8(column % 26))
  if column < 26 { "{letter}" } else { "{column_name(column / 26 - 1)}{letter}" }
}

expect Grid { rows: 2, columns: 3 }.name(0) == "A1"
expect Grid { rows: 2, columns: 3 }.name(5) == "C2"
expect [25, 26, 701, 702].map(column => column_name(column)) == ["Z", "AA", "ZZ", "AAA"]
