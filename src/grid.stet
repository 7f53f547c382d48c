// The squared paper. Squares are numbered from 0 in reading order, and named as in a spreadsheet.
part proofs/grid

// The most that graph.UnionFind can number.
const max_squares = 1 << 32

pub type Length = Int where 1 <= it <= max_squares

pub data Grid { rows: Length, columns: Length } where rows * columns <= max_squares

pub data TooManySquares {}

pub fn TooManySquares.describe(self) -> Text { "that's too many squares to number" }

pub fn Grid.of_size(rows: Int, columns: Int) -> Grid? {
  if rows < 1 or columns < 1 or rows > max_squares / columns { return none }
  Grid { rows, columns }
}

pub fn Grid.square_count(self) -> Size { @rows * @columns }

pub fn Grid.square_at(self, row: Int, column: Int) -> Size { row * @columns + column }

pub spec fn Grid.has_square(self, square: Int) -> Bool { 0 <= square < @rows * @columns }

// The two squares share a side: `second` is just to the right of `first`, or just below it.
pub spec fn Grid.are_neighbors(self, first: Int, second: Int) -> Bool {
  opaque

  (down, across) = (second / @columns - first / @columns, second % @columns - first % @columns)
  @has_square(first)
    and @has_square(second)
    and ((down == 0 and across == 1) or (down == 1 and across == 0))
}

// The two squares are in the same row, or the same column.
pub fn Grid.are_in_line(self, a: Size, b: Size) -> Bool {
  a / @columns == b / @columns or a % @columns == b % @columns
}

// The square's row is between those of the other two, and so is its column.
pub spec fn Grid.is_between(self, square: Int, a: Int, b: Int) -> Bool {
  min(a / @columns, b / @columns) <= square / @columns <= max(a / @columns, b / @columns)
    and min(a % @columns, b % @columns) <= square % @columns <= max(a % @columns, b % @columns)
}

// A square's name is its column's letters, in either case, and then its row's number.
pub spec fn Grid.is_name_of(self, name: [u8], square: Int) -> Bool {
  opaque

  split = name.find_where(byte => not byte.is_letter()) else name.size
  @has_square(square)
    and column_number(name[..split]) == square % @columns + 1
    and name[split..] == signed_decimal(square / @columns + 1)
}

// A is 1, Z is 26, and AA is 27.
pub spec fn column_number(letters: [u8]) -> Int {
  last = letters.last() else return 0
  26 * column_number(letters[..letters.size - 1]) + last.lower_ascii() - 'a' + 1
}

pub fn Grid.name(self, square: Size) -> Text {
  claim if @has_square(square) { @is_name_of(result, square) }

  "{column_name(square % @columns)}{square / @columns + 1}"
}

pub fn Grid.square_named(self, name: Str) -> Size? {
  claim every square: Size { (result == square) == @is_name_of(name, square) }

  split = name.bytes.find_where(byte => not byte.is_letter()) else name.size
  column = try @column_named(name.bytes[..split])
  row = try name.bytes[split..].parse_digits(10)
  if row < 1 or row > @rows { return none }

  // This rules out other spellings of the number, such as A01.
  square = @square_at(row - 1, column)
  own_name = @name(square)
  proof square_has_one_name(self, square, own_name, name)
  if own_name.equals_no_case_ascii(name) { square } else { none }
}

fn Grid.column_named(self, letters: [u8]) -> Size? {
  proved require are_letters(letters)
  claim never panics
  claim if result is some(column) { column + 1 == column_number(letters) and column < @columns }
  claim if result is none { not 1 <= column_number(letters) <= @columns }

  var number = 0
  for letter in letters {
    number = 26 * number + Int(letter.lower_ascii() - 'a') + 1
    if number > @columns { return none }
  }

  Size.of(number - 1)
}

// Column 0 is A, and AA comes after Z.
pub fn column_name(column: Size) -> Text {
  claim are_letters(result) and column_number(result) == column + 1

  letter = Char('A' + u8(column % 26))
  if column < 26 { "{letter}" } else { "{column_name(column / 26 - 1)}{letter}" }
}

expect Grid { rows: 2, columns: 3 }.name(0) == "A1"
expect Grid { rows: 2, columns: 3 }.name(5) == "C2"
expect [25, 26, 701, 702].map(column => column_name(column)) == ["Z", "AA", "ZZ", "AAA"]
expect Grid { rows: 12, columns: 30 }.square_named("aD11") == 329
expect Grid { rows: 12, columns: 30 }.square_named("A01") is none

test "every square is found by its name, and none that's off the paper" {
  (grid, larger) = (Grid { rows: 11, columns: 703 }, Grid { rows: 12, columns: 705 })
  for square in 0..larger.square_count() {
    (row, column) = (square / 705, square % 705)
    expected = if row < 11 and column < 703 { some(row * 703 + column) } else { none }
    expect grid.square_named(larger.name(square)) == expected
  }

  for name in [
    "1",
    "A",
    "A+1",
    "A1 ",
    "A1A",
    "\u{e9}1",
    "Z".repeat(30) + "1",
    "A" + "9".repeat(30),
  ] {
    expect grid.square_named(name) is none
  }
}
