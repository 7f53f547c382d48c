// Reads a drawing back from its text.
part of drawing

// The line and the column count from 1.
pub data SyntaxError { line: Int, column: Int, problem: Problem }

pub table Problem      | message: Str {
  no_top_wall          | "a sketch starts with its top wall, such as +---+---+"
  no_bottom_wall       | "the sketch ends before its bottom wall"
  too_many_squares     | "there are too many squares to number"
  too_long             | "this line is longer than the top wall"
  not_corner           | "expected '+' for a corner"
  not_wide_gap         | "expected '---' for a wall, three spaces for an opening, or ' ? '"
  not_narrow_gap       | "expected '|' for a wall, a space for an opening, or '?'"
  undecided_outer_wall | "the outer wall can't be undecided, so draw it or leave a door"
  not_mark             | "a square holds three plain (ASCII) characters, other than + - | and ?"
}

pub fn SyntaxError.describe(self) -> Text { "line {@line}, column {@column}: {@problem.message}" }

// Blank lines around the drawing are ignored, and so are spaces at the end of a line.
pub fn parse(text: [u8]) -> Drawing {
  unmarked = text.strip_prefix("\u{feff}") else text
  lines = unmarked.split('\n').map(line => line.trim_end())
  top = lines.find_where(line => not line.is_empty())
    else fail SyntaxError { line: 1, column: 1, problem: :no_top_wall }
  bottom = lines.find_last_where(line => not line.is_empty()) else panic("the top isn't blank")
  parse_lines(lines[top..bottom + 1]) catch e { fail SyntaxError { ..e, line: top + e.line } }
}

// What's been read so far. The sketch is only made once all of it has been, since a few thousand
// blank lines under a long top wall would measure as millions of squares.
data Reading {
  grid: Grid,
  gaps: List<(Position, State)> = [],
  doors: Set<Position> = Set(),
  marks: Map<Position, Text> = Map(),
}

fn parse_lines(lines: [[u8]]) -> Drawing {
  grid = measure(lines)
  var reading = Reading { grid }
  for down, line in lines {
    for across in 0..=2 * grid.columns {
      position = Position { down, across }
      reading.read_piece(position, position.characters_in(line))
    }

    beyond = Position { down, across: 2 * grid.columns + 1 }
    if line.size > beyond.offset() { fail beyond.error(:too_long) }
  }

  // This comes last, since a line that was skipped higher up leaves the drawing short too.
  end = Position { down: lines.size, across: 0 }
  if lines.size <= 2 * grid.rows { fail end.error(:no_bottom_wall) }

  var sketch = Sketch.blank(grid)
  for (position, state) in reading.gaps { sketch.set(gap_at(sketch, position), state) }
  Drawing { sketch, doors: reading.doors, marks: reading.marks }
}

fn measure(lines: [[u8]]) -> Grid {
  start = Position { down: 0, across: 0 }
  if lines[0].size < 2 or not lines[0].starts_with("+") { fail start.error(:no_top_wall) }

  // These round up, so that a drawing that stops short is reported where it stops.
  rows = max(lines.size - 1, 1).ceil_div(2)
  columns = (lines[0].size - 1).ceil_div(4)
  Grid.of_size(rows, columns) else fail start.error(:too_many_squares)
}

fn Reading.read_piece(edit self, position: Position, characters: [u8]) {
  match piece_at(@grid, position) {
    :corner => if characters != "+".bytes { fail position.error(:not_corner) }
    :square => {
      if not characters.all(byte => is_mark(byte)) { fail position.error(:not_mark) }
      if not characters.trim().is_empty() { @marks[position] = characters.utf8_lossy() }
    }
    :outer_wall => match read_state(position, characters) {
      :wall => {}
      :open => @doors.add(position)
      :undecided => fail position.error(:undecided_outer_wall)
    }
    :gap => @gaps.push((position, read_state(position, characters)))
  }
}

fn read_state(position: Position, characters: [u8]) -> State {
  is_wide = position.is_wide()
  State.all.first_where(state => symbol(state, is_wide).bytes == characters)
    else fail position.error(if is_wide { :not_wide_gap } else { :not_narrow_gap })
}

// If a wall's symbols could be marks, a wall that had slipped sideways would be read as an opening.
fn is_mark(byte: u8) -> Bool { byte is ' '..='~' and byte is not '+' | '-' | '|' | '?' }

// How many characters come before this position in its line.
fn Position.offset(self) -> Size { @across / 2 * 4 + @across % 2 }

// A line that ends early, as one with a door on the right does, goes on with spaces.
fn Position.characters_in(self, line: [u8]) -> List<u8> {
  width = if @is_wide() { 3 } else { 1 }
  List.filled_by(width, i => line.get(@offset() + i) else ' ')
}

fn Position.error(self, problem: Problem) -> SyntaxError {
  SyntaxError { line: @down + 1, column: @offset() + 1, problem }
}
