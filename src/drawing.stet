// A sketch as text, along with the doors and marks that make no difference to its routes.
//
//     +   +---+
//     | S ?   |
//     + ? +   +
//     |   | F
//     +---+---+
part charting, parsing

import ./grid { Grid, column_name }
import ./sketch { Sketch, State }

pub data Drawing {
  sketch: Sketch,
  doors: Set<Position> = Set(),        // Openings in the outer wall.
  marks: Map<Position, Text> = Map(),  // What's written in the squares that aren't empty.
}

pub spec fn Drawing.keeps_doors_and_marks_of(self, other: Drawing) -> Bool {
  identical(@doors, other.doors) and identical(@marks, other.marks)
}

// Counts both the paper's lines and the spaces between them, so the top left corner is at (0, 0)
// and the square A1 is at (1, 1).
pub data Position { down: Size, across: Size }

fn position_of(grid: Grid, square: Size) -> Position {
  Position { down: square / grid.columns * 2 + 1, across: square % grid.columns * 2 + 1 }
}

// The square's whole mark is this letter, in either case and anywhere in the square.
pub fn Drawing.is_marked(self, square: Size, letter: Str) -> Bool {
  proved require @sketch.grid.has_square(square)
  claim never panics

  @marks.get(position_of(@sketch.grid, square)) is some(mark)
    and mark.trim().equals_no_case_ascii(letter)
}

// What is at a position.
type Piece = corner | square | outer_wall | gap

// Squares, and the gaps above and below them, take three characters. The rest take one.
fn Position.is_wide(self) -> Bool { @across % 2 == 1 }

table symbol(state: State, is_wide: Bool) -> Str {
  :wall      | true  => "---"
  :wall      | false => "|"
  :open      | true  => "   "
  :open      | false => " "
  :undecided | true  => " ? "
  :undecided | false => "?"
}

// The number of the square that's drawn at a position, whose two parts are then both odd.
spec fn square_drawn_at(grid: Grid, down: Int, across: Int) -> Int {
  down / 2 * grid.columns + across / 2
}

spec fn Position.is_between_squares(self, grid: Grid) -> Bool {
  0 < @down < 2 * grid.rows and 0 < @across < 2 * grid.columns and (@down + @across) % 2 == 1
}

fn piece_at(grid: Grid, position: Position) -> Piece {
  claim if position.down <= 2 * grid.rows and position.across <= 2 * grid.columns {
    (result == :gap) == position.is_between_squares(grid)
  }

  Position { down, across } = position
  if down % 2 == across % 2 {
    return if position.is_wide() { :square } else { :corner }
  }

  if down == 0 or down == 2 * grid.rows or across == 0 or across == 2 * grid.columns {
    return :outer_wall
  }

  :gap
}

// The index in the sketch of the gap that's at a position.
fn gap_at(sketch: Sketch, position: Position) -> Size {
  // A gap is drawn, and read, between its own two squares.
  claim if position.is_between_squares(sketch.grid) {
    (rise, run) = if position.across % 2 == 1 { (1, 0) } else { (0, 1) }
    sketch.has_gap_at(
      result,
      square_drawn_at(sketch.grid, position.down - rise, position.across - run),
      square_drawn_at(sketch.grid, position.down + rise, position.across + run),
    )
  }

  (row, column) = ((position.down - 1) / 2, (position.across - 1) / 2)
  if position.is_wide() { sketch.gap_below(row, column) } else { sketch.gap_right_of(row, column) }
}

fn Drawing.state_at(self, position: Position) -> State {
  @sketch.gaps[gap_at(@sketch, position)].state
}

fn Drawing.text_at(self, position: Position) -> Text {
  is_wide = position.is_wide()
  match piece_at(@sketch.grid, position) {
    :corner => "+"
    :square => @marks.get(position) else "   "
    :outer_wall => symbol(if @doors.has(position) { :open } else { :wall }, is_wide)
    :gap => symbol(@state_at(position), is_wide)
  }
}

// Returns the lines of a picture that has `text_at` at each position.
fn draw(grid: Grid, text_at: fn(Position) -> Text) -> List<Text> {
  List.filled_by(2 * grid.rows + 1, down => {
    List.filled_by(2 * grid.columns + 1, across => text_at(Position { down, across })).join("")
  })
}

fn join_lines(lines: [Text]) -> Text { lines.map(line => "{line.trim_end()}\n").join("") }

// The contents of a sketch's file.
pub fn Drawing.text(self) -> Text {
  join_lines(draw(@sketch.grid, position => @text_at(position)))
}
