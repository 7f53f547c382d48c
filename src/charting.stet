// A chart is a wider picture of a drawing, with the names of its rows and columns.
part of drawing

// Every piece of a chart has room for a label or a mark. Wide pieces may have padding as well.
const piece_width = 3

// Shows a label in each undecided gap. `labels` has up to three characters for each of the sketch's
// gaps.
pub fn Drawing.chart_with_labels(self, labels: [Text]) -> Text {
  require labels.size == @sketch.gaps.size

  @chart(position => {
    is_undecided = piece_at(@sketch.grid, position) == :gap and @state_at(position) == :undecided
    if is_undecided { labels[gap_at(@sketch, position)] } else { @text_at(position) }
  })
}

// Shows a star in each of the route's gaps and unmarked squares.
pub fn Drawing.chart_with_route(self, route: [Size]) -> Text {
  on_route = positions_along(@sketch.grid, route)
  @chart(position => {
    if on_route.has(position) { @marks.get(position) else "*" } else { @text_at(position) }
  })
}

// The positions of a route's squares, and of the gaps between them.
fn positions_along(grid: Grid, route: [Size]) -> Set<Position> {
  squares = route.map(square => position_of(grid, square))
  var positions = Set.of(squares)
  for i in 1..squares.size {
    (a, b) = (squares[i - 1], squares[i])
    positions.add(Position { down: (a.down + b.down) / 2, across: (a.across + b.across) / 2 })
  }

  positions
}

// The chart draws its own corners and horizontal walls, and asks `text_at` for everything else.
fn Drawing.chart(self, text_at: fn(Position) -> Text) -> Text {
  grid = @sketch.grid
  padding = @padding()
  picture = draw(grid, position => {
    if piece_at(grid, position) == :corner { return @corner_at(position) }
    if not position.is_wide() { return centered(text_at(position), 0) }
    if @has_wall_at(position) { return "-".repeat(piece_width + 2 * padding) }
    centered(text_at(position), padding)
  })

  margin = "{grid.rows}".size
  var lines: List<Text> = [" ".repeat(margin) + column_names(grid, padding)]
  for down, line in picture {
    number = if down % 2 == 1 { "{down / 2 + 1}" } else { "" }
    lines.push(number.pad_start(margin) + line)
  }

  join_lines(lines)
}

// How many spaces go on each side of a wide piece. Without one, a mark that reaches the side of its
// square would run into a label, making "7" and "5%" "75%".
fn Drawing.padding(self) -> Size {
  is_crowded = @marks.any((_, mark) => not mark.starts_with(" ") or not mark.ends_with(" "))
  if is_crowded { 1 } else { 0 }
}

// A wall on either side of a corner runs right up to it.
fn Drawing.corner_at(self, position: Position) -> Text {
  Position { down, across } = position
  is_last = across == 2 * @sketch.grid.columns
  corner_symbol(
    across > 0 and @has_wall_at(Position { down, across: across - 1 }),
    not is_last and @has_wall_at(Position { down, across: across + 1 }),
  )
}

table corner_symbol(has_wall_on_left: Bool, has_wall_on_right: Bool) -> Str {
  true  | true  => "-+-"
  true  | false => "-+ "
  false | true  => " +-"
  false | false => " + "
}

fn Drawing.has_wall_at(self, position: Position) -> Bool {
  match piece_at(@sketch.grid, position) {
    :corner | :square => false
    :outer_wall => not @doors.has(position)
    :gap => @state_at(position) == :wall
  }
}

// Each name is over its column's squares. One that's too long spills into the space on their left.
fn column_names(grid: Grid, padding: Size) -> Text {
  (left_side_width, square_width) = (piece_width, piece_width + 2 * padding)
  List
    .filled_by(grid.columns, column => {
      centered(column_name(column), padding).pad_start(left_side_width + square_width)
    })
    .join("")
}

// Centers the text in a piece, and adds `padding` spaces on each side.
fn centered(text: Str, padding: Size) -> Text {
  side = " ".repeat(padding)
  "{side}{text.pad_start(piece_width - 1).pad_end(piece_width)}{side}"
}
