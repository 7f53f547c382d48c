// Puts counts, odds and routes into words.
import big { Nat }
import unicode
import ./counting { Odds, Split }
import ./drawing { Drawing }
import ./sketch { Sketch, State }
import ./tree { Obstacle }

pub fn total_line(total: Nat) -> Text {
  if total.to_u64() == 1 { return "1 perfect maze fits this sketch.\n" }
  "{with_commas(total)} perfect mazes fit this sketch.\n"
}

pub fn no_mazes(obstacle: Obstacle) -> Text {
  "{total_line(Nat.zero())}That's because {obstacle.reason()}.\n"
}

// How many openings and walls have been added to a sketch.
pub fn drawn_line(before: Sketch, after: Sketch) -> Text {
  openings = gap_count(after, :open) - gap_count(before, :open)
  walls = gap_count(after, :wall) - gap_count(before, :wall)
  "Drew {openings.with_noun("opening")} and {walls.with_noun("wall")}.\n"
}

fn gap_count(sketch: Sketch, state: State) -> Int { sketch.gaps.count(gap => gap.state == state) }

// The sketch with each undecided gap's chance of being open, and then the total.
pub fn odds_chart(drawing: Drawing, odds: Odds) -> Text {
  chart = drawing.chart_with_labels(odds.splits.map(split => chance_label(split)))
  legend = if drawing.sketch.is_finished() {
    ""
  } else {
    "An undecided gap shows its chance of being open, or yes or no if that's certain.\n"
  }

  "{chart}\n{legend}{total_line(odds.total)}"
}

// The sketch with the route starred, and then the route's length and its squares.
pub fn answer_key(drawing: Drawing, route: [Size]) -> Text {
  chart = drawing.chart_with_route(route)
  names = route.map(square => drawing.sketch.grid.name(square))
  "{chart}\nThe route from S to F has {route.size.with_commas()} squares.\n{names.join(" ")}\n"
}

// A line for every gap, with its exact counts.
pub fn counts_table(sketch: Sketch, odds: Odds) -> Text {
  var rows: List<List<Text>> = [["gap", "sketch", "open", "closed", "chance"]]
  for index, gap in sketch.gaps {
    split = odds.splits[index]
    name = "{sketch.grid.name(gap.first)} {sketch.grid.name(gap.second)}"
    rows.push([
      name,
      gap.state.name,
      with_commas(split.open),
      with_commas(split.closed),
      chance_label(split),
    ])
  }

  unicode.format_table(rows, [:left, :left, :right, :right, :right])
}

// Nothing is rounded to 0% or 100%, which would make a choice that's allowed look impossible.
fn chance_label(split: Split) -> Text {
  if split.open.is_zero() { return "no" }
  if split.closed.is_zero() { return "yes" }

  total = split.open.add(split.closed).to_integer()
  percent = split.open.to_integer().mul_int(100).div_rounded(total, :half_up)
    else panic("neither count is 0")
  match percent.to_int() {
    some(0) => "<1%"
    some(100) => ">99"
    else => "{percent}%"
  }
}

fn with_commas(number: Nat) -> Text { number.decimal().with_commas() }
