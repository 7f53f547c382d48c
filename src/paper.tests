// A sketch's text as README.md describes it, drawn without the program's help.
import random
import ./drawing { Drawing, Position }
import ./sketch { Sketch }

// Starts from a paper that has every wall, and then draws over it.
pub fn picture(drawn: Drawing) -> Text {
  (rows, columns) = (drawn.sketch.grid.rows, drawn.sketch.grid.columns)
  var lines = List.filled_by(2 * rows + 1, down => {
    if down % 2 == 0 { "+---".repeat(columns) + "+" } else { "|   ".repeat(columns) + "|" }
  })

  for gap in drawn.sketch.gaps {
    if gap.state == :wall { continue }
    symbol = if gap.state == :open { " " } else { "?" }
    (row, column) = (gap.first / columns, gap.first % columns)
    if gap.second / columns == row {
      write(edit lines[2 * row + 1], 4 * column + 4, symbol)
    } else {
      write(edit lines[2 * row + 2], 4 * column + 1, " {symbol} ")
    }
  }

  for door in drawn.doors {
    if door.down % 2 == 1 {
      write(edit lines[door.down], 2 * door.across, " ")
    } else {
      write(edit lines[door.down], 2 * door.across - 1, "   ")
    }
  }

  for square, mark in drawn.marks { write(edit lines[square.down], 2 * square.across - 1, mark) }
  lines.map(line => "{line.trim_end()}\n").join("")
}

fn write(edit line: Text, at: Int, text: Str) {
  line = "{line[..at]}{text}{line[at + text.size..]}"
}

// This only knows the columns up to AZ.
pub fn column_letters(column: Int) -> Text {
  letter = Char('A' + u8(column % 26))
  if column < 26 { "{letter}" } else { "A{letter}" }
}

pub fn name(square: Int, columns: Int) -> Text {
  "{column_letters(square % columns)}{square / columns + 1}"
}

// It may have doors all round or none, and any mark that's allowed.
pub fn with_doors_and_marks(sketch: Sketch, edit rng: random.Rng) -> Drawing {
  (bottom, right) = (2 * sketch.grid.rows, 2 * sketch.grid.columns)
  (door_chance, mark_chance) = (F64(rng.below(4)) / 3.0, F64(rng.below(4)) / 3.0)
  var drawn = Drawing { sketch }
  for down in 0..=bottom {
    for across in 0..=right {
      position = Position { down, across }
      is_on_edge = down == 0 or down == bottom or across == 0 or across == right
      if is_on_edge and (down + across) % 2 == 1 and rng.chance(door_chance) {
        drawn.doors.add(position)
      }

      if down % 2 == 1 and across % 2 == 1 and rng.chance(mark_chance) {
        mark = List.filled_by(3, _ => mark_character(edit rng)).utf8_lossy()
        if not mark.is_blank() { drawn.marks[position] = mark }
      }
    }
  }

  drawn
}

fn mark_character(edit rng: random.Rng) -> u8 {
  byte = u8(rng.between(' ', '~'))
  if "+-|?".has(byte) or rng.chance(0.5) { ' ' } else { byte }
}
