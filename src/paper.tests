// A sketch's text as README.md describes it, drawn without the program's help.
import ./drawing { Drawing }

// Starts from a paper that has every wall, and then draws over it.
pub fn picture(drawn: Drawing) -> Text {
  (rows, columns) = (drawn.sketch.grid.rows, drawn.sketch.grid.columns)
  var lines = List.filled_by(2 * rows + 1, down => {
    if down % 2 == 0 { "+---".repeat(columns) + "+" } else { "|   ".repeat(columns) + "|" }
  })

  for gap in drawn.sketch.gaps {
    if gap.state == :wall { continue }
    symbol = if gap.state == :open { " " } else { "?" }
    (row, column) = (gap.first / columns, gap.first % columns)
    if gap.second / columns == row {
      write(edit lines[2 * row + 1], 4 * column + 4, symbol)
    } else {
      write(edit lines[2 * row + 2], 4 * column + 1, " {symbol} ")
    }
  }

  for door in drawn.doors {
    if door.down % 2 == 1 {
      write(edit lines[door.down], 2 * door.across, " ")
    } else {
      write(edit lines[door.down], 2 * door.across - 1, "   ")
    }
  }

  for square, mark in drawn.marks { write(edit lines[square.down], 2 * square.across - 1, mark) }
  lines.map(line => "{line.trim_end()}\n").join("")
}

fn write(edit line: Text, at: Int, text: Str) {
  line = "{line[..at]}{text}{line[at + text.size..]}"
}

// This only knows the columns up to AZ.
pub fn column_letters(column: Int) -> Text {
  letter = Char('A' + u8(column % 26))
  if column < 26 { "{letter}" } else { "A{letter}" }
}

pub fn name(square: Int, columns: Int) -> Text {
  "{column_letters(square % columns)}{square / columns + 1}"
}
