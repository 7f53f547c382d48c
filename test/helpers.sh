# What the scripts here and in slow/ share. The built program is $PROGRAM.

# Runs a command that has to be refused with these words, and to print nothing else. It writes the
# files `out` and `err`.
refused() {
  words=$1
  shift
  code=0
  timeout 30 "$PROGRAM" "$@" > out 2> err || code=$?
  [ "$code" -eq 1 ]
  [ ! -s out ]
  grep -q "$words" err
}

# Prints a finished maze with this many rows and columns, always the same one.
sample_maze() { "$PROGRAM" blank "$1" "$2" | "$PROGRAM" finish - --seed 1; }

# Prints how many of a file's gaps are undecided.
undecided_count() { tr -cd '?' < "$1" | wc -c; }

# The rest each read a sketch, and print it changed. Row N's squares are on line 2N, and the gaps
# under them are on the next. To sed, `2~2` means line 2 and every second line after it.

# Marks the top left square S, and the bottom left one F. Takes the number of rows.
mark_left_corners() { sed -e '2s/^|   /| S /' -e "$((2 * $1))s/^|   /| F /"; }

# Marks the top left square S, and the bottom right one F. Takes the number of rows.
mark_opposite_corners() { sed -e '2s/^|   /| S /' -e "$((2 * $1))s/   |\$/ F |/"; }

# Makes every opening undecided, in a maze that has no doors or marks.
rub_out_openings() {
  beside_squares='2~2s/    /   ?/g'
  under_squares='3~2s/   / ? /g'
  sed -e "$beside_squares" -e "$under_squares"
}

# Makes every wall undecided, apart from the outer one.
rub_out_walls() {
  under_squares='/^+/ { 1b; $b; s/---/ ? /g; }'
  beside_squares='s/|/?/g'
  restore_outer_wall='s/^?/|/; s/?$/|/'
  sed -e "$under_squares" -e "$beside_squares" -e "$restore_outer_wall"
}

# Draws a wall under every second row of a blank sketch, one square short at alternate ends. That
# makes a chain of strips.
draw_winding_walls() {
  bottom_wall_stays='$b'
  short_on_right='5~8 { s/ ? /---/g; s/---+$/ ? +/; }'
  short_on_left='9~8 { s/ ? /---/g; s/^+---/+ ? /; }'
  sed -e "$bottom_wall_stays" -e "$short_on_right" -e "$short_on_left"
}
