#!/bin/sh
# Draws, solves and lengthens routes with the built program, $PROGRAM, on sketches of up to 1000 by
# 1000 squares.
set -eu
. "$(dirname "$0")/helpers.sh"

# Prints the length of the route in a sketch.
length() {
  timeout 30 "$PROGRAM" solve "$1" | sed -n 's/^The route from S to F has \(.*\) squares\.$/\1/p'
}

"$PROGRAM" blank 1000 1000 | mark_left_corners 1000 > sketch
refused "the route isn't decided yet" solve sketch

# A wall to the right of column A, in every row but the first, decides the route. Nearly every gap
# is still undecided, including all of the route's own.
sed '4,$s/^\(|...\)?/\1|/' sketch > corridor
[ "$(length corridor)" = "1,000" ]

"$PROGRAM" finish sketch --at-least 3000 --seed 1 > maze
[ "$(length maze | tr -d ,)" -ge 3000 ]

# This route goes to and fro through every square. Column 1000 is ALL.
corners=$(awk 'BEGIN { for (i = 1; i < 1000; i += 2) print "A" i, "ALL" i, "ALL" i + 1, "A" i + 1 }')
timeout 30 "$PROGRAM" route sketch $corners > odds
[ "$(tail -n 1 odds)" = "1 perfect maze fits this sketch." ]
[ "$(length sketch)" = "1,000,000" ]
refused "already decided, and has only 1,000,000 squares" finish sketch --at-least 1000001

"$PROGRAM" blank 12 12 | mark_left_corners 12 > sketch
"$PROGRAM" finish sketch --at-least 40 > maze
[ "$(length maze)" -ge 40 ]
refused "gave up after 10,000 tries" finish sketch --at-least 145

# This has 30 strips in a chain. Giving up takes about 2 seconds of the processor's time.
"$PROGRAM" blank 60 8 | draw_winding_walls | mark_left_corners 60 > sketch
(ulimit -t 10; refused "gave up after 10,000 tries" finish sketch --at-least 460)
