#!/bin/sh
# Draws, solves and lengthens routes with the built program, $PROGRAM, on sketches of up to 1000 by
# 1000 squares.
set -eu

# Prints a blank square sketch, with S at its top left and F at its bottom left.
marked() { "$PROGRAM" blank "$1" "$1" | sed "2s/^|   /| S /; $((2 * $1))s/^|   /| F /"; }

# Prints the length of the route in a sketch.
length() {
  timeout 30 "$PROGRAM" solve "$1" | sed -n 's/^The route from S to F has \(.*\) squares\.$/\1/p'
}

# Runs a command that has to be refused with these words, and to print nothing else.
refused() {
  words=$1
  shift
  code=0
  timeout 30 "$PROGRAM" "$@" > out 2> err || code=$?
  [ "$code" -eq 1 ]
  [ ! -s out ]
  grep -q "$words" err
}

marked 1000 > sketch
refused "the route isn't decided yet" solve sketch

# The route is decided while nearly every gap is still undecided. All its own gaps are undecided too.
sed '2,2000s/^\(|...\)?/\1|/; 2s/^\(|...\)|/\1?/' sketch > corridor
[ "$(length corridor)" = "1,000" ]

"$PROGRAM" finish sketch --at-least 3000 --seed 1 > maze
[ "$(length maze | tr -d ,)" -ge 3000 ]

# This route goes to and fro through every square. Column 1000 is ALL.
corners=$(awk 'BEGIN { for (i = 1; i < 1000; i += 2) print "A" i, "ALL" i, "ALL" i + 1, "A" i + 1 }')
timeout 30 "$PROGRAM" route sketch $corners > odds
[ "$(tail -n 1 odds)" = "1 perfect maze fits this sketch." ]
[ "$(length sketch)" = "1,000,000" ]
refused "already decided, and has only 1,000,000 squares" finish sketch --at-least 1000001

marked 12 > sketch
"$PROGRAM" finish sketch --at-least 40 > maze
[ "$(length maze)" -ge 40 ]
refused "gave up after 10,000 tries" finish sketch --at-least 145

# A wall under every second row, one square short at alternate ends, makes 30 strips in a chain.
# Giving up takes about 2 seconds of the processor's time.
"$PROGRAM" blank 60 8 | sed -e '2s/^|   /| S /; 120s/^|   /| F /' \
  -e '5~8s/ ? +/---+/g; 5~8s/---+$/ ? +/; 9~8s/ ? /---/2g' > sketch
(ulimit -t 10; refused "gave up after 10,000 tries" finish sketch --at-least 460)
