#!/bin/sh
# Takes a sketch from blank to finished with the built program, $PROGRAM, in an empty folder.
set -eu
. "$(dirname "$0")/helpers.sh"

"$PROGRAM" blank 3 3 > sketch
[ "$(undecided_count sketch)" -eq 12 ]
[ "$("$PROGRAM" count sketch)" = "192 perfect mazes fit this sketch." ]
"$PROGRAM" odds sketch --counts | grep -q '^B1 B2  undecided   112      80     58%$'

[ "$("$PROGRAM" wall sketch A1 B1 | tail -n 1)" = "56 perfect mazes fit this sketch." ]
cp sketch before
refused "cut off A1" wall sketch A1 A2
cmp before sketch

"$PROGRAM" finish sketch > maze
[ "$(undecided_count maze)" -eq 0 ]
[ "$("$PROGRAM" count - < maze)" = "1 perfect maze fits this sketch." ]

# The output is lost, but the choice isn't.
code=0
"$PROGRAM" settle sketch 100 > /dev/full 2> err || code=$?
[ "$code" -eq 2 ]
grep -q 'the sketch was saved.*the disk is full' err
[ "$(undecided_count sketch)" -eq 10 ]
