#!/bin/sh
# Runs the built program, $PROGRAM, on large sketches that only one maze fits. Each command takes a
# second or two, and is allowed 10 seconds of the processor's time.
set -eu
. "$(dirname "$0")/helpers.sh"

quickly() { (ulimit -t 10; exec "$PROGRAM" "$@"); }

one="1 perfect maze fits this sketch."

"$PROGRAM" blank 1 100000 > sketch
quickly finish sketch > out
tr '?' ' ' < sketch | cmp - out

# All of a maze's walls are drawn, and none of its openings.
sample_maze 1000 1000 > maze
rub_out_openings < maze > sketch
[ "$(undecided_count sketch)" -eq 999999 ]
quickly finish sketch > out
cmp maze out
quickly count sketch > out
[ "$(cat out)" = "$one" ]
quickly odds sketch > out
[ "$(tail -n 1 out)" = "$one" ]
