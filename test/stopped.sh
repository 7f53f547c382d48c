#!/bin/sh
# Stops the built program, $PROGRAM, soon after `settle` has changed a sketch whose odds take
# several seconds. By then it has to have said what it drew.
set -eu
. "$(dirname "$0")/helpers.sh"

"$PROGRAM" blank 44 44 > before
cp before sketch
"$PROGRAM" settle sketch 65 > out &
pid=$!
while cmp -s before sketch && kill -0 "$pid" 2> /dev/null; do sleep 0.1; done

# The save may still be waiting for the disk. A job in the background ignores Ctrl-C's own signal.
sleep 2
kill "$pid" 2> /dev/null || true
wait "$pid" || true

[ "$(head -n 1 out)" = "Drew 16 openings and 0 walls." ]
[ "$(undecided_count sketch)" -eq $((2 * 44 * 43 - 16)) ]
