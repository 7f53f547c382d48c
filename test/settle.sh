#!/bin/sh
# Settles sketches of up to 1000 by 1000 squares with the built program, $PROGRAM.
set -eu
. "$(dirname "$0")/helpers.sh"

# Only the two gaps at each corner and the next two along the edges are 65% likely.
"$PROGRAM" blank 30 30 > sketch
"$PROGRAM" settle sketch 65 > out
[ "$(head -n 1 out)" = "Drew 16 openings and 0 walls." ]
"$PROGRAM" odds sketch > odds
tail -n +3 out | cmp - odds

# The likely openings would run all round the edge.
"$PROGRAM" blank 30 30 > sketch
cp sketch before
refused "the openings make a loop" settle sketch 60
cmp before sketch

# Once a maze's openings are drawn, its walls are all certain.
sample_maze 1000 1000 > maze
rub_out_walls < maze > sketch
timeout 60 "$PROGRAM" settle sketch 100 > out
[ "$(head -n 1 out)" = "Drew 0 openings and 998,001 walls." ]
cmp maze sketch

# So is every opening of a corridor.
"$PROGRAM" blank 1 1000000 > sketch
timeout 60 "$PROGRAM" settle sketch 100 > out
[ "$(head -n 1 out)" = "Drew 999,999 openings and 0 walls." ]
[ "$(tail -n 1 out)" = "1 perfect maze fits this sketch." ]
