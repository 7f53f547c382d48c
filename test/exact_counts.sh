#!/bin/sh
# Checks the counts and odds of the built program, $PROGRAM, on a 30 by 30 sketch, before and after
# some choices, and then finishes it.
set -eu

"$PROGRAM" blank 30 30 > sketch

# The total has 433 digits.
"$PROGRAM" count sketch > total
grep -q '^2,514,835,685,713,775,939,298,' total
[ "$(tr -cd '0-9' < total | wc -c)" -eq 433 ]

"$PROGRAM" odds sketch --counts > odds
[ "$(grep -c '  undecided .*%$' odds)" -eq 1740 ]
grep -q '^O15 P15 .* 50%$' odds

# Once the corner has a wall on one side, its other gap has to be open.
"$PROGRAM" wall sketch AC30 AD30 > odds
grep -q '+ yes +$' odds
"$PROGRAM" open sketch AD29 AD30 > odds
"$PROGRAM" erase sketch AD29 AD30 > odds

"$PROGRAM" finish sketch > maze
sed -n 60p maze | grep -q '|   |$'
[ "$("$PROGRAM" count maze)" = "1 perfect maze fits this sketch." ]
