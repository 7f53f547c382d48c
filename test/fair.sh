#!/bin/sh
# Checks that the built program, $PROGRAM, favors none of a blank 3 by 3 sketch's 192 mazes, with
# the seeds that a person would try, and with the real system's randomness.
set -eu

runs=$((192 * 30))
"$PROGRAM" blank 3 3 > sketch

# Reads mazes of seven lines each, and applies Pearson's chi-squared test. A fair pick scores about
# 191, and goes over 350 less than once in a billion tries.
check_fair() {
  paste - - - - - - - | sort | uniq -c | awk -v runs="$runs" -v source="$1" '
    { picks += $1; score += ($1 - 30) ^ 2 / 30 }
    END {
      print source ": " picks " picks of " NR " mazes, with a score of " score
      exit !(picks == runs && NR == 192 && score < 350)
    }'
}

for seed in $(seq "$runs"); do "$PROGRAM" finish sketch --seed "$seed"; done | check_fair "seeds"
for _ in $(seq "$runs"); do "$PROGRAM" finish sketch; done | check_fair "no seed"
