#!/bin/bash
# Times how long `finish --at-least` takes to give up on three A4 pages, with a seed and without. It
# takes over a minute, so run it by hand, on a quiet machine: PROGRAM=out/mazes slow/at_least.sh
set -eu
. "$(dirname "$0")/../test/helpers.sh"

blank=$("$PROGRAM" blank 42 59)

# The walls of a maze, except along one line, and none of its openings.
late=$(sample_maze 42 59 | rub_out_openings | sed '43s/---/ ? /g')

winding=$(draw_winding_walls <<< "$blank")

# Fails unless it gives up on a sketch within a number of milliseconds. Sets `took`.
gives_up() {
  local name=$1 sketch=$2 limit=$3 start message
  start=$(date +%s%3N)
  message=$(mark_opposite_corners 42 <<< "$sketch" |
    timeout "${limit}e-3" "$PROGRAM" finish - --at-least 2479 $seed 2>&1) || true
  took=$(($(date +%s%3N) - start))
  echo "$name, ${seed:-no seed}: $took ms, of $limit allowed"
  grep -q 'gave up after 10,000 tries' <<< "$message"
}

for seed in "--seed 1" ""; do
  gives_up blank "$blank" 60000
  blank_took=$took
  gives_up late "$late" "$blank_took"
  gives_up winding "$winding" $((3 * blank_took))
done
