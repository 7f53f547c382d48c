#!/bin/bash
# Times how long `finish --at-least` takes to give up on three A4 pages, with a seed and without. It
# takes over a minute, so run it by hand, on a quiet machine: PROGRAM=out/mazes slow/at_least.sh
set -eu

marked() { sed '2s/^|   /| S /; 84s/   |$/ F |/'; }

blank=$("$PROGRAM" blank 42 59)

# The walls of a maze, except along one line, and none of its openings.
late=$("$PROGRAM" finish - --seed 1 <<< "$blank" |
  sed '2~2s/    /   ?/g; 3~2s/   / ? /g; 43s/---/ ? /g')

# A wall under every second row, one square short at alternate ends.
winding=$(sed '5~8s/ ? +/---+/g; 5~8s/---+$/ ? +/; 9~8s/ ? /---/2g; 85s/ ? /---/' <<< "$blank")

# Fails unless it gives up on a sketch within a number of milliseconds. Sets `took`.
gives_up() {
  local name=$1 sketch=$2 limit=$3 start message
  start=$(date +%s%3N)
  message=$(marked <<< "$sketch" |
    timeout "${limit}e-3" "$PROGRAM" finish - --at-least 2479 $seed 2>&1) || true
  took=$(($(date +%s%3N) - start))
  echo "$name, ${seed:-no seed}: $took ms, of $limit allowed"
  grep -q 'gave up after 10,000 tries' <<< "$message"
}

for seed in "--seed 1" ""; do
  gives_up blank "$blank" 60000
  blank_took=$took
  gives_up late "$late" "$blank_took"
  gives_up winding "$winding" $((3 * blank_took))
done
