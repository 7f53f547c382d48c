#!/bin/sh
# Runs the examples in README.md with the built program, $PROGRAM. Each has to print what's shown.
set -eu

project="$(dirname "$0")/.."
mkdir examples out
cp "$project/examples/castle.txt" examples
ln -s "$PROGRAM" out/mazes

# The examples are the indented lines. Blank lines aren't compared.
sed -n 's/^    //p' "$project/README.md" > shown
sed -n 's/^\$ //p' shown > commands
[ -s commands ]

# Some examples are refusals, so it's the output that's judged, and not the exit code.
while read -r command; do
  echo "\$ $command"
  sh -c "$command" < /dev/null 2>&1 || true
done < commands | grep . | diff shown -
