#!/bin/sh
# Runs the built program, $PROGRAM, on real files, in an empty folder.
set -eu

"$PROGRAM" --help | grep -q usage
"$PROGRAM" init --name 'City Library' --address '1 Main St'

# Twenty people at once lose none of each other's changes.
for n in $(seq 20); do
  "$PROGRAM" branch "b$n" --name "Branch $n" --address "$n Side St" &
done
wait
test "$("$PROGRAM" list | grep -c '^branch')" = 20
