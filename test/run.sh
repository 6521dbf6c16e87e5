#!/bin/sh
# Runs the built program, $PROGRAM, on real files, in an empty folder.
set -eu

serials() { "$PROGRAM" "$@"; }

# The example in README.md works as it's written, and prints what it shows.
readme="$(dirname "$0")/../README.md"
sed -n '/^```console/,/^```$/p' "$readme" | grep -v '^```' > example.shown
sed -n 's/^\$ //p' example.shown | while read -r command; do
  printf '$ %s\n' "$command"
  eval "$command"
done > example.out
diff example.shown example.out
serials letters 1 | grep -qF 'Bird Life v.12:no.7/8, dated 2025-07-01; another branch has it'

# Twenty people at once lose none of each other's changes.
for n in $(seq 20); do
  serials branch "b$n" --name "Branch $n" --address "$n Side St" &
done
wait
test "$(serials list | grep -c '^branch b')" = 20

# The data can be in another folder.
mkdir elsewhere
mv serials.dat elsewhere/library
serials --file elsewhere/library receive birds 12:7/8 east
serials --file elsewhere/library holdings | grep -qx '  east: v.12:no.6-9'
