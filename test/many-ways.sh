#!/bin/sh
# Runs large dice whose turns go more than 2^32 ways, with every option.
set -eu
. "$(dirname "$0")/helpers.sh"

# Prints a die of 12 faces, with the function that it's given spelling each number from 1 to 6.
die() {
  printf 'storm rain 3\nface advance rain\nface advance rain\n'
  for number in 1 2 3 4 5 6 2 3 4 6; do echo "face $($1 $number)"; done
}

picking() { echo "gather any$(for _ in $(seq 2 "$1"); do printf ' then gather any'; done)"; }
scooping() { echo "gather $1 all"; }

# Leaves out the padding too, which depends on the positions' width.
without_positions() { sed -E 's/(%) +[0-9,]+$/\1/; s/ +/ /g'; }

# Only the total matters, so the figures have to be those of a game with one pile.
{ die picking; for size in 2 3 4 5 6 7; do echo "pile p$size $size"; done; } > unlike
{ die scooping; echo 'pile all 27'; } > one
"$PROGRAM" one | without_positions > expected
"$PROGRAM" unlike | without_positions | diff expected -

{ die picking; for name in a b c d e f; do echo "pile $name 4"; done; } > alike
{ die scooping; echo 'pile all 24'; } > one
"$PROGRAM" one | without_positions > expected
"$PROGRAM" alike | without_positions | diff expected -

# There are 22 trees and 100 faces.
{
  for tree in $(seq 22); do
    echo "pile tree$tree 2"
    for _ in 1 2 3 4; do echo "face gather tree$tree"; done
  done
  echo 'storm rain 4'
  for _ in $(seq 7); do echo 'face gather any'; done
  for _ in $(seq 5); do echo 'face advance rain'; done
} > trees

for game in alike trees; do
  "$PROGRAM" $game --ledger > ledger
  STET_CORES=1 "$PROGRAM" $game --ledger | cmp ledger -

  "$PROGRAM" $game --target 95 --plan 1 --even --longest 99 --save tuned-$game > plan
  "$PROGRAM" tuned-$game --target 95 --top 1 --keep-die --keep rain > again
  step=$(figures_of '1. ' < plan)
  test -n "$step"
  test "$(figures_of '(leave it as it is)' < again)" = "$step"
done
