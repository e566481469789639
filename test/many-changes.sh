#!/bin/sh
# Ranks thousands of changes to games that are tiny, so that nearly all the work is putting them in
# order. That has to be quick however many tie, and wherever --top cuts the list.
set -eu

# Prints 60 faces, with each number in place of N.
faces() { for number in $(seq 60); do echo "face $1" | sed "s/N/$number/g"; done; }

# Any amount clears this pile, so the changes fall into a few large ties.
{ printf 'pile cones 1\nstorm rain 2\n'; faces 'gather N cones'; faces 'advance rain'; } > ties

# Here there are many small ties.
{ printf 'pile cones 9\nstorm rain 2\n'; faces 'gather N cones and advance rain'; } > groups
faces rest >> groups

# And here the changes have hundreds of different chances.
{ printf 'pile cones 40\nstorm rain 2\n'; faces 'gather N cones'; faces 'advance rain'; } > apart

# The limit is on the processor's time, so that a busy machine doesn't reach it.
rank() { (ulimit -t 30; "$PROGRAM" "$@" --children random > ranking); }
rows() { grep '^[0-9]*\. ' ranking | tr -s ' '; }

for game in ties groups apart; do
  for target in 0 100; do
    rank $game --target $target --top 9999
    rows > all
    test "$(wc -l < all)" -gt 3500

    for top in 1 100 2000; do
      rank $game --target $target --top $top
      rows > some
      head -n $top all | diff - some
    done
  done
done
