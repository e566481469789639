#!/bin/sh
# Counts a game with millions of positions. Every face that gathers can take from any pile, so only
# the total matters, and the answers have to be those of a game with one pile.
set -eu

die() {
  echo 'storm rain 10'
  echo "face advance rain$1"
  for _ in 1 2 3 4 5; do echo 'face gather any'; done
}

piles() { for name in a b c d e f g; do echo "pile $name 5"; done; }

# The wind can never be calmed, so the spills never happen. But with them, no two piles are alike.
spills=$(for name in a b c d e f g; do printf ' and spill %s' $name; done)
{ die ''; piles; } > alike
{ die " or calm wind$spills"; piles; echo 'storm wind 1'; } > unlike
{ die ''; echo 'pile all 35'; } > one

"$PROGRAM" one --children random | tail -n 3 > lengths
for game in alike unlike; do
  "$PROGRAM" $game --children random > report

  # 81.28% is the chance of at most 9 sixes in 44 rolls.
  grep -qx 'random  *81.28%  *18.72%  *0%  *2,799,350' report
  tail -n 3 report | diff lengths -
done
