#!/bin/sh
# Counts a game with millions of positions. Every face that gathers can take from any pile, so only
# the total matters, and the answers have to be those of a game with one pile.
set -eu

die() {
  echo 'storm rain 10'
  echo 'face advance rain'
  for _ in 1 2 3 4 5; do echo 'face gather any'; done
}

{ die; for name in a b c d e f g; do echo "pile $name 5"; done; } > many
{ die; echo 'pile all 35'; } > one

"$PROGRAM" many --children random > many.out
"$PROGRAM" one --children random > one.out

# 81.28% is the chance of at most 9 sixes in 44 rolls.
grep -qx 'random  *81.28%  *18.72%  *0%  *2,799,350' many.out
tail -n 3 one.out > lengths
tail -n 3 many.out | diff lengths -
