#!/bin/sh
# Ranks the thousands of changes to a pack of cards.
set -eu

{
  printf 'pile cones 4\npile nuts 3\npile moss 2\nstorm rain 15\n'
  for number in 1 2 3; do
    for pile in cones nuts moss any; do
      echo "face gather $number $pile"
      for steps in 1 2 3 4; do echo "face gather $number $pile and advance $steps rain"; done
    done
  done
} > cards

# The limit is on the processor's time, so that a busy machine doesn't reach it.
rank() { (ulimit -t 200; "$PROGRAM" "$@"); }

# This is what the program printed when it took minutes.
rank cards --target 60 --top 4000 > all
test "$(cksum < all)" = '1816348180 383664'
