#!/bin/sh
# Runs the built program, $PROGRAM, on a well-known game, with real threads and vectors.
set -eu

# These are the rules of the board game Orchard: ten of each fruit, nine steps for the raven, and a
# basket that picks two.
cat > orchard <<GAME
pile apples 10
pile pears 10
pile plums 10
pile cherries 10
storm raven 9
face gather apples
face gather pears
face gather plums
face gather cherries
face gather any then gather any
face advance raven
GAME

cat > expected <<TEXT
Chances within 100 turns
children     win    lose  unfinished  positions
random    63.20%  36.80%      <0.01%    131,760
greedy    53.24%  46.76%      <0.01%    131,760
careful   68.40%  31.60%      <0.01%    131,760
TEXT

"$PROGRAM" orchard > report
head -n 5 report | diff expected -

# The exact counts don't depend on how many cores share the work.
"$PROGRAM" orchard --ledger > ledger
STET_CORES=1 "$PROGRAM" orchard --ledger | cmp ledger -
