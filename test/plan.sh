#!/bin/sh
# Makes a long plan with real threads and a real disk, and reads the saved game back.
set -eu
. "$(dirname "$0")/helpers.sh"

plan() { "$PROGRAM" "$games/raven.txt" --target 75 --plan 30 --longest 25 --keep-die "$@"; }

plan --save tuned > report
test "$(tail -n 1 report)" = 'Stopped: close enough'
test "$(figures_of '26. ' < report)" = '74.81% 0.19% 22.5 74.86% 70.71% 78.87%'

"$PROGRAM" tuned --target 75 --top 1 > again
test "$(figures_of '(leave it as it is)' < again)" = "$(figures_of '26. ' < report)"
test "$(grep '^have' tuned | xargs)" = 'have 12 apples have 11 pears have 10 plums have 10 cherries'

# With --even, the four trees stay alike, and what's taken from them is still ours.
plan --even --save even > even-report
test "$(figures_of '8. ' < even-report)" = '74.93% 0.07% 22.7 75.52% 70.91% 78.36%'
test "$(grep -c '^pile [a-z]* 5$' even)" = 4
test "$(grep '^have' even)" = "$(grep '^have' tuned)"
"$PROGRAM" even --target 75 --top 1 > again
test "$(figures_of '(leave it as it is)' < again)" = "$(figures_of '8. ' < even-report)"

# The steps don't depend on the order in which the cores finish.
for cores in 1 2 4; do
  (export STET_CORES=$cores; plan) | cmp report -
done

# Not even a link that leads nowhere is replaced or followed.
cp tuned before
ln -s nowhere link
for name in tuned link; do
  code=0
  plan --save $name > out 2> error || code=$?
  test $code = 2
  test ! -s out
  grep -q $name error
done
cmp tuned before
test ! -e nowhere

# A game with 350,000 positions, which has to be shortened.
"$PROGRAM" "$games/yard.txt" --target 60 --plan 2 --keep-die --longest 30 > report
test "$(figures_of '2. take a piece from berries (4 to 3)' < report)" \
  = '30.48% 29.52% 34.0 21.64% 14.36% 55.46%'
