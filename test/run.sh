#!/bin/sh
# Runs the built program, $PROGRAM, on a well-known game, with real threads and vectors.
set -eu
. "$(dirname "$0")/helpers.sh"

cat > expected <<TEXT
Chances within 100 turns
children     win    lose  unfinished  positions
random    63.20%  36.80%      <0.01%    131,760
greedy    53.24%  46.76%      <0.01%    131,760
careful   68.40%  31.60%      <0.01%    131,760
TEXT

"$PROGRAM" "$games/raven.txt" > report
head -n 5 report | diff expected -

# The exact counts don't depend on how many cores share the work.
"$PROGRAM" "$games/raven.txt" --ledger > ledger
STET_CORES=1 "$PROGRAM" "$games/raven.txt" --ledger | cmp ledger -

# Nor does the ranking, though several changes are counted at once and may finish in any order. This
# is what the program printed when it counted every change to the last turn, one after another.
cat > expected <<TEXT
Changes nearest to winning 60% of games, averaged over the habits
change                                                win  off by  turns  random  greedy  careful
1. add a piece to apples (10 to 11)                59.26%   0.74%   42.7  60.88%  50.53%   66.36%
2. add a piece to pears (10 to 11)                 59.26%   0.74%   42.7  60.88%  50.53%   66.36%
(leave it as it is)                                61.61%   1.61%   42.1  63.20%  53.24%   68.40%
3. take a piece from apples (10 to 9)              63.64%   3.64%   41.4  65.22%  55.32%   70.39%
4. take a piece from pears (10 to 9)               63.64%   3.64%   41.4  65.22%  55.32%   70.39%
5. take a piece from plums (10 to 9)               63.64%   3.64%   41.4  65.22%  55.32%   70.39%
6. take a piece from cherries (10 to 9)            63.64%   3.64%   41.4  65.22%  55.32%   70.39%
7. take a step from raven (9 to 8)                 49.60%  10.40%   39.8  51.09%  41.18%   56.52%
8. add a step to raven (9 to 10)                   72.10%  12.10%   43.7  73.63%  64.47%   78.19%
9. redraw face 1 as 'gather any then gather any'   75.03%  15.03%   37.4  76.23%  66.97%   81.89%
10. redraw face 2 as 'gather any then gather any'  75.03%  15.03%   37.4  76.23%  66.97%   81.89%
TEXT

for cores in 1 2 4 4 4; do
  STET_CORES=$cores "$PROGRAM" "$games/raven.txt" --target 60 | tail -n 13 | diff expected -
done
