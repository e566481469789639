#!/bin/sh
# Runs a teacher's evening of tuning. What's expected is what the program printed when it counted
# every game to the last turn, with a count for each position.
set -eu
. "$(dirname "$0")/helpers.sh"

"$PROGRAM" "$games/yard.txt" --target 60 > report
diff - report <<TEXT
Chances within 100 turns
children     win    lose  unfinished  positions
random    15.73%  84.27%      <0.01%    352,790
greedy     9.90%  90.10%      <0.01%     52,523
careful   48.15%  51.85%      <0.01%     26,080

Length in turns (an unfinished game counts as 100)
children  average  quickest win  half over by  9 in 10 over by
random       32.5            16            32               43
greedy       23.4            16            23               31
careful      48.9            20            49               61

Changes nearest to winning 60% of games, averaged over the habits
change                                                                 win  off by  turns  random  greedy  careful
1. redraw face 5 as 'gather any or gather 3 any and advance rain'   58.61%   1.39%   28.9  47.35%  42.97%   85.50%
2. redraw face 5 as 'gather pinecones or walk creek'                65.39%   5.39%   33.9  57.43%  58.58%   80.16%
3. redraw face 5 as 'gather acorns or gather sticks or walk creek'  66.91%   6.91%   33.5  59.92%  58.89%   81.91%
4. redraw face 4 as 'gather any then gather any'                    50.24%   9.76%   37.4  52.65%  30.31%   67.76%
5. redraw face 6 as 'spill any or advance rain'                     80.05%  20.05%   59.3  55.05%  96.38%   88.70%
6. redraw face 5 as 'gather any then gather any'                    81.37%  21.37%   29.5  77.66%  75.53%   90.91%
7. redraw face 2 as 'gather any then gather any'                    34.85%  25.15%   33.7  26.87%  17.51%   60.17%
8. add a step to rain (10 to 11)                                    32.11%  27.89%   37.3  23.16%  15.01%   58.17%
9. redraw face 1 as 'gather any then gather any'                    31.87%  28.13%   34.2  23.71%  13.96%   57.95%
10. take a piece from berries (5 to 4)                              27.35%  32.65%   34.5  18.44%  11.98%   51.63%
(leave it as it is)                                                 24.59%  35.41%   34.9  15.73%   9.90%   48.15%
TEXT

"$PROGRAM" "$games/big-yard.txt" > report
diff - report <<TEXT
Chances within 100 turns
children     win    lose  unfinished  positions
random    11.32%  88.68%      <0.01%  3,484,760
greedy    16.79%  83.21%      <0.01%    327,204
careful   56.52%  43.41%       0.06%     79,952

Length in turns (an unfinished game counts as 100)
children  average  quickest win  half over by  9 in 10 over by
random       35.8            19            36               50
greedy       33.9            19            33               45
careful      62.9            24            63               76
TEXT

# The ledgers' counts are the same too, digit for digit.
test "$("$PROGRAM" "$games/raven.txt" --ledger | cksum)" = '2466077916 136245'
test "$("$PROGRAM" "$games/creek.txt" --ledger | cksum)" = '337016302 109487'
