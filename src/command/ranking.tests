// --target and --top.
import server/scenarios { CommandResult, run_command }
import ../main { with_tool }
import ../samples { tiny_report }

test "a target adds the ranked changes to the report" with scenarios {
  expected = """

    Changes nearest to winning 85% of games, averaged over the habits
    change                                win  off by  turns  random  greedy  careful
    1. add a step to rain (2 to 3)     87.50%   2.50%    1.8  87.50%  87.50%   87.50%
    (leave it as it is)                75.00%  10.00%    1.5  75.00%  75.00%   75.00%
    2. take a step from rain (2 to 1)  50.00%  35.00%    1.0  50.00%  50.00%   50.00%

    """

  with_tool(() => {
    expect run_command("tiny --target 85").stdout == tiny_report + expected
  })
}

test "the game as it is is shown even when it's below the top changes" with scenarios {
  expected = """
    Changes nearest to winning 100% of games, for random children
    change                             win  off by  turns
    1. add a step to rain (2 to 3)  87.50%  12.50%    1.8
    (leave it as it is)             75.00%  25.00%    1.5

    """

  with_tool(() => {
    expect run_command("tiny --target 100 --top 1 --children random").stdout.ends_with(expected)
  })
}

test "the changes are ranked with faces that always happen" with scenarios {
  game = """
    pile acorns 2
    pile sticks 3
    storm rain 3
    face gather acorns and advance rain
    face gather sticks
    face gather any
    have 3 acorns
    """

  expected = """
    Chances within 100 turns
    children     win    lose  unfinished  positions
    random    73.93%  26.07%      <0.01%         21
    greedy    70.78%  29.22%      <0.01%         21
    careful   76.91%  23.09%      <0.01%         17

    Length in turns (an unfinished game counts as 100)
    children  average  quickest win  half over by  9 in 10 over by
    random        5.3             5             5                6
    greedy        5.3             5             5                6
    careful       5.2             5             5                6

    Changes nearest to winning 60% of games, averaged over the habits
    change                                   win  off by  turns  random  greedy  careful
    1. take a step from rain (3 to 2)     50.43%   9.57%    4.5  50.59%  46.91%   53.77%
    2. redraw face 2 as 'gather any'      69.88%   9.88%    5.2  69.82%  64.75%   75.08%
    3. add a piece to acorns (2 to 3)     71.03%  11.03%    6.2  70.99%  70.44%   71.67%
    (leave it as it is)                   73.87%  13.87%    5.3  73.93%  70.78%   76.91%
    4. take a piece from acorns (2 to 1)  76.72%  16.72%    4.5  76.59%  74.83%   78.74%

    """

  with_tool(() => {
    expect run_command("- --target 60 --top 4", input: game) == CommandResult { stdout: expected }
  })
}

test "a face with any and its spelled-out form are redrawn separately" with scenarios {
  game = """
    path creek 1
    pile acorns 1 after creek
    pile sticks 1 after creek
    storm rain 3
    face walk creek
    face gather any and advance rain
    face gather acorns and advance rain or gather sticks and advance rain
    """

  expected = """
    Chances within 100 turns
    children     win    lose  unfinished  positions
    careful   75.00%  25.00%      <0.01%         10

    Length in turns (an unfinished game counts as 100)
    children  average  quickest win  half over by  9 in 10 over by
    careful       5.1             3             5                7

    Changes nearest to winning 90% of games, for careful children
    change                                win  off by  turns
    1. redraw face 3 as 'walk creek'   88.89%   1.11%    7.0
    2. add a step to rain (3 to 4)     87.50%   2.50%    5.5
    3. redraw face 2 as 'walk creek'  >99.99%  10.00%    7.5
    (leave it as it is)                75.00%  15.00%    5.1

    """

  with_tool(() => {
    expect run_command("- --children careful --target 90 --top 3", input: game)
      == CommandResult { stdout: expected }
  })
}
