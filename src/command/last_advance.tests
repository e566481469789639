// The storm stays on the die.
import server/scenarios { CommandResult, run_command }
import ../main { with_tool }

test "a plan for an easier game keeps the storm on the die" with scenarios {
  game = """
    # The simplest kind of game: four piles, and a storm six chalk steps away.
    pile pinecones 4
    pile acorns 4
    pile sticks 4
    pile pebbles 4
    storm rain 6

    face gather pinecones
    face gather acorns
    face gather sticks
    face gather pebbles
    face gather any
    face advance rain

    have 6 pinecones
    have 5 acorns

    """

  expected = """
    Chances within 100 turns
    children     win    lose  unfinished  positions
    random    73.82%  26.18%      <0.01%      3,744
    greedy    70.08%  29.92%      <0.01%      3,744
    careful   76.85%  23.15%      <0.01%      3,744

    Length in turns (an unfinished game counts as 100)
    children  average  quickest win  half over by  9 in 10 over by
    random       23.1            16            23               28
    greedy       24.1            16            24               30
    careful      22.3            16            22               27

    Plan for winning 95% of games, averaged over the habits
    change                             win  off by  turns  random  greedy  careful
    (as it is)                      73.58%  21.42%   23.2  73.82%  70.08%   76.85%
    1. add a step to rain (6 to 7)  83.95%  11.05%   24.1  84.16%  81.20%   86.48%
    2. add a step to rain (7 to 8)  90.81%   4.19%   24.7  90.98%  88.88%   92.58%
    3. add a step to rain (8 to 9)  95.01%   0.01%   25.0  95.13%  93.76%   96.15%
    Stopped: close enough

    """

  with_tool(() => {
    expect run_command("- --target 95 --plan 3", input: game) == CommandResult { stdout: expected }
  })
}

test "an advance of any storm, anywhere on a face, can be the last" with scenarios {
  game = """
    pile cones 2
    storm rain 2
    storm wind 2
    face gather cones
    face gather cones or advance any
    face calm wind

    """

  expected = """
    Chances within 100 turns
    children     win    lose  unfinished  positions
    random    84.42%  15.58%      <0.01%          8

    Length in turns (an unfinished game counts as 100)
    children  average  quickest win  half over by  9 in 10 over by
    random        4.0             2             4                7

    Changes nearest to winning 99% of games, for random children
    change                                                win  off by  turns
    1. take a piece from cones (2 to 1)                93.66%   5.34%    2.1
    2. redraw face 3 as 'gather cones'                 91.86%   7.14%    2.4
    3. add a step to rain (2 to 3)                     91.21%   7.79%    4.2
    4. add a step to wind (2 to 3)                     88.80%  10.20%    4.2
    (leave it as it is)                                84.42%  14.58%    4.0
    5. redraw face 3 as 'gather cones or advance any'  67.44%  31.56%    2.8
    6. take a step from rain (2 to 1)                  60.90%  38.10%    3.1
    7. take a step from wind (2 to 1)                  59.26%  39.74%    3.1
    8. redraw face 1 as 'calm wind'                    43.57%  55.43%   10.2
    9. redraw face 1 as 'gather cones or advance any'  38.06%  60.94%    4.7

    """

  with_tool(() => {
    expect run_command("- --target 99 --top 30 --children random", input: game)
      == CommandResult { stdout: expected }
  })
}

test "each step of a plan is judged by the die as it stands by then" with scenarios {
  game = """
    pile cones 3
    storm rain 2
    storm wind 2
    face gather cones
    face advance rain
    face advance wind

    """

  expected = """
    Chances within 100 turns
    children     win    lose  unfinished  positions
    random    16.05%  83.95%          0%         12
    greedy    16.05%  83.95%          0%         12
    careful   16.05%  83.95%          0%         12

    Length in turns
    children  average  quickest win  half over by  9 in 10 over by
    random        3.4             3             3                5
    greedy        3.4             3             3                5
    careful       3.4             3             3                5

    Plan for winning 100% of games, averaged over the habits
    change                                 win  off by  turns  random  greedy  careful
    (as it is)                          16.05%  83.95%    3.4  16.05%  16.05%   16.05%
    1. redraw face 2 as 'gather cones'  59.26%  40.74%    3.3  59.26%  59.26%   59.26%
    Stopped: no change helps

    """

  with_tool(() => {
    expect run_command("- --target 100 --plan 4 --keep rain --keep wind --keep cones", input: game)
      == CommandResult { stdout: expected }
  })
}

test "another change that leaves no way to lose may be suggested" with scenarios {
  game = """
    pile cones 3
    storm rain 2
    storm wind 3
    face gather cones
    face advance rain
    face gather cones then advance wind

    """

  expected = """
    Chances within 100 turns
    children     win    lose  unfinished  positions
    random    59.26%  40.74%          0%         12
    greedy    59.26%  40.74%          0%         12
    careful   59.26%  40.74%          0%         12

    Length in turns
    children  average  quickest win  half over by  9 in 10 over by
    random        3.3             3             3                4
    greedy        3.3             3             3                4
    careful       3.3             3             3                4

    Plan for winning 98% of games, averaged over the habits
    change                                 win  off by  turns  random  greedy  careful
    (as it is)                          59.26%  38.74%    3.3  59.26%  59.26%   59.26%
    1. redraw face 2 as 'gather cones'    100%   2.00%    3.0    100%    100%     100%
    Stopped: no change helps

    """

  with_tool(() => {
    expect run_command("- --target 98 --plan 4 --keep rain --keep wind --keep cones", input: game)
      == CommandResult { stdout: expected }
  })
}

test "a die that never had an advance has all its redraws" with scenarios {
  game = """
    pile cones 3
    storm rain 2
    face gather cones
    face rest
    face calm rain

    """

  expected = """
    Chances within 4 turns
    children     win  lose  unfinished  positions
    greedy    11.11%    0%      88.89%          3

    Length in turns (an unfinished game counts as 4)
    children  average  quickest win  half over by  9 in 10 over by
    greedy        4.0             3         later            later

    Changes nearest to winning 50% of games, for greedy children
    change                                  win  off by  turns
    1. take a piece from cones (3 to 2)  40.74%   9.26%    3.6
    2. redraw face 2 as 'gather cones'   59.26%   9.26%    3.7
    3. redraw face 3 as 'gather cones'   59.26%   9.26%    3.7
    (leave it as it is)                  11.11%  38.89%    4.0
    4. take a step from rain (2 to 1)    11.11%  38.89%    4.0
    5. redraw face 2 as 'calm rain'      11.11%  38.89%    4.0
    6. redraw face 3 as 'rest'           11.11%  38.89%    4.0
    7. add a step to rain (2 to 3)       11.11%  38.89%    4.0

    """

  with_tool(() => {
    expect run_command("- --target 50 --turns 4 --top 20 --children greedy", input: game)
      == CommandResult { stdout: expected }
  })
}
