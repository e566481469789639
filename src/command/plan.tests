// --plan.
import server/scenarios { CommandResult, run_command }
import ../main { refusal, with_tool }
import ../samples { snack_game, stones_game }

test "a plan takes the place of the ranking, and stops once it's close enough" with scenarios {
  game = """
    # Cross the creek for the berries, and bring everything in before the rain.
    path creek 2 using stones
    pile pinecones 5
    pile acorns 3
    pile berries 3 using stones after creek
    storm rain 7

    face gather pinecones or walk creek
    face gather acorns or walk creek
    face gather any
    face gather any or gather 3 any and advance rain
    face spill any or advance rain
    face advance rain

    have 8 pinecones
    have 5 stones

    """

  expected = """
    Chances within 100 turns
    children     win    lose  unfinished  positions
    random    49.71%  50.29%      <0.01%      1,001
    greedy    54.88%  45.12%      <0.01%        875
    careful   71.80%  28.20%      <0.01%        658

    Length in turns (an unfinished game counts as 100)
    children  average  quickest win  half over by  9 in 10 over by
    random       18.7             6            18               26
    greedy       14.1             6            14               19
    careful      25.6            11            25               35

    Plan for winning 75% of games, averaged over the habits
    change                                 win  off by  turns  random  greedy  careful
    (as it is)                          58.80%  16.20%   19.5  49.71%  54.88%   71.80%
    1. add a step to rain (7 to 8)      69.62%   5.38%   20.5  61.80%  66.37%   80.68%
    2. take a step from creek (2 to 1)  75.59%   0.59%   19.2  68.80%  73.98%   83.99%
    Stopped: close enough

    """

  with_tool(() => {
    expect run_command("- --target 75 --plan 5", input: game) == CommandResult { stdout: expected }
  })
}

test "a game that's near the target but too long isn't close enough" with scenarios {
  expected = """
    Chances within 100 turns
    children     win    lose  unfinished  positions
    random    70.69%  29.31%      <0.01%         76
    greedy    68.70%  31.30%      <0.01%         76
    careful   72.42%  27.58%      <0.01%         76

    Length in turns (an unfinished game counts as 100)
    children  average  quickest win  half over by  9 in 10 over by
    random        9.4             7             9               12
    greedy        9.7             7            10               12
    careful       9.2             7             9               11

    Plan for winning 60% of games, averaged over the habits
    change                                   win  off by  turns  random  greedy  careful
    (as it is)                            70.60%  10.60%    9.5  70.69%  68.70%   72.42%
    1. take a step from rain (4 to 3)     52.31%   7.69%    8.3  52.39%  50.28%   54.25%
    2. take a piece from acorns (4 to 3)  60.81%   0.81%    7.5  60.84%  59.45%   62.15%
    Stopped: no steps left

    """

  with_tool(() => {
    expect run_command("- --target 60 --plan 2 --keep-die --longest 7", input: snack_game)
      == CommandResult { stdout: expected }
  })
}

test "a plan stops when the spare objects run out" with scenarios {
  expected = """
    Chances within 100 turns
    children     win    lose  unfinished  positions
    careful   25.37%  74.63%      <0.01%         34

    Length in turns (an unfinished game counts as 100)
    children  average  quickest win  half over by  9 in 10 over by
    careful       6.6             7             7               10

    Plan for winning 95% of games, for careful children
    change                             win  off by  turns
    (as it is)                      25.37%  69.63%    6.6
    1. add a step to rain (2 to 3)  45.15%  49.85%    8.8
    2. add a step to rain (3 to 4)  62.85%  32.15%   10.3
    Stopped: no change helps

    """

  kept = "--keep-die --keep Creek --keep berries --keep acorns"
  with_tool(() => {
    expect run_command("- --target 95 --plan 9 --children careful {kept}", input: stones_game)
      == CommandResult { stdout: expected }
  })
}

test "a plan ignores --top, and has at least one step to take" with scenarios {
  with_tool(() => {
    expect run_command("tiny --target 99 --plan {Int.max_value()} --top 1")
      == run_command("tiny --target 99 --plan 9 --top 7")
    expect run_command("tiny --target 99 --plan 0").exit_code == 2
    expect run_command("- --target 60 --plan 3 --keep pebbles", input: snack_game)
      == refusal(2, "--keep: there's no pile, path or storm called 'pebbles'")
  })
}
