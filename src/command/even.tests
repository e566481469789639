// --even.
import server/scenarios { CommandResult, read_file, run_command }
import ../main { changes_in, with_tool }

test "a set's change takes one place in the ranking" with scenarios {
  game = """
    pile pinecones 3
    pile acorns 3
    pile sticks 3
    storm rain 4
    face gather pinecones
    face gather acorns
    face gather sticks
    face gather any
    face advance rain
    have 20 pinecones
    have 20 acorns
    have 20 sticks

    """

  expected = """
    Chances within 100 turns
    children     win    lose  unfinished  positions
    random    67.69%  32.31%      <0.01%        252
    greedy    65.39%  34.61%      <0.01%        252
    careful   69.69%  30.31%      <0.01%        252

    Length in turns (an unfinished game counts as 100)
    children  average  quickest win  half over by  9 in 10 over by
    random       12.4             9            12               16
    greedy       12.8             9            13               16
    careful      12.1             9            12               15

    Changes nearest to winning 85% of games, averaged over the habits
    change                                                                 win  off by  turns  random  greedy  careful
    1. take a piece from each of pinecones, acorns and sticks (3 to 2)  83.43%   1.57%    9.3  83.46%  82.51%   84.33%
    2. add a step to rain (4 to 5)                                      81.35%   3.65%   13.4  81.44%  79.60%   83.02%
    3. redraw face 1 as 'gather any'                                    68.00%  17.00%   12.3  68.15%  64.31%   71.54%
    4. redraw face 2 as 'gather any'                                    68.00%  17.00%   12.3  68.15%  64.31%   71.54%
    (leave it as it is)                                                 67.59%  17.41%   12.4  67.69%  65.39%   69.69%

    """

  with_tool(() => {
    options = "--target 85 --top 4 --even"
    expect run_command("- {options}", input: game) == CommandResult { stdout: expected }
  })
}

test "in a tie, each set stands where its first pile does" with scenarios {
  game = """
    pile Acorns 2
    path creek 2 using stones
    pile sticks 1
    pile shells 3 using stones
    pile berries 2 using stones after creek
    pile feathers 1
    storm rain 2
    face gather any or walk creek
    have 20 acorns
    have 20 sticks
    have 20 feathers
    have 20 stones

    """

  expected = """
    Chances within 100 turns
    children   win  lose  unfinished  positions
    random    100%    0%          0%        239

    Length in turns
    children  average  quickest win  half over by  9 in 10 over by
    random       11.0            11            11               11

    Changes nearest to winning 50% of games, for random children
    change                                                     win  off by  turns
    (leave it as it is)                                       100%  50.00%   11.0
    1. take a piece from each of acorns and berries (2 to 1)  100%  50.00%    9.0
    2. take a step from creek (2 to 1)                        100%  50.00%   10.0
    3. take a piece from shells (3 to 2)                      100%  50.00%   10.0
    4. take a step from rain (2 to 1)                         100%  50.00%   11.0
    5. move one from creek (2 to 1) to shells (3 to 4)        100%  50.00%   11.0
    6. move one from shells (3 to 2) to creek (2 to 3)        100%  50.00%   11.0
    7. add a piece to each of acorns and berries (2 to 3)     100%  50.00%   13.0
    8. add a step to creek (2 to 3)                           100%  50.00%   12.0
    9. add a piece to each of sticks and feathers (1 to 2)    100%  50.00%   13.0
    10. add a piece to shells (3 to 4)                        100%  50.00%   12.0
    11. add a step to rain (2 to 3)                           100%  50.00%   11.0

    """

  with_tool(() => {
    options = "--target 50 --top 20 --children random --even"
    expect run_command("- {options}", input: game) == CommandResult { stdout: expected }
  })
}

test "a game with no set gets the same answer as without --even" with scenarios {
  game = """
    pile acorns 2
    pile sticks 4
    pile shells 3
    storm rain 3
    face gather acorns
    face gather sticks
    face gather shells
    face gather any
    face advance rain
    have 20 acorns
    have 20 sticks
    have 20 shells

    """

  expected = """
    Chances within 100 turns
    children     win    lose  unfinished  positions
    random    46.70%  53.30%      <0.01%        177
    greedy    43.63%  56.37%      <0.01%        177
    careful   49.68%  50.32%      <0.01%        177

    Length in turns (an unfinished game counts as 100)
    children  average  quickest win  half over by  9 in 10 over by
    random       11.0             9            11               15
    greedy       11.3             9            11               15
    careful      10.7             9            11               14

    Changes nearest to winning 60% of games, averaged over the habits
    change                                   win  off by  turns  random  greedy  careful
    1. add a step to rain (3 to 4)        65.70%   5.70%   12.7  65.76%  62.67%   68.68%
    2. take a piece from sticks (4 to 3)  53.98%   6.02%   10.2  54.08%  51.58%   56.28%
    3. redraw face 1 as 'gather any'      53.76%   6.24%   10.3  53.28%  54.52%   53.50%
    (leave it as it is)                   46.67%  13.33%   11.0  46.70%  43.63%   49.68%

    """

  with_tool(() => {
    options = "--target 60 --top 3 --even"
    expect run_command("- {options}", input: game) == CommandResult { stdout: expected }
    expect run_command("- --target 60 --top 3", input: game).stdout == expected
  })
}

const pair_game =
  "pile a 2\npile b 2\nstorm rain 1 using sticks\nface gather any\nhave 3 a\nhave 3 b\n"

test "keeping any pile of a set keeps them all" with scenarios {
  with_tool(() => {
    expect changes_in(run_command("- --target 50 --even", input: pair_game).stdout)
      == ["add a piece to each of a and b (2 to 3)", "take a piece from each of a and b (2 to 1)"]

    result = run_command("- --target 50 --even --keep {each("a", "b")}", input: pair_game)
    expect result.exit_code == 0 and changes_in(result.stdout).is_empty()
  })
}

// There's one bit to spare, so either pile could grow by itself.
test "a set that wouldn't fit is listed once as not tried" with scenarios {
  game = "pile a 1\npile b 1\nstorm c 999999999\nstorm d 999999999\nstorm e 1 using sticks\n"
    + "face gather any\nhave 2 a\nhave 2 b"
  with_tool(() => {
    printed = run_command("- --target 50 --even", input: game).stdout
    expect printed.lines().filter(line => line.starts_with("Not tried"))
      == ["Not tried, as it wouldn't fit in 64 bits: add a piece to each of a and b (1 to 2)"]
  })
}

test "a plan changes a set in one step, and every pile of it is saved" with scenarios {
  game = """
    pile pinecones 5
    pile acorns 5
    pile sticks 5
    storm rain 7
    face gather pinecones
    face gather acorns
    face gather sticks
    face gather any
    face advance rain
    have 20 pinecones
    have 20 acorns
    have 20 sticks

    """

  planned = """
    Chances within 100 turns
    children     win    lose  unfinished  positions
    random    80.08%  19.92%      <0.01%      1,505
    greedy    76.71%  23.29%      <0.01%      1,505
    careful   82.67%  17.33%      <0.01%      1,505

    Length in turns (an unfinished game counts as 100)
    children  average  quickest win  half over by  9 in 10 over by
    random       21.4            15            21               26
    greedy       22.4            15            22               27
    careful      20.6            15            20               24

    Plan for winning 81% of games, averaged over the habits
    change                                                                 win  off by  turns  random  greedy  careful
    (as it is)                                                          79.82%   1.18%   21.5  80.08%  76.71%   82.67%
    1. take a piece from each of pinecones, acorns and sticks (5 to 4)  88.71%   7.71%   18.0  88.85%  86.92%   90.38%
    2. take a step from rain (7 to 6)                                   80.32%   0.68%   17.4  80.48%  77.84%   82.62%
    3. take a piece from each of pinecones, acorns and sticks (4 to 3)  90.04%   9.04%   13.9  90.10%  88.83%   91.18%
    4. take a step from rain (6 to 5)                                   81.35%   0.35%   13.4  81.44%  79.60%   83.02%
    Stopped: close enough

    """

  read_back = """
    Chances within 100 turns
    children     win    lose  unfinished  positions
    random    81.44%  18.56%      <0.01%        315
    greedy    79.60%  20.40%      <0.01%        315
    careful   83.02%  16.98%      <0.01%        315

    Length in turns (an unfinished game counts as 100)
    children  average  quickest win  half over by  9 in 10 over by
    random       13.3             9            13               17
    greedy       13.8             9            13               17
    careful      12.9             9            13               16

    """

  with_tool(() => {
    options = "--target 81 --plan 9 --longest 14 --keep-die --even --save even.txt"
    expect run_command("- {options}", input: game) == CommandResult { stdout: planned }
    expect run_command("even.txt") == CommandResult { stdout: read_back }
    expect read_file("even.txt") == game.replace(" 5\n", " 3\n").replace("rain 7", "rain 5")
  })
}

test "a pile that comes to match a set doesn't join it" with scenarios {
  game = """
    pile acorns 2
    pile sticks 2
    pile shells 3
    storm rain 3
    face gather acorns
    face gather sticks
    face gather shells
    face gather any
    face advance rain
    have 20 acorns
    have 20 sticks
    have 20 shells

    """

  expected = """
    Chances within 100 turns
    children     win    lose  unfinished  positions
    greedy    58.47%  41.53%      <0.01%        105

    Length in turns (an unfinished game counts as 100)
    children  average  quickest win  half over by  9 in 10 over by
    greedy        9.7             7            10               13

    Plan for winning 30% of games, for greedy children
    change                                                      win  off by  turns
    (as it is)                                               58.47%  28.47%    9.7
    1. take a piece from shells (3 to 2)                     66.91%  36.91%    8.6
    2. take a piece from shells (2 to 1)                     72.68%  42.68%    7.7
    3. take a piece from each of acorns and sticks (2 to 1)  87.88%  57.88%    5.0
    4. add a piece to shells (1 to 2)                        79.74%  49.74%    6.6
    Stopped: no steps left

    """

  with_tool(() => {
    options = "--target 30 --plan 4 --longest 7 --children greedy --keep rain --keep-die --even"
    expect run_command("- {options}", input: game) == CommandResult { stdout: expected }
  })
}
