// --save.
import server/scenarios { CommandResult, read_file, run_command, write_file }
import ../main { refusal, with_tool }
import ../samples { snack_game, tiny_game }

test "the saved game has the plan's last figures, and the pieces that it took away" with scenarios {
  planned = """
    Chances within 100 turns
    children     win    lose  unfinished  positions
    random    70.69%  29.31%      <0.01%         76
    greedy    68.70%  31.30%      <0.01%         76
    careful   72.42%  27.58%      <0.01%         76

    Length in turns (an unfinished game counts as 100)
    children  average  quickest win  half over by  9 in 10 over by
    random        9.4             7             9               12
    greedy        9.7             7            10               12
    careful       9.2             7             9               11

    Plan for winning 70% of games, averaged over the habits
    change                                   win  off by  turns  random  greedy  careful
    (as it is)                            70.60%   0.60%    9.5  70.69%  68.70%   72.42%
    1. take a piece from sticks (3 to 2)  75.85%   5.85%    8.6  75.82%  73.98%   77.74%
    2. take a piece from sticks (2 to 1)  79.86%   9.86%    7.9  79.73%  78.57%   81.28%
    3. take a step from rain (4 to 3)     64.00%   6.00%    7.1  63.83%  62.37%   65.81%
    4. take a piece from acorns (4 to 3)  74.65%   4.65%    5.9  74.58%  73.43%   75.95%
    5. add a piece to sticks (1 to 2)     68.43%   1.57%    6.7  68.46%  67.02%   69.81%
    Stopped: no change helps

    """

  ranked = """
    Chances within 100 turns
    children     win    lose  unfinished  positions
    random    68.46%  31.54%      <0.01%         33
    greedy    67.02%  32.98%      <0.01%         33
    careful   69.81%  30.19%      <0.01%         33

    Length in turns (an unfinished game counts as 100)
    children  average  quickest win  half over by  9 in 10 over by
    random        6.7             5             7                9
    greedy        6.8             5             7                9
    careful       6.5             5             6                8

    Changes nearest to winning 50% of games, averaged over the habits
    change                                   win  off by  turns  random  greedy  careful
    1. take a step from rain (3 to 2)     45.83%   4.17%    5.4  45.87%  44.42%   47.22%
    2. add a piece to acorns (3 to 4)     58.66%   8.66%    7.7  58.62%  56.48%   60.87%
    3. add a piece to sticks (2 to 3)     60.81%  10.81%    7.5  60.84%  59.45%   62.15%
    (leave it as it is)                   68.43%  18.43%    6.7  68.46%  67.02%   69.81%
    4. take a piece from sticks (2 to 1)  74.65%  24.65%    5.9  74.58%  73.43%   75.95%
    5. take a piece from acorns (3 to 2)  77.41%  27.41%    5.6  77.41%  76.78%   78.04%
    6. add a step to rain (3 to 4)        83.36%  33.36%    7.3  83.39%  82.28%   84.41%

    """

  with_tool(() => {
    write_file("snack.txt", snack_game)
    expect run_command("snack.txt --target 70 --plan 6 --keep-die --longest 7 --save tuned.txt")
      == CommandResult { stdout: planned }
    expect run_command("tuned.txt --target 50 --keep-die") == CommandResult { stdout: ranked }
    expect read_file("snack.txt") == snack_game
    expect read_file("tuned.txt") == """
      # Our snack game.
      pile Acorns 3   # under the oak
      pile sticks 2
      storm rain 3

      face gather acorns
      face gather sticks
      face gather any
      face advance rain
      have 4 Acorns
      have 3 sticks

      """
  })
}

test "a game is saved even after no steps, and from standard input" with scenarios {
  with_tool(() => {
    expect run_command("- --target 75 --plan 3 --save tuned", input: tiny_game)
      == run_command("tiny --target 75 --plan 3")
    expect read_file("tuned") == tiny_game
  })
}

test "a file that exists is never replaced" with scenarios {
  with_tool(() => {
    write_file("snack.txt", snack_game)
    write_file("empty", "")
    (name, contents) = each(("snack.txt", snack_game), ("empty", ""))
    expect run_command("snack.txt --target 60 --plan 3 --save {name}")
      == refusal(2, "\"{name}\": it already exists")
    expect read_file(name) == contents
  })
}

test "a run that fails prints nothing and saves nothing" with scenarios {
  with_tool(() => {
    expect run_command("tiny --target 60 --plan 3 --save gone/tuned")
      == refusal(2, "\"gone/tuned\": no such file or folder")
    expect run_command("tiny --target 60 --plan 3 --keep x --save tuned").exit_code == 2
    expect run_command("- --target 60 --plan 3 --save tuned", input: "pile").exit_code == 1
    expect read_file("tuned") is none
  })
}

test "of two runs that save to one file, the later is refused and prints nothing" with scenarios {
  with_tool(() => {
    options = "--children random --plan 1 --save tuned"
    scenarios.check_concurrent("tiny --target 50 {options}", "tiny --target 87 {options}")
  })
}

test "a game is saved whole or not at all" with scenarios {
  set_time_limit(120s)
  with_tool(() => {
    scenarios.check_all_or_nothing("tiny --target 50 --children random --plan 1 --save tuned")
  })
}
