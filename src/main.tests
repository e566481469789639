// These tests run the real main on a simulated machine.
import server/scenarios { CommandResult, read_file, run_command, write_file }
import ./plain_ranking { Limits }
import ./plain_report
import ./toys { toy_with_equal_piles, toy_with_many_ways, varied_toy }

const tiny_game = "pile cones 1\nstorm rain 2\nface gather cones\nface advance rain\n"

// It's lost by two rolls of rain in a row, and takes one turn or two.
const tiny_report = """
  Chances within 100 turns
  children     win    lose  unfinished  positions
  random    75.00%  25.00%          0%          2
  greedy    75.00%  25.00%          0%          2
  careful   75.00%  25.00%          0%          2

  Length in turns
  children  average  quickest win  half over by  9 in 10 over by
  random        1.5             1             1                2
  greedy        1.5             1             1                2
  careful       1.5             1             1                2

  """

fn with_tool(scene: fn()) {
  scenarios.run(main, autostart: false, files: [("tiny", tiny_game)], scene)
}

fn refusal(exit_code: u8, message: Str) -> CommandResult {
  CommandResult { exit_code, stderr: "pinecone: {message}\n" }
}

test "a game is read from a file or from standard input" with scenarios {
  with_tool(() => {
    expect run_command("tiny") == CommandResult { stdout: tiny_report }
    expect run_command("-", input: tiny_game) == run_command("tiny")
  })
}

test "a game that can't be read is refused" with scenarios {
  with_tool(() => {
    expect run_command("x") == refusal(2, "\"x\": no such file or folder")
    expect run_command("-", input: "\npile cones") == refusal(1, "line 2: write 'pile NAME NUMBER'")
    expect run_command("-", input: "pile cones 1")
      == refusal(1, "the game needs a line such as 'storm rain 6'")

    write_file("binary", [u8(0xff)])
    expect run_command("binary") == refusal(1, "save the game as plain UTF-8 text")
  })
}

test "a game that's cut short is reported as unfinished" with scenarios {
  expected = """
    Chances within 1 turn
    children  win  lose  unfinished  positions
    greedy     0%    0%        100%          2

    Length in turns (an unfinished game counts as 1)
    children  average  quickest win  half over by  9 in 10 over by
    greedy        1.0          none         later            later

    """

  with_tool(() => {
    game = "pile cones 2\nstorm rain 1\nface gather cones"
    expect run_command("- --turns 1 --children greedy", input: game).stdout == expected
  })
}

test "the ledger has every turn's exact counts" with scenarios {
  with_tool(() => {
    expect run_command("tiny --ledger --children careful --turns {Int.max_value()}").stdout
      == "children,turn,won,lost,unfinished,whole\n"
        + "careful,0,0,0,1,1\ncareful,1,1,0,1,2\ncareful,2,3,1,0,4\n"
  })
}

test "a game that's too large to count is refused" with scenarios {
  with_tool(() => {
    expect run_command("-", input: "{tiny_game}pile a 1000000000\npile b 1000000000\npile c 2")
      == refusal(1, "the piles, paths and storms don't fit in 64 bits: use fewer or smaller ones")
    expect run_command("-", input: "{tiny_game}face rest{" or rest".repeat(42)}") == refusal(
      1,
      "one turn can go too many ways to count: lower the number of faces, or of choices on a face",
    )
  })
}

test "a target adds the ranked changes to the report" with scenarios {
  expected = """

    Changes nearest to winning 85% of games, averaged over the habits
    change                                win  off by  turns  random  greedy  careful
    1. add a step to rain (2 to 3)     87.50%   2.50%    1.8  87.50%  87.50%   87.50%
    (leave it as it is)                75.00%  10.00%    1.5  75.00%  75.00%   75.00%
    2. take a step from rain (2 to 1)  50.00%  35.00%    1.0  50.00%  50.00%   50.00%

    """

  with_tool(() => {
    expect run_command("tiny --target 85").stdout == tiny_report + expected
  })
}

test "the game as it is is shown even when it's below the top changes" with scenarios {
  expected = """
    Changes nearest to winning 100% of games, for random children
    change                             win  off by  turns
    1. add a step to rain (2 to 3)  87.50%  12.50%    1.8
    (leave it as it is)             75.00%  25.00%    1.5

    """

  with_tool(() => {
    expect run_command("tiny --target 100 --top 1 --children random").stdout.ends_with(expected)
  })
}

test "a change that couldn't be tried is mentioned" with scenarios {
  with_tool(() => {
    game = "{tiny_game}storm a 999999999\nstorm b 999999999\nstorm c 1"
    expect run_command("- --target 50", input: game).stdout
      .ends_with("\nNot tried, as it wouldn't fit in 64 bits: add a step to c (1 to 2)\n")
  })
}

test "a wrong option is refused" with scenarios {
  with_tool(() => {
    expect run_command(each("", "tiny --turns 0", "tiny --children sleepy")).exit_code == 2
    expect run_command("tiny --target {each("101", "-1", "5 --ledger", "5 --top 0")}").exit_code
      == 2
  })
}

test "positions are printed in groups of three digits" with scenarios {
  piles = List.filled_by(10, at => "pile p{at} 1\n").join("")
  with_tool(() => {
    expect run_command("-", input: "{piles}storm rain 1\nface gather any").stdout
      .contains(" 1,023\n")
  })
}

// The ranking goes on with the ledgers that the report stopped counting.
test "all that's printed is what the plain version gives" (seed: u64, target: Percent)
    with scenarios {
  set_time_limit(120s)
  toy = varied_toy(seed, 16)
  with_tool(() => {
    printed = run_command("- --target {target} --turns 35 --top 3", input: toy.text()).stdout
    expect plain_report.cells(printed)
      == plain_report.forecasts(toy, Habit.all, 35)
        + [""]
        + plain_ranking.ranking(toy, target, Habit.all, 35, 3)
  })
}

test "no child dodges a spill by picking a full pile" with scenarios {
  game = """
    pile acorns 4
    pile sticks 4
    storm rain 5
    face gather any
    face gather any
    face gather any
    face advance rain and spill any
    """

  expected = """
    Chances within 100 turns
    children     win    lose  unfinished  positions
    random    68.09%  31.91%          0%        120
    greedy    68.09%  31.91%          0%         75
    careful   68.09%  31.91%          0%         60

    Length in turns
    children  average  quickest win  half over by  9 in 10 over by
    random       11.9             8            12               15
    greedy       11.9             8            12               15
    careful      11.9             8            12               15

    """

  with_tool(() => {
    expect run_command("-", input: game) == CommandResult { stdout: expected }
  })
}

test "an any beside an or counts once for each pile that isn't empty" with scenarios {
  game = """
    pile acorns 1
    pile sticks 3
    storm rain 2
    face gather any
    face advance rain and gather 2 any or rest
    """

  expected = """
    Chances within 100 turns
    children      win    lose  unfinished  positions
    random     64.06%  35.94%      <0.01%         12
    greedy    >99.99%      0%      <0.01%          7
    careful   >99.99%      0%      <0.01%          5

    Length in turns (an unfinished game counts as 100)
    children  average  quickest win  half over by  9 in 10 over by
    random        4.1             3             4                6
    greedy        4.4             3             4                7
    careful       7.0             4             6               10

    """

  with_tool(() => {
    expect run_command("-", input: game) == CommandResult { stdout: expected }
  })
}

test "the rain advances whether or not an acorn is left" with scenarios {
  game = """
    pile acorns 2
    pile sticks 6
    storm rain 4
    face gather acorns and advance rain
    face gather sticks
    """

  expected = """
    Chances within 100 turns
    children     win    lose  unfinished  positions
    random    25.39%  74.61%      <0.01%         26
    greedy    25.39%  74.61%      <0.01%         26
    careful   25.39%  74.61%      <0.01%         26

    Length in turns (an unfinished game counts as 100)
    children  average  quickest win  half over by  9 in 10 over by
    random        7.2             8             7                9
    greedy        7.2             8             7                9
    careful       7.2             8             7                9

    """

  with_tool(() => {
    expect run_command("-", input: game) == CommandResult { stdout: expected }
  })
}

test "the rain advances while every pile is out of reach" with scenarios {
  game = """
    path creek 2
    pile berries 2 after creek
    storm rain 4
    face walk creek
    face gather any and advance rain
    """

  expected = """
    Chances within 100 turns
    children     win    lose  unfinished  positions
    random    68.75%  31.25%      <0.01%         15
    greedy    68.75%  31.25%      <0.01%         15
    careful   68.75%  31.25%      <0.01%         15

    Length in turns (an unfinished game counts as 100)
    children  average  quickest win  half over by  9 in 10 over by
    random        6.5             4             6                9
    greedy        6.5             4             6                9
    careful       6.5             4             6                9

    """

  with_tool(() => {
    expect run_command("-", input: game) == CommandResult { stdout: expected }
  })
}

test "children still gather once the creek is crossed" with scenarios {
  game = """
    path creek 1
    pile acorns 1
    pile berries 2 after creek
    storm rain 2
    face walk creek and gather any
    face advance rain
    """

  expected = """
    Chances within 100 turns
    children     win    lose  unfinished  positions
    random    31.25%  68.75%          0%         10
    greedy    31.25%  68.75%          0%          6
    careful   31.25%  68.75%          0%          8

    Length in turns
    children  average  quickest win  half over by  9 in 10 over by
    random        3.1             3             3                4
    greedy        3.1             3             3                4
    careful       3.1             3             3                4

    """

  with_tool(() => {
    expect run_command("-", input: game) == CommandResult { stdout: expected }
  })
}

test "beside an or, a choice is closed if its first action can do nothing" with scenarios {
  game = """
    pile acorns 1
    pile sticks 2
    storm rain 2
    face gather acorns and advance rain or gather sticks
    face advance rain
    """

  expected = """
    Chances within 100 turns
    children     win    lose  unfinished  positions
    random    17.19%  82.81%          0%          8
    greedy    18.75%  81.25%          0%          6
    careful   31.25%  68.75%          0%          6

    Length in turns
    children  average  quickest win  half over by  9 in 10 over by
    random        2.6             3             2                3
    greedy        2.6             3             2                4
    careful       3.1             3             3                4

    """

  with_tool(() => {
    expect run_command("-", input: game) == CommandResult { stdout: expected }
  })
}

test "the changes are ranked with faces that always happen" with scenarios {
  game = """
    pile acorns 2
    pile sticks 3
    storm rain 3
    face gather acorns and advance rain
    face gather sticks
    face gather any
    have 3 acorns
    """

  expected = """
    Chances within 100 turns
    children     win    lose  unfinished  positions
    random    73.93%  26.07%      <0.01%         21
    greedy    70.78%  29.22%      <0.01%         21
    careful   76.91%  23.09%      <0.01%         17

    Length in turns (an unfinished game counts as 100)
    children  average  quickest win  half over by  9 in 10 over by
    random        5.3             5             5                6
    greedy        5.3             5             5                6
    careful       5.2             5             5                6

    Changes nearest to winning 60% of games, averaged over the habits
    change                                   win  off by  turns  random  greedy  careful
    1. take a step from rain (3 to 2)     50.43%   9.57%    4.5  50.59%  46.91%   53.77%
    2. redraw face 2 as 'gather any'      69.88%   9.88%    5.2  69.82%  64.75%   75.08%
    3. add a piece to acorns (2 to 3)     71.03%  11.03%    6.2  70.99%  70.44%   71.67%
    (leave it as it is)                   73.87%  13.87%    5.3  73.93%  70.78%   76.91%
    4. take a piece from acorns (2 to 1)  76.72%  16.72%    4.5  76.59%  74.83%   78.74%

    """

  with_tool(() => {
    expect run_command("- --target 60 --top 4", input: game) == CommandResult { stdout: expected }
  })
}

test "a face with any and its spelled-out form are redrawn separately" with scenarios {
  game = """
    path creek 1
    pile acorns 1 after creek
    pile sticks 1 after creek
    storm rain 3
    face walk creek
    face gather any and advance rain
    face gather acorns and advance rain or gather sticks and advance rain
    """

  expected = """
    Chances within 100 turns
    children     win    lose  unfinished  positions
    careful   75.00%  25.00%      <0.01%         10

    Length in turns (an unfinished game counts as 100)
    children  average  quickest win  half over by  9 in 10 over by
    careful       5.1             3             5                7

    Changes nearest to winning 90% of games, for careful children
    change                                win  off by  turns
    1. redraw face 3 as 'walk creek'   88.89%   1.11%    7.0
    2. add a step to rain (3 to 4)     87.50%   2.50%    5.5
    3. redraw face 2 as 'walk creek'  >99.99%  10.00%    7.5
    (leave it as it is)                75.00%  15.00%    5.1

    """

  with_tool(() => {
    expect run_command("- --children careful --target 90 --top 3", input: game)
      == CommandResult { stdout: expected }
  })
}

const stones_game = """
  path creek 2 using stones
  pile berries 3 using stones after creek
  pile acorns 2
  storm rain 2 using stones
  face walk creek or gather berries
  face gather any
  face gather any
  face advance rain
  have 9 stones

  """

const snack_game = """
  # Our snack game.
  pile Acorns 4   # under the oak
  pile sticks 3
  storm rain 4

  face gather acorns
  face gather sticks
  face gather any
  face advance rain

  """

// Returns the words for each change that's ranked, in alphabetical order.
fn changes_in(printed: Str) -> List<Text> {
  plain_report.cells(printed)
    .filter_map(line => line.cut('|').0.cut_text(". ").1.map(words => Text(words.trim())))
    .sorted()
}

test "what's kept isn't resized, and nothing moves to or from it" with scenarios {
  with_tool(() => {
    options = "--target 60 --top 99 --keep CREEK --keep acorns --keep creek --keep-die"
    expect changes_in(run_command("- {options}", input: stones_game).stdout) == [
      "add a piece to berries (3 to 4)",
      "add a step to rain (2 to 3)",
      "move one from berries (3 to 2) to rain (2 to 3)",
      "move one from rain (2 to 1) to berries (3 to 4)",
      "take a piece from berries (3 to 2)",
      "take a step from rain (2 to 1)",
    ]
  })
}

test "a kept name is compared as the description's names are" with scenarios {
  with_tool(() => {
    game = "pile Straße 2\nstorm rain 1 using sticks\nface gather any"
    result = run_command("- --target 5 --keep {each("Straße", "STRASSE")}", input: game)
    expect result.exit_code == 0 and changes_in(result.stdout).is_empty()
  })
}

test "a change that's ruled out isn't listed as not tried" with scenarios {
  with_tool(() => {
    game = "{tiny_game}storm a 999999999\nstorm b 999999999\nstorm c 1"
    result = run_command("- --target 50 --keep c", input: game)
    expect result.exit_code == 0 and not result.stdout.contains("Not tried")
  })
}

test "only a pile, path or storm can be kept" with scenarios {
  with_tool(() => {
    name = each("Pebbles", "stones")
    expect run_command("- --target 60 --keep creek --keep {name}", input: stones_game)
      == refusal(2, "--keep: there's no pile, path or storm called '{name}'")
  })
}

test "an option is refused without the one that it needs" with scenarios {
  (options, message) = each(
    ("--plan 2", "--plan needs --target"),
    ("--target 50 --save tuned", "--save needs --plan"),
    ("--keep rain", "--keep needs --target"),
    ("--keep-die", "--keep-die needs --target"),
    ("--even", "--even needs --target"),
    ("--longest 5", "--longest needs --target"),
  )
  with_tool(() => {
    result = run_command("tiny {options}")
    expect result.exit_code == 2 and result.stdout.is_empty() and result.stderr.contains(message)
  })
}

test "a ranking within limits is what the plain version gives" (seed: u64, target: Percent)
    with scenarios {
  set_time_limit(120s)
  toy = varied_toy(seed, 16)
  (limits, turns) = (plain_ranking.random_limits(toy, seed), [4, 12, 35][Int(seed % 3)])
  with_tool(() => {
    options = "--target {target} --turns {turns} --top 3{limits.options(toy)}"
    printed = run_command("- {options}", input: toy.text()).stdout
    expect plain_report.cells(printed)
      == plain_report.forecasts(toy, Habit.all, turns)
        + [""]
        + plain_ranking.ranking(toy, target, Habit.all, turns, 3, limits)
  })
}

test "a change that the limits rule out takes no place in the top" with scenarios {
  expected = """
    Chances within 100 turns
    children     win    lose  unfinished  positions
    random    25.56%  74.44%      <0.01%         34
    greedy    25.79%  74.21%      <0.01%         34
    careful   25.37%  74.63%      <0.01%         34

    Length in turns (an unfinished game counts as 100)
    children  average  quickest win  half over by  9 in 10 over by
    random        6.6             7             7               10
    greedy        6.6             7             7               10
    careful       6.6             7             7               10

    Changes nearest to winning 60% of games, averaged over the habits
    change                                                 win  off by  turns  random  greedy  careful
    1. take a piece from berries (3 to 2)               31.05%  28.95%    6.3  31.05%  31.08%   31.01%
    2. redraw face 2 as 'walk creek or gather berries'  28.21%  31.79%    6.5  28.10%  29.36%   27.17%
    3. take a piece from acorns (2 to 1)                27.88%  32.12%    6.5  27.90%  27.99%   27.75%
    (leave it as it is)                                 25.57%  34.43%    6.6  25.56%  25.79%   25.37%
    4. add a piece to berries (3 to 4)                  20.85%  39.15%    6.9  20.87%  21.07%   20.61%

    """

  with_tool(() => {
    expect run_command("- --target 60 --top 4 --keep creek --longest 7", input: stones_game)
      == CommandResult { stdout: expected }
  })
}

test "the longest length is any whole number from 1" with scenarios {
  with_tool(() => {
    expect run_command("tiny --target 85 --longest {Int.max_value()}")
      == run_command("tiny --target 85")
    expect run_command("tiny --target 85 --longest {each("0", "-1", "1.5")}").exit_code == 2
  })
}

test "a plan takes the place of the ranking, and stops once it's close enough" with scenarios {
  game = """
    # Cross the creek for the berries, and bring everything in before the rain.
    path creek 2 using stones
    pile pinecones 5
    pile acorns 3
    pile berries 3 using stones after creek
    storm rain 7

    face gather pinecones or walk creek
    face gather acorns or walk creek
    face gather any
    face gather any or gather 3 any and advance rain
    face spill any or advance rain
    face advance rain

    have 8 pinecones
    have 5 stones

    """

  expected = """
    Chances within 100 turns
    children     win    lose  unfinished  positions
    random    49.71%  50.29%      <0.01%      1,001
    greedy    54.88%  45.12%      <0.01%        875
    careful   71.80%  28.20%      <0.01%        658

    Length in turns (an unfinished game counts as 100)
    children  average  quickest win  half over by  9 in 10 over by
    random       18.7             6            18               26
    greedy       14.1             6            14               19
    careful      25.6            11            25               35

    Plan for winning 75% of games, averaged over the habits
    change                                 win  off by  turns  random  greedy  careful
    (as it is)                          58.80%  16.20%   19.5  49.71%  54.88%   71.80%
    1. add a step to rain (7 to 8)      69.62%   5.38%   20.5  61.80%  66.37%   80.68%
    2. take a step from creek (2 to 1)  75.59%   0.59%   19.2  68.80%  73.98%   83.99%
    Stopped: close enough

    """

  with_tool(() => {
    expect run_command("- --target 75 --plan 5", input: game) == CommandResult { stdout: expected }
  })
}

test "a game that's near the target but too long isn't close enough" with scenarios {
  expected = """
    Chances within 100 turns
    children     win    lose  unfinished  positions
    random    70.69%  29.31%      <0.01%         76
    greedy    68.70%  31.30%      <0.01%         76
    careful   72.42%  27.58%      <0.01%         76

    Length in turns (an unfinished game counts as 100)
    children  average  quickest win  half over by  9 in 10 over by
    random        9.4             7             9               12
    greedy        9.7             7            10               12
    careful       9.2             7             9               11

    Plan for winning 60% of games, averaged over the habits
    change                                   win  off by  turns  random  greedy  careful
    (as it is)                            70.60%  10.60%    9.5  70.69%  68.70%   72.42%
    1. take a step from rain (4 to 3)     52.31%   7.69%    8.3  52.39%  50.28%   54.25%
    2. take a piece from acorns (4 to 3)  60.81%   0.81%    7.5  60.84%  59.45%   62.15%
    Stopped: no steps left

    """

  with_tool(() => {
    expect run_command("- --target 60 --plan 2 --keep-die --longest 7", input: snack_game)
      == CommandResult { stdout: expected }
  })
}

test "a plan stops when the spare objects run out" with scenarios {
  expected = """
    Chances within 100 turns
    children     win    lose  unfinished  positions
    careful   25.37%  74.63%      <0.01%         34

    Length in turns (an unfinished game counts as 100)
    children  average  quickest win  half over by  9 in 10 over by
    careful       6.6             7             7               10

    Plan for winning 95% of games, for careful children
    change                             win  off by  turns
    (as it is)                      25.37%  69.63%    6.6
    1. add a step to rain (2 to 3)  45.15%  49.85%    8.8
    2. add a step to rain (3 to 4)  62.85%  32.15%   10.3
    Stopped: no change helps

    """

  kept = "--keep-die --keep Creek --keep berries --keep acorns"
  with_tool(() => {
    expect run_command("- --target 95 --plan 9 --children careful {kept}", input: stones_game)
      == CommandResult { stdout: expected }
  })
}

test "a plan ignores --top, and has at least one step to take" with scenarios {
  with_tool(() => {
    expect run_command("tiny --target 99 --plan {Int.max_value()} --top 1")
      == run_command("tiny --target 99 --plan 9 --top 7")
    expect run_command("tiny --target 99 --plan 0").exit_code == 2
    expect run_command("- --target 60 --plan 3 --keep pebbles", input: snack_game)
      == refusal(2, "--keep: there's no pile, path or storm called 'pebbles'")
  })
}

test "the saved game has the plan's last figures, and the pieces that it took away" with scenarios {
  planned = """
    Chances within 100 turns
    children     win    lose  unfinished  positions
    random    70.69%  29.31%      <0.01%         76
    greedy    68.70%  31.30%      <0.01%         76
    careful   72.42%  27.58%      <0.01%         76

    Length in turns (an unfinished game counts as 100)
    children  average  quickest win  half over by  9 in 10 over by
    random        9.4             7             9               12
    greedy        9.7             7            10               12
    careful       9.2             7             9               11

    Plan for winning 70% of games, averaged over the habits
    change                                   win  off by  turns  random  greedy  careful
    (as it is)                            70.60%   0.60%    9.5  70.69%  68.70%   72.42%
    1. take a piece from sticks (3 to 2)  75.85%   5.85%    8.6  75.82%  73.98%   77.74%
    2. take a piece from sticks (2 to 1)  79.86%   9.86%    7.9  79.73%  78.57%   81.28%
    3. take a step from rain (4 to 3)     64.00%   6.00%    7.1  63.83%  62.37%   65.81%
    4. take a piece from acorns (4 to 3)  74.65%   4.65%    5.9  74.58%  73.43%   75.95%
    5. add a piece to sticks (1 to 2)     68.43%   1.57%    6.7  68.46%  67.02%   69.81%
    Stopped: no change helps

    """

  ranked = """
    Chances within 100 turns
    children     win    lose  unfinished  positions
    random    68.46%  31.54%      <0.01%         33
    greedy    67.02%  32.98%      <0.01%         33
    careful   69.81%  30.19%      <0.01%         33

    Length in turns (an unfinished game counts as 100)
    children  average  quickest win  half over by  9 in 10 over by
    random        6.7             5             7                9
    greedy        6.8             5             7                9
    careful       6.5             5             6                8

    Changes nearest to winning 50% of games, averaged over the habits
    change                                   win  off by  turns  random  greedy  careful
    1. take a step from rain (3 to 2)     45.83%   4.17%    5.4  45.87%  44.42%   47.22%
    2. add a piece to acorns (3 to 4)     58.66%   8.66%    7.7  58.62%  56.48%   60.87%
    3. add a piece to sticks (2 to 3)     60.81%  10.81%    7.5  60.84%  59.45%   62.15%
    (leave it as it is)                   68.43%  18.43%    6.7  68.46%  67.02%   69.81%
    4. take a piece from sticks (2 to 1)  74.65%  24.65%    5.9  74.58%  73.43%   75.95%
    5. take a piece from acorns (3 to 2)  77.41%  27.41%    5.6  77.41%  76.78%   78.04%
    6. add a step to rain (3 to 4)        83.36%  33.36%    7.3  83.39%  82.28%   84.41%

    """

  with_tool(() => {
    write_file("snack.txt", snack_game)
    expect run_command("snack.txt --target 70 --plan 6 --keep-die --longest 7 --save tuned.txt")
      == CommandResult { stdout: planned }
    expect run_command("tuned.txt --target 50 --keep-die") == CommandResult { stdout: ranked }
    expect read_file("snack.txt") == snack_game
    expect read_file("tuned.txt") == """
      # Our snack game.
      pile Acorns 3   # under the oak
      pile sticks 2
      storm rain 3

      face gather acorns
      face gather sticks
      face gather any
      face advance rain
      have 4 Acorns
      have 3 sticks

      """
  })
}

test "a game is saved even after no steps, and from standard input" with scenarios {
  with_tool(() => {
    expect run_command("- --target 75 --plan 3 --save tuned", input: tiny_game)
      == run_command("tiny --target 75 --plan 3")
    expect read_file("tuned") == tiny_game
  })
}

test "a file that exists is never replaced" with scenarios {
  with_tool(() => {
    write_file("snack.txt", snack_game)
    write_file("empty", "")
    (name, contents) = each(("snack.txt", snack_game), ("empty", ""))
    expect run_command("snack.txt --target 60 --plan 3 --save {name}")
      == refusal(2, "\"{name}\": it already exists")
    expect read_file(name) == contents
  })
}

test "a run that fails prints nothing and saves nothing" with scenarios {
  with_tool(() => {
    expect run_command("tiny --target 60 --plan 3 --save gone/tuned")
      == refusal(2, "\"gone/tuned\": no such file or folder")
    expect run_command("tiny --target 60 --plan 3 --keep x --save tuned").exit_code == 2
    expect run_command("- --target 60 --plan 3 --save tuned", input: "pile").exit_code == 1
    expect read_file("tuned") is none
  })
}

type Steps = Int where 1 <= it <= 4

test "a plan and its saved game are what the plain version gives" (
  seed: u64,
  target: Percent,
  steps: Steps,
) with scenarios {
  set_time_limit(120s)
  toy = varied_toy(seed, 16)
  limits = plain_ranking.random_limits(toy, seed)
  (lines, end) = plain_ranking.plan(toy, target, Habit.all, 12, steps, limits)
  with_tool(() => {
    options = "--target {target} --turns 12 --plan {steps} --save tuned{limits.options(toy)}"
    expect plain_report.cells(run_command("- {options}", input: toy.text()).stdout)
      == plain_report.forecasts(toy, Habit.all, 12) + [""] + lines
    expect description.parse(read_file("tuned") else "") == description.parse(end.text())
  })
}

test "of two runs that save to one file, the later is refused and prints nothing" with scenarios {
  with_tool(() => {
    options = "--children random --plan 1 --save tuned"
    scenarios.check_concurrent("tiny --target 50 {options}", "tiny --target 87 {options}")
  })
}

test "a game is saved whole or not at all" with scenarios {
  set_time_limit(120s)
  with_tool(() => {
    scenarios.check_all_or_nothing("tiny --target 50 --children random --plan 1 --save tuned")
  })
}

test "a set's change takes one place in the ranking" with scenarios {
  game = """
    pile pinecones 3
    pile acorns 3
    pile sticks 3
    storm rain 4
    face gather pinecones
    face gather acorns
    face gather sticks
    face gather any
    face advance rain
    have 20 pinecones
    have 20 acorns
    have 20 sticks

    """

  expected = """
    Chances within 100 turns
    children     win    lose  unfinished  positions
    random    67.69%  32.31%      <0.01%        252
    greedy    65.39%  34.61%      <0.01%        252
    careful   69.69%  30.31%      <0.01%        252

    Length in turns (an unfinished game counts as 100)
    children  average  quickest win  half over by  9 in 10 over by
    random       12.4             9            12               16
    greedy       12.8             9            13               16
    careful      12.1             9            12               15

    Changes nearest to winning 85% of games, averaged over the habits
    change                                                                 win  off by  turns  random  greedy  careful
    1. take a piece from each of pinecones, acorns and sticks (3 to 2)  83.43%   1.57%    9.3  83.46%  82.51%   84.33%
    2. add a step to rain (4 to 5)                                      81.35%   3.65%   13.4  81.44%  79.60%   83.02%
    3. redraw face 1 as 'gather any'                                    68.00%  17.00%   12.3  68.15%  64.31%   71.54%
    4. redraw face 2 as 'gather any'                                    68.00%  17.00%   12.3  68.15%  64.31%   71.54%
    (leave it as it is)                                                 67.59%  17.41%   12.4  67.69%  65.39%   69.69%

    """

  with_tool(() => {
    options = "--target 85 --top 4 --even"
    expect run_command("- {options}", input: game) == CommandResult { stdout: expected }
  })
}

test "a plan changes a set in one step, and every pile of it is saved" with scenarios {
  game = """
    pile pinecones 5
    pile acorns 5
    pile sticks 5
    storm rain 7
    face gather pinecones
    face gather acorns
    face gather sticks
    face gather any
    face advance rain
    have 20 pinecones
    have 20 acorns
    have 20 sticks

    """

  planned = """
    Chances within 100 turns
    children     win    lose  unfinished  positions
    random    80.08%  19.92%      <0.01%      1,505
    greedy    76.71%  23.29%      <0.01%      1,505
    careful   82.67%  17.33%      <0.01%      1,505

    Length in turns (an unfinished game counts as 100)
    children  average  quickest win  half over by  9 in 10 over by
    random       21.4            15            21               26
    greedy       22.4            15            22               27
    careful      20.6            15            20               24

    Plan for winning 81% of games, averaged over the habits
    change                                                                 win  off by  turns  random  greedy  careful
    (as it is)                                                          79.82%   1.18%   21.5  80.08%  76.71%   82.67%
    1. take a piece from each of pinecones, acorns and sticks (5 to 4)  88.71%   7.71%   18.0  88.85%  86.92%   90.38%
    2. take a step from rain (7 to 6)                                   80.32%   0.68%   17.4  80.48%  77.84%   82.62%
    3. take a piece from each of pinecones, acorns and sticks (4 to 3)  90.04%   9.04%   13.9  90.10%  88.83%   91.18%
    4. take a step from rain (6 to 5)                                   81.35%   0.35%   13.4  81.44%  79.60%   83.02%
    Stopped: close enough

    """

  read_back = """
    Chances within 100 turns
    children     win    lose  unfinished  positions
    random    81.44%  18.56%      <0.01%        315
    greedy    79.60%  20.40%      <0.01%        315
    careful   83.02%  16.98%      <0.01%        315

    Length in turns (an unfinished game counts as 100)
    children  average  quickest win  half over by  9 in 10 over by
    random       13.3             9            13               17
    greedy       13.8             9            13               17
    careful      12.9             9            13               16

    """

  with_tool(() => {
    options = "--target 81 --plan 9 --longest 14 --keep-die --even --save even.txt"
    expect run_command("- {options}", input: game) == CommandResult { stdout: planned }
    expect run_command("even.txt") == CommandResult { stdout: read_back }
    expect read_file("even.txt") == game.replace(" 5\n", " 3\n").replace("rain 7", "rain 5")
  })
}

test "in a tie, each set stands where its first pile does" with scenarios {
  game = """
    pile Acorns 2
    path creek 2 using stones
    pile sticks 1
    pile shells 3 using stones
    pile berries 2 using stones after creek
    pile feathers 1
    storm rain 2
    face gather any or walk creek
    have 20 acorns
    have 20 sticks
    have 20 feathers
    have 20 stones

    """

  expected = """
    Chances within 100 turns
    children   win  lose  unfinished  positions
    random    100%    0%          0%        239

    Length in turns
    children  average  quickest win  half over by  9 in 10 over by
    random       11.0            11            11               11

    Changes nearest to winning 50% of games, for random children
    change                                                     win  off by  turns
    (leave it as it is)                                       100%  50.00%   11.0
    1. take a piece from each of acorns and berries (2 to 1)  100%  50.00%    9.0
    2. take a step from creek (2 to 1)                        100%  50.00%   10.0
    3. take a piece from shells (3 to 2)                      100%  50.00%   10.0
    4. take a step from rain (2 to 1)                         100%  50.00%   11.0
    5. move one from creek (2 to 1) to shells (3 to 4)        100%  50.00%   11.0
    6. move one from shells (3 to 2) to creek (2 to 3)        100%  50.00%   11.0
    7. add a piece to each of acorns and berries (2 to 3)     100%  50.00%   13.0
    8. add a step to creek (2 to 3)                           100%  50.00%   12.0
    9. add a piece to each of sticks and feathers (1 to 2)    100%  50.00%   13.0
    10. add a piece to shells (3 to 4)                        100%  50.00%   12.0
    11. add a step to rain (2 to 3)                           100%  50.00%   11.0

    """

  with_tool(() => {
    options = "--target 50 --top 20 --children random --even"
    expect run_command("- {options}", input: game) == CommandResult { stdout: expected }
  })
}

test "a pile that comes to match a set doesn't join it" with scenarios {
  game = """
    pile acorns 2
    pile sticks 2
    pile shells 3
    storm rain 3
    face gather acorns
    face gather sticks
    face gather shells
    face gather any
    face advance rain
    have 20 acorns
    have 20 sticks
    have 20 shells

    """

  expected = """
    Chances within 100 turns
    children     win    lose  unfinished  positions
    greedy    58.47%  41.53%      <0.01%        105

    Length in turns (an unfinished game counts as 100)
    children  average  quickest win  half over by  9 in 10 over by
    greedy        9.7             7            10               13

    Plan for winning 30% of games, for greedy children
    change                                                      win  off by  turns
    (as it is)                                               58.47%  28.47%    9.7
    1. take a piece from shells (3 to 2)                     66.91%  36.91%    8.6
    2. take a piece from shells (2 to 1)                     72.68%  42.68%    7.7
    3. take a piece from each of acorns and sticks (2 to 1)  87.88%  57.88%    5.0
    4. add a piece to shells (1 to 2)                        79.74%  49.74%    6.6
    Stopped: no steps left

    """

  with_tool(() => {
    options = "--target 30 --plan 4 --longest 7 --children greedy --keep rain --keep-die --even"
    expect run_command("- {options}", input: game) == CommandResult { stdout: expected }
  })
}

test "a game with no set gets the same answer as without --even" with scenarios {
  game = """
    pile acorns 2
    pile sticks 4
    pile shells 3
    storm rain 3
    face gather acorns
    face gather sticks
    face gather shells
    face gather any
    face advance rain
    have 20 acorns
    have 20 sticks
    have 20 shells

    """

  expected = """
    Chances within 100 turns
    children     win    lose  unfinished  positions
    random    46.70%  53.30%      <0.01%        177
    greedy    43.63%  56.37%      <0.01%        177
    careful   49.68%  50.32%      <0.01%        177

    Length in turns (an unfinished game counts as 100)
    children  average  quickest win  half over by  9 in 10 over by
    random       11.0             9            11               15
    greedy       11.3             9            11               15
    careful      10.7             9            11               14

    Changes nearest to winning 60% of games, averaged over the habits
    change                                   win  off by  turns  random  greedy  careful
    1. add a step to rain (3 to 4)        65.70%   5.70%   12.7  65.76%  62.67%   68.68%
    2. take a piece from sticks (4 to 3)  53.98%   6.02%   10.2  54.08%  51.58%   56.28%
    3. redraw face 1 as 'gather any'      53.76%   6.24%   10.3  53.28%  54.52%   53.50%
    (leave it as it is)                   46.67%  13.33%   11.0  46.70%  43.63%   49.68%

    """

  with_tool(() => {
    options = "--target 60 --top 3 --even"
    expect run_command("- {options}", input: game) == CommandResult { stdout: expected }
    expect run_command("- --target 60 --top 3", input: game).stdout == expected
  })
}

const pair_game =
  "pile a 2\npile b 2\nstorm rain 1 using sticks\nface gather any\nhave 3 a\nhave 3 b\n"

test "keeping any pile of a set keeps them all" with scenarios {
  with_tool(() => {
    expect changes_in(run_command("- --target 50 --even", input: pair_game).stdout)
      == ["add a piece to each of a and b (2 to 3)", "take a piece from each of a and b (2 to 1)"]

    result = run_command("- --target 50 --even --keep {each("a", "b")}", input: pair_game)
    expect result.exit_code == 0 and changes_in(result.stdout).is_empty()
  })
}

// There's one bit to spare, so either pile could grow by itself.
test "a set that wouldn't fit is listed once as not tried" with scenarios {
  game = "pile a 1\npile b 1\nstorm c 999999999\nstorm d 999999999\nstorm e 1 using sticks\n"
    + "face gather any\nhave 2 a\nhave 2 b"
  with_tool(() => {
    printed = run_command("- --target 50 --even", input: game).stdout
    expect printed.lines().filter(line => line.starts_with("Not tried"))
      == ["Not tried, as it wouldn't fit in 64 bits: add a piece to each of a and b (1 to 2)"]
  })
}

// With every change shown, one that was given another's figures can't hide below the top.
test "with --even, the whole ranking is what the plain version gives" (seed: u64, target: Percent)
    with scenarios {
  set_time_limit(120s)
  toy = toy_with_equal_piles(seed, 72)
  limits = Limits { ..plain_ranking.random_limits(toy, seed), sets: plain_ranking.equal_piles(toy) }
  with_tool(() => {
    options = "--target {target} --turns 10 --top 999{limits.options(toy)}"
    expect plain_report.cells(run_command("- {options}", input: toy.text()).stdout)
      == plain_report.forecasts(toy, Habit.all, 10)
        + [""]
        + plain_ranking.ranking(toy, target, Habit.all, 10, 999, limits)
  })
}

test "and so are a plan and its saved game, whose equal piles are still equal" (
  seed: u64,
  target: Percent,
  habit: Habit,
  steps: Steps,
) with scenarios {
  set_time_limit(120s)
  toy = toy_with_equal_piles(seed, 36)
  limits = Limits { ..plain_ranking.random_limits(toy, seed), sets: plain_ranking.equal_piles(toy) }
  (lines, end) = plain_ranking.plan(toy, target, [habit], 12, steps, limits)
  with_tool(() => {
    options = "--target {target} --children {habit.name} --turns 12 --plan {steps} --save tuned"
    printed = run_command("- {options}{limits.options(toy)}", input: toy.text()).stdout
    expect plain_report.cells(printed) == plain_report.forecasts(toy, [habit], 12) + [""] + lines

    saved = description.parse(read_file("tuned") else "")
    expect saved == description.parse(end.text())
    for set in limits.sets {
      expect Set.of(set.map(at => saved.tracks[at].size)).size == 1
    }
  })
}

test "a plan for an easier game keeps the storm on the die" with scenarios {
  game = """
    # The simplest kind of game: four piles, and a storm six chalk steps away.
    pile pinecones 4
    pile acorns 4
    pile sticks 4
    pile pebbles 4
    storm rain 6

    face gather pinecones
    face gather acorns
    face gather sticks
    face gather pebbles
    face gather any
    face advance rain

    have 6 pinecones
    have 5 acorns

    """

  expected = """
    Chances within 100 turns
    children     win    lose  unfinished  positions
    random    73.82%  26.18%      <0.01%      3,744
    greedy    70.08%  29.92%      <0.01%      3,744
    careful   76.85%  23.15%      <0.01%      3,744

    Length in turns (an unfinished game counts as 100)
    children  average  quickest win  half over by  9 in 10 over by
    random       23.1            16            23               28
    greedy       24.1            16            24               30
    careful      22.3            16            22               27

    Plan for winning 95% of games, averaged over the habits
    change                             win  off by  turns  random  greedy  careful
    (as it is)                      73.58%  21.42%   23.2  73.82%  70.08%   76.85%
    1. add a step to rain (6 to 7)  83.95%  11.05%   24.1  84.16%  81.20%   86.48%
    2. add a step to rain (7 to 8)  90.81%   4.19%   24.7  90.98%  88.88%   92.58%
    3. add a step to rain (8 to 9)  95.01%   0.01%   25.0  95.13%  93.76%   96.15%
    Stopped: close enough

    """

  with_tool(() => {
    expect run_command("- --target 95 --plan 3", input: game) == CommandResult { stdout: expected }
  })
}

test "an advance of any storm, anywhere on a face, can be the last" with scenarios {
  game = """
    pile cones 2
    storm rain 2
    storm wind 2
    face gather cones
    face gather cones or advance any
    face calm wind

    """

  expected = """
    Chances within 100 turns
    children     win    lose  unfinished  positions
    random    84.42%  15.58%      <0.01%          8

    Length in turns (an unfinished game counts as 100)
    children  average  quickest win  half over by  9 in 10 over by
    random        4.0             2             4                7

    Changes nearest to winning 99% of games, for random children
    change                                                win  off by  turns
    1. take a piece from cones (2 to 1)                93.66%   5.34%    2.1
    2. redraw face 3 as 'gather cones'                 91.86%   7.14%    2.4
    3. add a step to rain (2 to 3)                     91.21%   7.79%    4.2
    4. add a step to wind (2 to 3)                     88.80%  10.20%    4.2
    (leave it as it is)                                84.42%  14.58%    4.0
    5. redraw face 3 as 'gather cones or advance any'  67.44%  31.56%    2.8
    6. take a step from rain (2 to 1)                  60.90%  38.10%    3.1
    7. take a step from wind (2 to 1)                  59.26%  39.74%    3.1
    8. redraw face 1 as 'calm wind'                    43.57%  55.43%   10.2
    9. redraw face 1 as 'gather cones or advance any'  38.06%  60.94%    4.7

    """

  with_tool(() => {
    expect run_command("- --target 99 --top 30 --children random", input: game)
      == CommandResult { stdout: expected }
  })
}

test "each step of a plan is judged by the die as it stands by then" with scenarios {
  game = """
    pile cones 3
    storm rain 2
    storm wind 2
    face gather cones
    face advance rain
    face advance wind

    """

  expected = """
    Chances within 100 turns
    children     win    lose  unfinished  positions
    random    16.05%  83.95%          0%         12
    greedy    16.05%  83.95%          0%         12
    careful   16.05%  83.95%          0%         12

    Length in turns
    children  average  quickest win  half over by  9 in 10 over by
    random        3.4             3             3                5
    greedy        3.4             3             3                5
    careful       3.4             3             3                5

    Plan for winning 100% of games, averaged over the habits
    change                                 win  off by  turns  random  greedy  careful
    (as it is)                          16.05%  83.95%    3.4  16.05%  16.05%   16.05%
    1. redraw face 2 as 'gather cones'  59.26%  40.74%    3.3  59.26%  59.26%   59.26%
    Stopped: no change helps

    """

  with_tool(() => {
    expect run_command("- --target 100 --plan 4 --keep rain --keep wind --keep cones", input: game)
      == CommandResult { stdout: expected }
  })
}

test "another change that leaves no way to lose may be suggested" with scenarios {
  game = """
    pile cones 3
    storm rain 2
    storm wind 3
    face gather cones
    face advance rain
    face gather cones then advance wind

    """

  expected = """
    Chances within 100 turns
    children     win    lose  unfinished  positions
    random    59.26%  40.74%          0%         12
    greedy    59.26%  40.74%          0%         12
    careful   59.26%  40.74%          0%         12

    Length in turns
    children  average  quickest win  half over by  9 in 10 over by
    random        3.3             3             3                4
    greedy        3.3             3             3                4
    careful       3.3             3             3                4

    Plan for winning 98% of games, averaged over the habits
    change                                 win  off by  turns  random  greedy  careful
    (as it is)                          59.26%  38.74%    3.3  59.26%  59.26%   59.26%
    1. redraw face 2 as 'gather cones'    100%   2.00%    3.0    100%    100%     100%
    Stopped: no change helps

    """

  with_tool(() => {
    expect run_command("- --target 98 --plan 4 --keep rain --keep wind --keep cones", input: game)
      == CommandResult { stdout: expected }
  })
}

test "a die that never had an advance has all its redraws" with scenarios {
  game = """
    pile cones 3
    storm rain 2
    face gather cones
    face rest
    face calm rain

    """

  expected = """
    Chances within 4 turns
    children     win  lose  unfinished  positions
    greedy    11.11%    0%      88.89%          3

    Length in turns (an unfinished game counts as 4)
    children  average  quickest win  half over by  9 in 10 over by
    greedy        4.0             3         later            later

    Changes nearest to winning 50% of games, for greedy children
    change                                  win  off by  turns
    1. take a piece from cones (3 to 2)  40.74%   9.26%    3.6
    2. redraw face 2 as 'gather cones'   59.26%   9.26%    3.7
    3. redraw face 3 as 'gather cones'   59.26%   9.26%    3.7
    (leave it as it is)                  11.11%  38.89%    4.0
    4. take a step from rain (2 to 1)    11.11%  38.89%    4.0
    5. redraw face 2 as 'calm rain'      11.11%  38.89%    4.0
    6. redraw face 3 as 'rest'           11.11%  38.89%    4.0
    7. add a step to rain (2 to 3)       11.11%  38.89%    4.0

    """

  with_tool(() => {
    expect run_command("- --target 50 --turns 4 --top 20 --children greedy", input: game)
      == CommandResult { stdout: expected }
  })
}

test "a number die picks up to five pieces from five piles" with scenarios {
  game = """
    pile cones 5
    pile acorns 5
    pile sticks 5
    pile leaves 5
    pile stones 5
    storm rain 3
    face gather any
    face gather any then gather any
    face gather any then gather any then gather any
    face gather any then gather any then gather any then gather any
    face gather any then gather any then gather any then gather any then gather any
    face advance rain

    """

  expected = """
    Chances within 100 turns
    children     win    lose  unfinished  positions
    random    73.67%  26.33%          0%     23,325
    greedy    73.67%  26.33%          0%      1,053
    careful   73.67%  26.33%          0%        465

    Length in turns
    children  average  quickest win  half over by  9 in 10 over by
    random        9.3             5             9               12
    greedy        9.3             5             9               12
    careful       9.3             5             9               12

    """

  with_tool(() => {
    expect run_command("-", input: game) == CommandResult { stdout: expected }
  })
}

test "there's a tree, and a face, for each of 19 children" with scenarios {
  trees = List.filled_by(19, at => "pile tree{at + 1} 1\nface gather tree{at + 1}\n").join("")
  game = "{trees}storm rain 5\nface gather any\nface advance rain\n"
  expected = """
    Chances within 100 turns
    children     win    lose  unfinished  positions
    random    85.68%  14.00%       0.32%  2,621,435
    greedy    85.68%  14.00%       0.32%  2,621,435
    careful   85.68%  14.00%       0.32%  2,621,435

    Length in turns (an unfinished game counts as 100)
    children  average  quickest win  half over by  9 in 10 over by
    random       52.1            19            50               70
    greedy       52.1            19            50               70
    careful      52.1            19            50               70

    """

  with_tool(() => {
    expect run_command("-", input: game) == CommandResult { stdout: expected }
  })
}

test "a game with very many ways is ranked as the plain version has it" (seed: u64, target: Percent)
    with scenarios {
  set_time_limit(120s)
  toy = toy_with_many_ways(seed, 8)
  with_tool(() => {
    options = "--target {target} --turns 5 --top 999 --children random"
    expect plain_report.cells(run_command("- {options}", input: toy.text()).stdout)
      == plain_report.forecasts(toy, [:random], 5)
        + [""]
        + plain_ranking.ranking(toy, target, [:random], 5, 999)
  })
}

test "a small game with a calm is answered for a million turns" with scenarios {
  game = """
    pile cones 4
    pile acorns 4
    storm rain 4
    face gather any
    face gather any or calm rain
    face advance rain

    """

  expected = """
    Chances within 1,000,000 turns
    children     win    lose  unfinished  positions
    random    52.18%  47.82%      <0.01%         96
    greedy    47.26%  52.74%          0%         60
    careful   63.56%  36.44%      <0.01%         48

    Length in turns (an unfinished game counts as 1000000)
    children  average  quickest win  half over by  9 in 10 over by
    random       10.6             8            11               14
    greedy        9.1             8            10               11
    careful      13.1             8            13               19

    """

  with_tool(() => {
    expect run_command("- --turns 1000000", input: game) == CommandResult { stdout: expected }
  })
}
