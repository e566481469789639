// --keep, --keep-die and --longest.
import server/scenarios { CommandResult, run_command }
import ../main { changes_in, refusal, with_tool }
import ../samples { stones_game, tiny_game }

test "what's kept isn't resized, and nothing moves to or from it" with scenarios {
  with_tool(() => {
    options = "--target 60 --top 99 --keep CREEK --keep acorns --keep creek --keep-die"
    expect changes_in(run_command("- {options}", input: stones_game).stdout) == [
      "add a piece to berries (3 to 4)",
      "add a step to rain (2 to 3)",
      "move one from berries (3 to 2) to rain (2 to 3)",
      "move one from rain (2 to 1) to berries (3 to 4)",
      "take a piece from berries (3 to 2)",
      "take a step from rain (2 to 1)",
    ]
  })
}

test "a kept name is compared as the description's names are" with scenarios {
  with_tool(() => {
    game = "pile Straße 2\nstorm rain 1 using sticks\nface gather any"
    result = run_command("- --target 5 --keep {each("Straße", "STRASSE")}", input: game)
    expect result.exit_code == 0 and changes_in(result.stdout).is_empty()
  })
}

test "only a pile, path or storm can be kept" with scenarios {
  with_tool(() => {
    name = each("Pebbles", "stones")
    expect run_command("- --target 60 --keep creek --keep {name}", input: stones_game)
      == refusal(2, "--keep: there's no pile, path or storm called '{name}'")
  })
}

test "a change that's ruled out isn't listed as not tried" with scenarios {
  with_tool(() => {
    game = "{tiny_game}storm a 999999999\nstorm b 999999999\nstorm c 1"
    result = run_command("- --target 50 --keep c", input: game)
    expect result.exit_code == 0 and not result.stdout.contains("Not tried")
  })
}

test "a change that the limits rule out takes no place in the top" with scenarios {
  expected = """
    Chances within 100 turns
    children     win    lose  unfinished  positions
    random    25.56%  74.44%      <0.01%         34
    greedy    25.79%  74.21%      <0.01%         34
    careful   25.37%  74.63%      <0.01%         34

    Length in turns (an unfinished game counts as 100)
    children  average  quickest win  half over by  9 in 10 over by
    random        6.6             7             7               10
    greedy        6.6             7             7               10
    careful       6.6             7             7               10

    Changes nearest to winning 60% of games, averaged over the habits
    change                                                 win  off by  turns  random  greedy  careful
    1. take a piece from berries (3 to 2)               31.05%  28.95%    6.3  31.05%  31.08%   31.01%
    2. redraw face 2 as 'walk creek or gather berries'  28.21%  31.79%    6.5  28.10%  29.36%   27.17%
    3. take a piece from acorns (2 to 1)                27.88%  32.12%    6.5  27.90%  27.99%   27.75%
    (leave it as it is)                                 25.57%  34.43%    6.6  25.56%  25.79%   25.37%
    4. add a piece to berries (3 to 4)                  20.85%  39.15%    6.9  20.87%  21.07%   20.61%

    """

  with_tool(() => {
    expect run_command("- --target 60 --top 4 --keep creek --longest 7", input: stones_game)
      == CommandResult { stdout: expected }
  })
}

test "the longest length is any whole number from 1" with scenarios {
  with_tool(() => {
    expect run_command("tiny --target 85 --longest {Int.max_value()}")
      == run_command("tiny --target 85")
    expect run_command("tiny --target 85 --longest {each("0", "-1", "1.5")}").exit_code == 2
  })
}
