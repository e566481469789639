// Games that are near or past the limits on what's counted.
import server/scenarios { CommandResult, run_command }
import ../main { refusal, with_tool }
import ../samples { tiny_game }

test "a game that's too large to count is refused" with scenarios {
  with_tool(() => {
    expect run_command("-", input: "{tiny_game}pile a 1000000000\npile b 1000000000\npile c 2")
      == refusal(1, "the piles, paths and storms don't fit in 64 bits: use fewer or smaller ones")
    expect run_command("-", input: "{tiny_game}face rest{" or rest".repeat(42)}") == refusal(
      1,
      "one turn can go too many ways to count: lower the number of faces, or of choices on a face",
    )
  })
}

test "a number die picks up to five pieces from five piles" with scenarios {
  game = """
    pile cones 5
    pile acorns 5
    pile sticks 5
    pile leaves 5
    pile stones 5
    storm rain 3
    face gather any
    face gather any then gather any
    face gather any then gather any then gather any
    face gather any then gather any then gather any then gather any
    face gather any then gather any then gather any then gather any then gather any
    face advance rain

    """

  expected = """
    Chances within 100 turns
    children     win    lose  unfinished  positions
    random    73.67%  26.33%          0%     23,325
    greedy    73.67%  26.33%          0%      1,053
    careful   73.67%  26.33%          0%        465

    Length in turns
    children  average  quickest win  half over by  9 in 10 over by
    random        9.3             5             9               12
    greedy        9.3             5             9               12
    careful       9.3             5             9               12

    """

  with_tool(() => {
    expect run_command("-", input: game) == CommandResult { stdout: expected }
  })
}

test "there's a tree, and a face, for each of 19 children" with scenarios {
  trees = List.filled_by(19, at => "pile tree{at + 1} 1\nface gather tree{at + 1}\n").join("")
  game = "{trees}storm rain 5\nface gather any\nface advance rain\n"
  expected = """
    Chances within 100 turns
    children     win    lose  unfinished  positions
    random    85.68%  14.00%       0.32%  2,621,435
    greedy    85.68%  14.00%       0.32%  2,621,435
    careful   85.68%  14.00%       0.32%  2,621,435

    Length in turns (an unfinished game counts as 100)
    children  average  quickest win  half over by  9 in 10 over by
    random       52.1            19            50               70
    greedy       52.1            19            50               70
    careful      52.1            19            50               70

    """

  with_tool(() => {
    expect run_command("-", input: game) == CommandResult { stdout: expected }
  })
}

test "a change that couldn't be tried is mentioned" with scenarios {
  with_tool(() => {
    game = "{tiny_game}storm a 999999999\nstorm b 999999999\nstorm c 1"
    expect run_command("- --target 50", input: game).stdout
      .ends_with("\nNot tried, as it wouldn't fit in 64 bits: add a step to c (1 to 2)\n")
  })
}
