// Games that are near or past the limits on what's counted.
import server/scenarios { CommandResult, run_command }
import ../main { refusal, with_tool }
import ../samples { tiny_game }

fn too_many_ways() -> CommandResult {
  refusal(
    1,
    "one turn can go too many ways to count: lower the number of faces, or of choices on a face",
  )
}

test "a game that's too large to count is refused" with scenarios {
  with_tool(() => {
    expect run_command("-", input: "{tiny_game}pile a 1000000000\npile b 1000000000\npile c 2")
      == refusal(1, "the piles, paths and storms don't fit in 64 bits: use fewer or smaller ones")
    expect run_command("-", input: "{tiny_game}face rest{" or rest".repeat(42)}") == too_many_ways()
  })
}

test "a number die picks up to five pieces from five piles" with scenarios {
  game = """
    pile cones 5
    pile acorns 5
    pile sticks 5
    pile leaves 5
    pile stones 5
    storm rain 3
    face gather any
    face gather any then gather any
    face gather any then gather any then gather any
    face gather any then gather any then gather any then gather any
    face gather any then gather any then gather any then gather any then gather any
    face advance rain

    """

  expected = """
    Chances within 100 turns
    children     win    lose  unfinished  positions
    random    73.67%  26.33%          0%     23,325
    greedy    73.67%  26.33%          0%      1,053
    careful   73.67%  26.33%          0%        465

    Length in turns
    children  average  quickest win  half over by  9 in 10 over by
    random        9.3             5             9               12
    greedy        9.3             5             9               12
    careful       9.3             5             9               12

    """

  with_tool(() => {
    expect run_command("-", input: game) == CommandResult { stdout: expected }
  })
}

test "there's a tree, and a face, for each of 19 children" with scenarios {
  trees = List.filled_by(19, at => "pile tree{at + 1} 1\nface gather tree{at + 1}\n").join("")
  game = "{trees}storm rain 5\nface gather any\nface advance rain\n"
  expected = """
    Chances within 100 turns
    children     win    lose  unfinished  positions
    random    85.68%  14.00%       0.32%  2,621,435
    greedy    85.68%  14.00%       0.32%  2,621,435
    careful   85.68%  14.00%       0.32%  2,621,435

    Length in turns (an unfinished game counts as 100)
    children  average  quickest win  half over by  9 in 10 over by
    random       52.1            19            50               70
    greedy       52.1            19            50               70
    careful      52.1            19            50               70

    """

  with_tool(() => {
    expect run_command("-", input: game) == CommandResult { stdout: expected }
  })
}

test "a change that couldn't be tried is mentioned" with scenarios {
  with_tool(() => {
    game = "{tiny_game}storm a 999999999\nstorm b 999999999\nstorm c 1"
    expect run_command("- --target 50", input: game).stdout
      .ends_with("\nNot tried, as it wouldn't fit in 64 bits: add a step to c (1 to 2)\n")
  })
}

test "changes that wouldn't fit are listed below the ranking" with scenarios {
  game = """
    pile cones 1
    storm rain 3
    storm frost 999999999
    storm snow 999999999
    storm hail 1
    face gather cones
    face advance rain

    """

  expected = """
    Chances within 100 turns
    children     win    lose  unfinished  positions
    careful   87.50%  12.50%          0%          3

    Length in turns
    children  average  quickest win  half over by  9 in 10 over by
    careful       1.8             1             1                3

    Changes nearest to winning 95% of games, for careful children
    change                                win  off by  turns
    (leave it as it is)                87.50%   7.50%    1.8
    1. take a step from rain (3 to 2)  75.00%  20.00%    1.5
    Not tried, as it wouldn't fit in 64 bits: add a step to rain (3 to 4)
    Not tried, as it wouldn't fit in 64 bits: add a step to hail (1 to 2)

    """

  with_tool(() => {
    expect run_command(
      "- --target 95 --top 2 --keep frost --keep snow --children careful",
      input: game,
    ) == CommandResult { stdout: expected }
  })
}

// Returns a face on which the child gathers from this pile or rests, with so many choices in all.
fn wide_face(pile: Str, choices: Int) -> Text {
  "face gather {pile}{" or rest".repeat(choices - 1)}\n"
}

test "a die is refused for its number of faces, though each face alone would fit" with scenarios {
  game = "pile cones 3\nstorm rain 3\nface advance rain\n{wide_face("cones", 42)}"
  with_tool(() => {
    expect run_command("-", input: game + "face gather cones\n".repeat(41)) == too_many_ways()
  })
}

const heavy_ledger: [u8] = embed "heavy_ledger.csv"

test "the ledger is exact when a turn goes billions of ways" with scenarios {
  faces = [11, 13, 17, 19, 23, 29, 31].map(choices => wide_face("cones", choices)).join("")
  game = "pile cones 2\nstorm rain 2\nface advance rain\n{faces}"
  with_tool(() => {
    expect run_command("- --ledger --turns 12 --children random", input: game)
      == CommandResult { stdout: heavy_ledger.utf8_lossy() }
  })
}

test "changes are ranked when a turn goes billions of ways" with scenarios {
  wide_faces = [
    ("nuts", 11),
    ("cones", 13),
    ("nuts", 17),
    ("cones", 19),
    ("nuts", 23),
    ("cones", 29),
    ("nuts", 31),
  ]
  game = "pile cones 2\npile nuts 2\nstorm rain 3\n"
    + "face advance rain\nface gather any\nface gather any and advance rain\n"
    + wide_faces.map(((pile, choices)) => wide_face(pile, choices)).join("")
    + "have 3 cones\n"

  expected = """
    Chances within 100 turns
    children     win    lose  unfinished  positions
    random    43.60%  56.40%      <0.01%         24
    greedy    92.54%   7.46%      <0.01%         24
    careful   93.33%   6.67%      <0.01%         24

    Length in turns (an unfinished game counts as 100)
    children  average  quickest win  half over by  9 in 10 over by
    random       12.6             4            12               20
    greedy        5.5             4             5                8
    careful       5.3             4             5                7

    Changes nearest to winning 50% of games, averaged over the habits
    change                                 win  off by  turns  random  greedy  careful
    1. take a step from rain (3 to 2)   57.58%   7.58%    6.3  20.00%  75.71%   77.03%
    2. add a piece to cones (2 to 3)    66.48%  16.48%    9.1  26.09%  85.34%   87.99%
    (leave it as it is)                 76.49%  26.49%    7.8  43.60%  92.54%   93.33%
    3. take a piece from nuts (2 to 1)  85.36%  35.36%    6.6  64.67%  95.27%   96.14%

    """

  with_tool(() => {
    expect run_command("- --target 50 --top 3 --keep-die", input: game)
      == CommandResult { stdout: expected }
  })
}
