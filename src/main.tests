// These tests run the real main on a simulated machine.
import server/scenarios { CommandResult, run_command, write_file }
import ./plain_ranking
import ./plain_report
import ./toys { varied_toy }

const tiny_game = "pile cones 1\nstorm rain 2\nface gather cones\nface advance rain\n"

// It's lost by two rolls of rain in a row, and takes one turn or two.
const tiny_report = """
  Chances within 100 turns
  children     win    lose  unfinished  positions
  random    75.00%  25.00%          0%          2
  greedy    75.00%  25.00%          0%          2
  careful   75.00%  25.00%          0%          2

  Length in turns
  children  average  quickest win  half over by  9 in 10 over by
  random        1.5             1             1                2
  greedy        1.5             1             1                2
  careful       1.5             1             1                2

  """

fn with_tool(scene: fn()) {
  scenarios.run(main, autostart: false, files: [("tiny", tiny_game)], scene)
}

fn refusal(exit_code: u8, message: Str) -> CommandResult {
  CommandResult { exit_code, stderr: "pinecone: {message}\n" }
}

test "a game is read from a file or from standard input" with scenarios {
  with_tool(() => {
    expect run_command("tiny") == CommandResult { stdout: tiny_report }
    expect run_command("-", input: tiny_game) == run_command("tiny")
  })
}

test "a game that can't be read is refused" with scenarios {
  with_tool(() => {
    expect run_command("x") == refusal(2, "\"x\": no such file or folder")
    expect run_command("-", input: "\npile cones") == refusal(1, "line 2: write 'pile NAME NUMBER'")
    expect run_command("-", input: "pile cones 1")
      == refusal(1, "the game needs a line such as 'storm rain 6'")

    write_file("binary", [u8(0xff)])
    expect run_command("binary") == refusal(1, "save the game as plain UTF-8 text")
  })
}

test "a game that's cut short is reported as unfinished" with scenarios {
  expected = """
    Chances within 1 turn
    children  win  lose  unfinished  positions
    greedy     0%    0%        100%          2

    Length in turns (an unfinished game counts as 1)
    children  average  quickest win  half over by  9 in 10 over by
    greedy        1.0          none         later            later

    """

  with_tool(() => {
    game = "pile cones 2\nstorm rain 1\nface gather cones"
    expect run_command("- --turns 1 --children greedy", input: game).stdout == expected
  })
}

test "the ledger has every turn's exact counts" with scenarios {
  with_tool(() => {
    expect run_command("tiny --ledger --children careful --turns {Int.max_value()}").stdout
      == "children,turn,won,lost,unfinished,whole\n"
        + "careful,0,0,0,1,1\ncareful,1,1,0,1,2\ncareful,2,3,1,0,4\n"
  })
}

test "a game that's too large to count is refused" with scenarios {
  with_tool(() => {
    expect run_command("-", input: "{tiny_game}pile a 1000000000\npile b 1000000000\npile c 2")
      == refusal(1, "the piles, paths and storms don't fit in 64 bits: use fewer or smaller ones")
    expect run_command("-", input: "{tiny_game}face rest{" or rest".repeat(22)}")
      == refusal(1, "one turn can go too many ways to count: put fewer choices on a face")
  })
}

test "a target adds the ranked changes to the report" with scenarios {
  expected = """

    Changes nearest to winning 85% of games, averaged over the habits
    change                                 win  off by  turns  random  greedy  careful
    1. add a step to rain (2 to 3)      87.50%   2.50%    1.8  87.50%  87.50%   87.50%
    (leave it as it is)                 75.00%  10.00%    1.5  75.00%  75.00%   75.00%
    2. redraw face 2 as 'gather cones'    100%  15.00%    1.0    100%    100%     100%
    3. take a step from rain (2 to 1)   50.00%  35.00%    1.0  50.00%  50.00%   50.00%

    """

  with_tool(() => {
    expect run_command("tiny --target 85").stdout == tiny_report + expected
  })
}

test "the game as it is is shown even when it's below the top changes" with scenarios {
  expected = """
    Changes nearest to winning 100% of games, for random children
    change                                 win  off by  turns
    1. redraw face 2 as 'gather cones'    100%      0%    1.0
    (leave it as it is)                 75.00%  25.00%    1.5

    """

  with_tool(() => {
    expect run_command("tiny --target 100 --top 1 --children random").stdout.ends_with(expected)
  })
}

test "a change that couldn't be tried is mentioned" with scenarios {
  with_tool(() => {
    game = "{tiny_game}storm a 999999999\nstorm b 999999999\nstorm c 1"
    expect run_command("- --target 50", input: game).stdout
      .ends_with("\nNot tried, as it wouldn't fit in 64 bits: add a step to c (1 to 2)\n")
  })
}

test "a wrong option is refused" with scenarios {
  with_tool(() => {
    expect run_command(each("", "tiny --turns 0", "tiny --children sleepy")).exit_code == 2
    expect run_command("tiny --target {each("101", "-1", "5 --ledger", "5 --top 0")}").exit_code
      == 2
  })
}

test "positions are printed in groups of three digits" with scenarios {
  piles = List.filled_by(10, at => "pile p{at} 1\n").join("")
  with_tool(() => {
    expect run_command("-", input: "{piles}storm rain 1\nface gather any").stdout
      .contains(" 1,023\n")
  })
}

// The ranking goes on with the ledgers that the report stopped counting.
test "all that's printed is what the plain version gives" (seed: u64, target: Percent)
    with scenarios {
  set_time_limit(120s)
  toy = varied_toy(seed, 16)
  with_tool(() => {
    printed = run_command("- --target {target} --turns 35 --top 3", input: toy.text()).stdout
    expect plain_report.cells(printed)
      == plain_report.forecasts(toy, Habit.all, 35)
        + [""]
        + plain_ranking.ranking(toy, target, Habit.all, 35, 3)
  })
}

test "no child dodges a spill by picking a full pile" with scenarios {
  game = """
    pile acorns 4
    pile sticks 4
    storm rain 5
    face gather any
    face gather any
    face gather any
    face advance rain and spill any
    """

  expected = """
    Chances within 100 turns
    children     win    lose  unfinished  positions
    random    68.09%  31.91%          0%        120
    greedy    68.09%  31.91%          0%         75
    careful   68.09%  31.91%          0%         60

    Length in turns
    children  average  quickest win  half over by  9 in 10 over by
    random       11.9             8            12               15
    greedy       11.9             8            12               15
    careful      11.9             8            12               15

    """

  with_tool(() => {
    expect run_command("-", input: game) == CommandResult { stdout: expected }
  })
}

test "an any beside an or counts once for each pile that isn't empty" with scenarios {
  game = """
    pile acorns 1
    pile sticks 3
    storm rain 2
    face gather any
    face advance rain and gather 2 any or rest
    """

  expected = """
    Chances within 100 turns
    children      win    lose  unfinished  positions
    random     64.06%  35.94%      <0.01%         12
    greedy    >99.99%      0%      <0.01%          7
    careful   >99.99%      0%      <0.01%          5

    Length in turns (an unfinished game counts as 100)
    children  average  quickest win  half over by  9 in 10 over by
    random        4.1             3             4                6
    greedy        4.4             3             4                7
    careful       7.0             4             6               10

    """

  with_tool(() => {
    expect run_command("-", input: game) == CommandResult { stdout: expected }
  })
}
