// The report and the ledger.
import server/scenarios { CommandResult, run_command }
import ../main { with_tool }

test "a game that's cut short is reported as unfinished" with scenarios {
  expected = """
    Chances within 1 turn
    children  win  lose  unfinished  positions
    greedy     0%    0%        100%          2

    Length in turns (an unfinished game counts as 1)
    children  average  quickest win  half over by  9 in 10 over by
    greedy        1.0          none         later            later

    """

  with_tool(() => {
    game = "pile cones 2\nstorm rain 1\nface gather cones"
    expect run_command("- --turns 1 --children greedy", input: game).stdout == expected
  })
}

test "positions are printed in groups of three digits" with scenarios {
  piles = List.filled_by(10, at => "pile p{at} 1\n").join("")
  with_tool(() => {
    expect run_command("-", input: "{piles}storm rain 1\nface gather any").stdout
      .contains(" 1,023\n")
  })
}

test "a small game with a calm is answered for a million turns" with scenarios {
  game = """
    pile cones 4
    pile acorns 4
    storm rain 4
    face gather any
    face gather any or calm rain
    face advance rain

    """

  expected = """
    Chances within 1,000,000 turns
    children     win    lose  unfinished  positions
    random    52.18%  47.82%      <0.01%         96
    greedy    47.26%  52.74%          0%         60
    careful   63.56%  36.44%      <0.01%         48

    Length in turns (an unfinished game counts as 1000000)
    children  average  quickest win  half over by  9 in 10 over by
    random       10.6             8            11               14
    greedy        9.1             8            10               11
    careful      13.1             8            13               19

    """

  with_tool(() => {
    expect run_command("- --turns 1000000", input: game) == CommandResult { stdout: expected }
  })
}

test "the ledger has every turn's exact counts" with scenarios {
  with_tool(() => {
    expect run_command("tiny --ledger --children careful --turns {Int.max_value()}").stdout
      == "children,turn,won,lost,unfinished,whole\n"
        + "careful,0,0,0,1,1\ncareful,1,1,0,1,2\ncareful,2,3,1,0,4\n"
  })
}

test "each habit's ledger splits a turn only as finely as its children's ties need" with scenarios {
  game = """
    pile cones 2
    pile nuts 1
    storm rain 2
    face gather any
    face advance rain

    """

  expected = """
    children,turn,won,lost,unfinished,whole
    random,0,0,0,1,1
    random,1,0,0,4,4
    random,2,0,4,12,16
    random,3,8,32,24,64
    random,4,80,176,0,256
    greedy,0,0,0,1,1
    greedy,1,0,0,2,2
    greedy,2,0,1,3,4
    greedy,3,1,4,3,8
    greedy,4,5,11,0,16
    careful,0,0,0,1,1
    careful,1,0,0,4,4
    careful,2,0,4,12,16
    careful,3,8,32,24,64
    careful,4,80,176,0,256

    """

  with_tool(() => {
    expect run_command("- --ledger", input: game) == CommandResult { stdout: expected }
  })
}
