// How `any`, `and` and `or` are played.
import server/scenarios { CommandResult, run_command }
import ../main { with_tool }

test "no child dodges a spill by picking a full pile" with scenarios {
  game = """
    pile acorns 4
    pile sticks 4
    storm rain 5
    face gather any
    face gather any
    face gather any
    face advance rain and spill any
    """

  expected = """
    Chances within 100 turns
    children     win    lose  unfinished  positions
    random    68.09%  31.91%          0%        120
    greedy    68.09%  31.91%          0%         75
    careful   68.09%  31.91%          0%         60

    Length in turns
    children  average  quickest win  half over by  9 in 10 over by
    random       11.9             8            12               15
    greedy       11.9             8            12               15
    careful      11.9             8            12               15

    """

  with_tool(() => {
    expect run_command("-", input: game) == CommandResult { stdout: expected }
  })
}

test "an any beside an or counts once for each pile that isn't empty" with scenarios {
  game = """
    pile acorns 1
    pile sticks 3
    storm rain 2
    face gather any
    face advance rain and gather 2 any or rest
    """

  expected = """
    Chances within 100 turns
    children      win    lose  unfinished  positions
    random     64.06%  35.94%      <0.01%         12
    greedy    >99.99%      0%      <0.01%          7
    careful   >99.99%      0%      <0.01%          5

    Length in turns (an unfinished game counts as 100)
    children  average  quickest win  half over by  9 in 10 over by
    random        4.1             3             4                6
    greedy        4.4             3             4                7
    careful       7.0             4             6               10

    """

  with_tool(() => {
    expect run_command("-", input: game) == CommandResult { stdout: expected }
  })
}

test "the rain advances whether or not an acorn is left" with scenarios {
  game = """
    pile acorns 2
    pile sticks 6
    storm rain 4
    face gather acorns and advance rain
    face gather sticks
    """

  expected = """
    Chances within 100 turns
    children     win    lose  unfinished  positions
    random    25.39%  74.61%      <0.01%         26
    greedy    25.39%  74.61%      <0.01%         26
    careful   25.39%  74.61%      <0.01%         26

    Length in turns (an unfinished game counts as 100)
    children  average  quickest win  half over by  9 in 10 over by
    random        7.2             8             7                9
    greedy        7.2             8             7                9
    careful       7.2             8             7                9

    """

  with_tool(() => {
    expect run_command("-", input: game) == CommandResult { stdout: expected }
  })
}

test "the rain advances while every pile is out of reach" with scenarios {
  game = """
    path creek 2
    pile berries 2 after creek
    storm rain 4
    face walk creek
    face gather any and advance rain
    """

  expected = """
    Chances within 100 turns
    children     win    lose  unfinished  positions
    random    68.75%  31.25%      <0.01%         15
    greedy    68.75%  31.25%      <0.01%         15
    careful   68.75%  31.25%      <0.01%         15

    Length in turns (an unfinished game counts as 100)
    children  average  quickest win  half over by  9 in 10 over by
    random        6.5             4             6                9
    greedy        6.5             4             6                9
    careful       6.5             4             6                9

    """

  with_tool(() => {
    expect run_command("-", input: game) == CommandResult { stdout: expected }
  })
}

test "children still gather once the creek is crossed" with scenarios {
  game = """
    path creek 1
    pile acorns 1
    pile berries 2 after creek
    storm rain 2
    face walk creek and gather any
    face advance rain
    """

  expected = """
    Chances within 100 turns
    children     win    lose  unfinished  positions
    random    31.25%  68.75%          0%         10
    greedy    31.25%  68.75%          0%          6
    careful   31.25%  68.75%          0%          8

    Length in turns
    children  average  quickest win  half over by  9 in 10 over by
    random        3.1             3             3                4
    greedy        3.1             3             3                4
    careful       3.1             3             3                4

    """

  with_tool(() => {
    expect run_command("-", input: game) == CommandResult { stdout: expected }
  })
}

test "beside an or, a choice is closed if its first action can do nothing" with scenarios {
  game = """
    pile acorns 1
    pile sticks 2
    storm rain 2
    face gather acorns and advance rain or gather sticks
    face advance rain
    """

  expected = """
    Chances within 100 turns
    children     win    lose  unfinished  positions
    random    17.19%  82.81%          0%          8
    greedy    18.75%  81.25%          0%          6
    careful   31.25%  68.75%          0%          6

    Length in turns
    children  average  quickest win  half over by  9 in 10 over by
    random        2.6             3             2                3
    greedy        2.6             3             2                4
    careful       3.1             3             3                4

    """

  with_tool(() => {
    expect run_command("-", input: game) == CommandResult { stdout: expected }
  })
}

test "slipping back shuts only what's directly after that path" with scenarios {
  game = """
    path creek 1
    path hill 1 after creek
    pile berries 2 after hill
    pile nuts 1 after creek
    storm rain 3
    face walk any
    face walk any
    face gather any
    face gather any
    face slip creek
    face advance rain

    """

  expected = """
    Chances within 100 turns
    children     win    lose  unfinished  positions
    random    53.76%  46.24%      <0.01%         45
    greedy    54.26%  45.74%      <0.01%         45
    careful   53.26%  46.74%      <0.01%         45

    Length in turns (an unfinished game counts as 100)
    children  average  quickest win  half over by  9 in 10 over by
    random       12.0             5            11               18
    greedy       12.0             5            11               18
    careful      12.1             5            11               18

    """

  with_tool(() => {
    expect run_command("-", input: game) == CommandResult { stdout: expected }
  })
}
