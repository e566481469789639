// Small games that tests in several files use.

// It's won three times in four, and takes one turn or two.
pub const tiny_game = "pile cones 1\nstorm rain 2\nface gather cones\nface advance rain\n"

pub const tiny_report = """
  Chances within 100 turns
  children     win    lose  unfinished  positions
  random    75.00%  25.00%          0%          2
  greedy    75.00%  25.00%          0%          2
  careful   75.00%  25.00%          0%          2

  Length in turns
  children  average  quickest win  half over by  9 in 10 over by
  random        1.5             1             1                2
  greedy        1.5             1             1                2
  careful       1.5             1             1                2

  """

pub const stones_game = """
  path creek 2 using stones
  pile berries 3 using stones after creek
  pile acorns 2
  storm rain 2 using stones
  face walk creek or gather berries
  face gather any
  face gather any
  face advance rain
  have 9 stones

  """

pub const snack_game = """
  # Our snack game.
  pile Acorns 4   # under the oak
  pile sticks 3
  storm rain 4

  face gather acorns
  face gather sticks
  face gather any
  face advance rain

  """

// With a fair coin, the chances are sums from Pascal's triangle.
pub const coin_race = "pile cones 2\nstorm rain 2\nface gather cones\nface advance rain\n"
