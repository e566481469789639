import ./description

fn explore(text: Str, habit: Habit, turns: Size) -> Graph {
  Graph.explore(Rules.new(description.parse(text)), habit, turns)
}

const race = "pile cones 2\nstorm rain 2\nface gather cones\nface advance rain\nface rest\n"

test "two routes to a position are merged" {
  graph = explore(race, :random, 9)
  expect [0, 1, 2, 9].map(turns => graph.reached_by(turns)) == [1, 3, 4, 4]
  expect graph.edges_into(0) == [Edge { from: 0, ways: 1 }]
  expect graph.edges_into(3).map(edge => edge.from) == [1, 2, 3]
  expect graph.wins.map(edge => edge.from) == [1, 3]
  expect graph.losses.map(edge => edge.from) == [2, 3]
}

test "nothing beyond the last turn is explored" {
  graph = explore("pile cones 1000000000\nstorm rain 9\nface gather cones", :random, 5)
  expect graph.reached_by(9) == 6
}

test "splits that never happen aren't counted" {
  text = "pile a 3\npile b 1\npile c 2\nstorm rain 2\nface gather any\nface advance rain"
  expect explore(text, :random, 9).ways_per_turn == 12
  expect explore(text, :greedy, 9).ways_per_turn == 2
}

// The last turn starts from many pieces of positions.
test "all of a turn's ways leave each position, in a large game too" {
  piles = "abcdefghijklmnop".char_list().map(name => "pile {name} 1\n").join("")

  // No two are alike.
  spills = "abcdefghijklmnop".char_list().map(name => "spill {name}").join(" and ")
  text = "{piles}storm rain 3\nstorm wind 3\nface gather any\nface advance any\nface {spills}"
  graph = explore(text, :random, 6)
  expect graph.reached_by(5) - graph.reached_by(4) > piece_size

  var leaving = List.filled(graph.reached_by(5), 0)
  for edge in graph.edges + graph.wins + graph.losses { leaving[edge.from] += edge.ways }
  expect leaving.all(ways => ways == graph.ways_per_turn)
}
