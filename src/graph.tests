import ./exploring
import ./habits { Habit }
import ./setups { rules_for }
import ./weather { Weather }

fn graph_of(text: Str, habit: Habit) -> Graph {
  rules = rules_for(text)
  Graph.new(exploring.explore(rules, habit, Weather.plain(), 9, :counted), rules.ways_per_turn())
}

test "rows are in order of their states, and list the rows that lead to them" {
  graph = graph_of("pile cones 4\nstorm rain 1\nface gather cones\nface gather 2 cones", :random)
  :light(light, _) = graph.inflow else panic("a turn has two ways")
  expect graph.start == 3 and edges.most_ways_in(light) == 2
  expect List.filled_by(4, row => light.into(row, 0).map(edge => Int(edge.from)))
    == [[1, 2], [2, 3], [3], []]
  expect graph.rows.map(row => (row.first_turn, row.last_turn)) == [(2, 3), (1, 2), (1, 1), (0, 0)]
}

test "a row on or after a circle has no last turn" {
  graph = graph_of(
    "pile a 1\npile b 2\nstorm rain 1\nface gather a then gather b\nface gather a",
    :random,
  )
  expect graph.rows.map(row => row.last_turn) == [forever, forever, 0]
}

test "splits that never happen aren't counted" {
  text = "pile a 3\npile b 1\npile c 2\nstorm rain 2\nface gather any\nface advance rain"
  expect graph_of(text, :random).ways_per_turn == 12
  expect graph_of(text, :greedy).ways_per_turn == 2
}
