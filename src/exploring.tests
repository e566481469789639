import ./setups { rules_for }

fn survey_of(text: Str, habit: Habit, turns: Size) -> Survey {
  explore(rules_for(text), habit, Weather.plain(), turns, :counted)
}

const race = "pile cones 2\nstorm rain 2\nface gather cones\nface advance rain\nface rest\n"

test "two routes to a position are merged" {
  survey = survey_of(race, :random, 9)
  expect survey.rows.map(row => row.first_turn) == [0, 1, 1, 2]
  expect List.filled_by(4, row => survey.links_from(row).map(link => Int(link.to)))
    == [[1, 2, 0], [3, 1], [3, 2], [3]]
  expect survey.rows.map(row => survey.exit_sets[row.exit_set].map(exit => exit.status))
    == [[], [:won], [:lost], [:won, :lost]]
}

test "nothing beyond the last turn is explored" {
  survey = survey_of("pile cones 1000000000\nstorm rain 9\nface gather cones", :random, 5)
  expect survey.states.size == 6
}

// The last turn starts from many pieces of positions.
test "all of a turn's ways leave each position, in a large game too" {
  piles = "abcdefghijklmnop".char_list().map(name => "pile {name} 1\n").join("")

  // No two are alike.
  spills = "abcdefghijklmnop".char_list().map(name => "spill {name}").join(" and ")
  text = "{piles}storm rain 3\nstorm wind 3\nface gather any\nface advance any\nface {spills}"
  rules = rules_for(text)
  survey = explore(rules, :random, Weather.plain(), 6, :counted)
  expect survey.rows.count(row => row.first_turn == 5) > piece_size

  for row in 0..survey.rows.count(one => one.first_turn <= 5) {
    exits = survey.exit_sets[survey.rows[row].exit_set]
    leaving = survey.links_from(row).sum(link => Int(link.ways)) + exits.sum(exit => Int(exit.ways))
    expect leaving == rules.ways_per_turn()
  }
}

test "a row that's only reached once a storm has arrived isn't explored" {
  rules = rules_for(
    "pile cones 1000\nstorm rain 3\nface gather cones and advance rain\nface advance rain"
  )
  (storms, row_rules) = weather.set_apart(rules, :random)
  survey = explore(row_rules, :random, storms, 99, :counted)
  expect survey.rows.map(row => row.first_turn) == [0, 1, 2, never_reached]
  expect survey.positions == 3 + 2 + 1
}
