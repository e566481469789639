import ./description

const orchard = "pile cones 4\npile nuts 2\npile moss 4\nstorm rain 5\nstorm wind 2\n"
const last_cone = "pile cones 1\nstorm rain 1\n"

// Returns which of the choices the child may pick, at the start of a game.
fn picked(habit: Habit, tracks: Str, choices: List<Text>) -> List<Text> {
  described = description.parse("{tracks}face {choices.join(" or ")}")
  board = Board.new(described.tracks)
  decision = described.faces[0].decisions[0]
  var picks = List<State>()
  habit.choose(board, board.start, decision, edit picks)

  var chosen = List<Text>()
  for i, choice in decision.choices {
    if board.after(board.start, choice) is some(next) and picks.has(next) {
      chosen.push(choices[i])
    }
  }

  chosen
}

test "a random child picks any open choice, even one that loses" {
  expect picked(:random, last_cone, ["gather cones", "spill cones", "rest", "advance rain"])
    == ["gather cones", "rest", "advance rain"]
}

test "a greedy child takes the most, and then from the smallest pile" {
  expect picked(:greedy, orchard, ["gather nuts", "gather 2 cones and advance rain"])
    == ["gather 2 cones and advance rain"]
  expect picked(:greedy, orchard, ["gather cones", "gather nuts", "gather moss"]) == ["gather nuts"]
  expect picked(:greedy, orchard, ["advance rain", "rest"]) == ["advance rain", "rest"]
}

test "a careful child minds the nearest storm, then the others, then the work" {
  expect picked(:careful, orchard, ["advance wind", "advance 2 rain"]) == ["advance 2 rain"]
  expect picked(:careful, orchard, ["gather 3 cones and advance rain", "rest"]) == ["rest"]
  expect picked(:careful, orchard, ["gather cones", "gather 2 nuts"]) == ["gather 2 nuts"]
}

test "a careful child takes from the largest pile, and ties are all kept" {
  expect picked(:careful, orchard, ["gather cones", "gather nuts", "gather moss"])
    == ["gather cones", "gather moss"]
}

test "greedy and careful children take a win, and don't choose to lose" {
  habit = each(Habit.greedy, Habit.careful)
  expect picked(habit, last_cone, ["rest", "gather cones"]) == ["gather cones"]
  expect picked(habit, orchard, ["gather 4 cones and advance 2 wind", "rest"]) == ["rest"]
}

// Returns the rain that's left after each of a random child's picks, at the start of a game.
fn rain_after(tracks: Str, face: Str) -> List<Int> {
  described = description.parse("{tracks}face {face}")
  board = Board.new(described.tracks)
  var picks = List<State>()
  Habit.random.choose(board, board.start, described.faces[0].decisions[0], edit picks)
  picks.map(pick => board.storms[0].get(pick))
}

test "an any that can do nothing is skipped, and counts as one choice" {
  expect rain_after(orchard, "advance rain and spill any and advance rain or rest") == [3, 5]
  expect rain_after(orchard, "spill any and advance rain or rest") == [5]
}

test "an any's names are worked out as if play went on" {
  expect rain_after(orchard, "advance 5 rain and gather any or rest") == [0, 0, 0, 5]
  expect rain_after(orchard, "advance 5 rain and gather 2 nuts and gather any or rest") == [0, 0, 5]
  expect rain_after(orchard, "advance 5 rain and advance any or rest") == [0, 0, 5]
  expect rain_after(orchard, "advance 5 rain and calm any or rest") == [0, 5]
}

test "when no choice is open, nothing happens" {
  described = description.parse("{orchard}face spill any or calm any")
  board = Board.new(described.tracks)
  var picks: List<State> = [7]
  each(Habit.all).choose(board, board.start, described.faces[0].decisions[0], edit picks)
  expect picks == [board.start]
}
