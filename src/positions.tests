// Compares each position's moves with the plain version's. A sum of all the outcomes can't tell
// where they went, or a win from a loss.
import ./board { Status }
import ./exploring { Survey }
import ./habits { Habit }
import ./packing { State }
import ./plain
import ./setups { rules_for }
import ./toys { Act, Left, Side, Thing, Toy, varied_toy }
import ./turn { Rules }
import ./weather { Weather }

// Where an outcome is counted.
type Place = won | lost | cell(state: State, sky: Int)

type Explored { rules: Rules, storms: Weather, survey: Survey }

fn Explored.of(toy: Toy, habit: Habit, turns: Int) -> Explored {
  rules = rules_for(toy.text())
  (storms, row_rules) = weather.set_apart(rules, habit)
  survey = exploring.explore(row_rules, habit, storms, turns, :counted)
  Explored { rules, storms, survey }
}

fn Explored.place_of(self, toy: Toy, left: Left) -> Place {
  if plain.is_won(toy, left) { return :won }
  if plain.is_lost(toy, left) { return :lost }

  var state: State = 0
  for track, field in @rules.board.fields() { state = field.set(state, left[track]) }
  :cell(@rules.symmetry.sorted(@storms.cleared(state)), @storms.sky_of(state))
}

// Returns how many of a turn's ways lead from this cell to each place.
fn Explored.moves(self, state: State, sky: Int) -> Map<Place, Int> {
  row = @survey.states.find(state) else panic("a position that's reached has no row")
  var found = Map<Place, Int>()
  for at, link in @survey.links_from(row) {
    shift = @survey.shifts_from(row)[at]
    if @storms.survives(sky, shift) {
      found.get_or_insert(:cell(@survey.states[link.to], sky + shift), 0) += link.ways
    }
  }

  for exit in @survey.exit_sets[@survey.rows[row].exit_set] {
    status = if @storms.survives(sky, exit.shift) { exit.status } else { Status.lost }
    if status is :won { found.get_or_insert(:won, 0) += exit.ways }
    if status is :lost { found.get_or_insert(:lost, 0) += exit.ways }
  }

  for gust in @storms.gusts {
    if gust.shift is some(shift) and @storms.survives(sky, shift) {
      found.get_or_insert(:cell(state, sky + shift), 0) += gust.ways
    } else {
      found.get_or_insert(:lost, 0) += gust.ways
    }
  }

  found
}

// Positions that share a cell all have to have that cell's moves, so this also shows that mirror
// images play alike, and that no choice depends on a storm that's set apart.
fn expect_same_moves(toy: Toy, habit: Habit, turns: Int) -> Explored {
  explored = Explored.of(toy, habit, turns)
  standings = plain.count(toy, habit, turns - 1)
  for left in Set.of(standings.flat_map(standing => standing.unfinished.keys())) {
    :cell(state, sky) = explored.place_of(toy, left) else panic("it's unfinished")
    var expected = Map<Place, Int>(), plain_ways = 0
    for end, ways in plain.moves(toy, habit, left) {
      expected.get_or_insert(explored.place_of(toy, end), 0) += ways
        * explored.rules.ways_per_turn()
      plain_ways += ways
    }

    var found = explored.moves(state, sky)
    for _, edit ways in found { ways *= plain_ways }
    expect found == expected
  }

  explored
}

test "each position's ways go just where the plain version sends them" (seed: u64, habit: Habit) {
  set_time_limit(120s)
  _ = expect_same_moves(varied_toy(seed, 400), habit, 10)
}

test "ways go where the plain version sends them in games that take each shortcut" {
  set_time_limit(120s)
  habit = each(Habit.all)
  all = List.filled_by(100, seed => expect_same_moves(varied_toy(u64(seed), 200), habit, 6))
  mirrored = all.filter(one => not one.rules.symmetry.is_none())
  expect mirrored.size >= 10 and mirrored.count(one => one.storms.skies > 1) >= 3
  expect all.count(one => one.storms.row_skies > 1) >= 5
  expect all.count(one => one.storms.skies > one.storms.row_skies) >= 5
  expect all.count(one => one.storms.gusts.is_empty()) >= 5
}

// The wind can't be set apart, so a face that advances both storms isn't a storm face.
test "a face may advance one storm that's set apart and one that isn't" {
  things: List<Thing> = [
    Thing { name: "cones", sort: :pile },
    Thing { name: "rain", sort: :storm },
    Thing { name: "wind", sort: :storm },
  ]

  (gather, rain, wind) =
    (Act { track: 0, change: -1 }, Act { track: 1, change: -1 }, Act { track: 2, change: -1 })
  both: Side = if each(true, false) { [[[rain, wind]]] } else { [[[wind]], [[rain]]] }
  die: List<Side> = [[[[gather]]], [[[rain]]], [[[Act { ..wind, change: 1 }]]], both]
  toy = Toy { things, sizes: [2, 4, 3], die }
  expect expect_same_moves(toy, each(Habit.all), 10).storms.skies == 4
}
