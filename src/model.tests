// Compares each turn's counts with those of the plain version.
import big { Nat }
import ./exploring
import ./graph { Graph }
import ./habits { Habit }
import ./ledger { Ledger }
import ./plain
import ./setups { rules_for }
import ./toys { Act, Toy, random_toy, toy_with_many_ways, varied_toy }
import ./weather

fn count(toy: Toy, habit: Habit, turns: Size) -> Ledger {
  Ledger.count(rules_for(toy.text()), habit, turns)
}

fn expect_agreement(toy: Toy, habit: Habit, turns: Size) {
  ledger = count(toy, habit, turns)
  tallies = ledger.tallies
  standings = plain.count(toy, habit, turns)
  for turn, standing in standings {
    (tally, whole) = (tallies[min(turn, tallies.size - 1)], standing.whole())
    expect tally.won.mul(whole) == standing.won.mul(tally.whole)
    expect tally.lost.mul(whole) == standing.lost.mul(tally.whole)
    expect tally.unfinished.mul(whole) == standing.going().mul(tally.whole)
  }

  expect ledger.positions == u64(plain.positions(standings))

  var uncounted = Ledger.open(rules_for(toy.text()), habit, turns, :not_counted)
  uncounted.complete()
  expect uncounted.tallies == tallies
}

test "every turn's chances are the plain version's" (seed: u64, habit: Habit) {
  set_time_limit(120s)
  expect_agreement(random_toy(seed), habit, 7)
}

test "each turn's chances are the plain version's for games of any shape" (
  seed: u64,
  habit: Habit,
) {
  set_time_limit(120s)
  expect_agreement(varied_toy(seed, 400), habit, 9)
}

test "each turn's chances are the plain version's with very many ways" (seed: u64, habit: Habit) {
  set_time_limit(120s)
  expect_agreement(toy_with_many_ways(seed, 60), habit, 12)
}

// Gives each side a twin, with the cones and the nuts swapped.
fn Toy.mirrored(self) -> Toy {
  var toy = copy self
  toy.sizes[2] = toy.sizes[1]
  for side in @die {
    toy.die.push(side.map(options => options.map(option => option.map(act => {
      Act { ..act, track: [0, 2, 1, 3, 4, 5][act.track] }
    }))))
  }

  toy
}

test "each turn's chances are the plain version's with two piles alike" (seed: u64, habit: Habit) {
  set_time_limit(120s)
  toy = random_toy(seed).mirrored()
  expect not rules_for(toy.text()).symmetry.is_none()
  expect_agreement(toy, habit, 5)
}

// Leaves out whatever calms a storm, and for half the seeds, any choice that a storm is part of.
fn gathering_storms(seed: u64) -> Toy {
  var toy = random_toy(seed)
  for edit side in toy.die {
    for edit options in side {
      is_barred = seed % 2 == 0 and options.size > 1
      for edit option in options {
        option.retain(act => act.track < 4 or (act.change < 0 and not is_barred))
      }
    }
  }

  (rain, wind) = (Act { track: 4, change: -1 }, Act { track: 5, change: -1 })
  toy.die.push(if seed % 4 == 1 { [[[rain], [wind]]] } else { [[[rain]]] })
  if seed % 3 == 0 { toy.die.push([[[wind]], [[rain]]]) }
  toy
}

test "each turn's chances are the plain version's with storms set apart" (seed: u64, habit: Habit) {
  set_time_limit(120s)
  expect_agreement(gathering_storms(seed), habit, 8)
}

// The longer last side sends over 2^31 ways into a row, so carrying takes several rounds.
test "setting a storm apart changes no chance, for every width of cell, across several planes" {
  set_time_limit(120s)
  splits = each(0, 28)
  text = "pile cones 2\npile nuts 1\nstorm rain {each(2, 3, 8, 10, 13, 28, 33, 55, 64)}\n"
    + "face gather any and advance 2 rain or advance rain\nface spill any or rest\nface advance rain\n"
    + "face rest\nface rest{" then gather nuts or rest".repeat(splits)}"
  rules = rules_for(text)
  (storms, row_rules) = weather.set_apart(rules, :random)
  graph = Graph.new(
    exploring.explore(row_rules, :random, storms, 70, :counted),
    row_rules.ways_per_turn(),
  )
  expect storms.row_skies > 1
  expect graph.inflow is :light(_, rounds) and (rounds.count > 1) == (splits > 0)

  slower = Ledger.count_in_plain_weather(rules, :random, 70)
  ledger = Ledger.count(rules, :random, 70)
  expect ledger.positions == slower.positions
  for turn, tally in ledger.tallies {
    expect tally.won.mul(slower.tallies[turn].whole) == slower.tallies[turn].won.mul(tally.whole)
    expect tally.lost.mul(slower.tallies[turn].whole) == slower.tallies[turn].lost.mul(tally.whole)
  }
}

test "each turn's chances are the plain version's when the counts are several planes deep" {
  set_time_limit(120s)
  var toy = random_toy(1)
  toy.sizes = [1, 2, 1, 1, 2, 1]
  toy.die.push([[[Act { track: 1, change: 1 }], [], [Act { track: 0, change: 1 }]]])
  expect count(toy, :random, 140).last().whole.bit_length() > 512
  expect_agreement(toy, :random, 140)
}

// A child who could see ahead would play differently if there were more rolls to come.
test "what has happened by a turn doesn't depend on the turns after it" (seed: u64, habit: Habit) {
  toy = random_toy(seed)
  longer = count(toy, habit, 9).tallies
  for turn, tally in count(toy, habit, 4).tallies {
    expect tally.won.mul(longer[turn].whole) == longer[turn].won.mul(tally.whole)
    expect tally.lost.mul(longer[turn].whole) == longer[turn].lost.mul(tally.whole)
  }
}

// The only way to win in two turns is to roll the choice, and then to roll the pile that was left.
test "no habit guesses the next roll better than a coin does" {
  game = "pile a 1\npile b 1\npath gate 1\nstorm rain 1\n"
    + "face walk gate and gather a or walk gate and gather b\n"
    + "face gather a then advance rain\nface gather b then advance rain"
  last = Ledger.count(rules_for(game), each(Habit.all), 2).last()
  expect last.won.mul(Nat.from_u64(9)) == last.whole  // Seeing ahead would make it 2 in 9.
}

test "the bounds after each turn hold what the last turn gives" (seed: u64, habit: Habit) {
  rules = rules_for(random_toy(seed).text())
  end = Ledger.count(rules, habit, 9)
  var ledger = Ledger.open(rules, habit, 9)
  while not ledger.is_complete() {
    for (now, later) in [
      (ledger.win_chance(), end.win_chance()),
      (ledger.loss_chance(), end.loss_chance()),
      (ledger.average_turns(), end.average_turns()),
    ] {
      expect later.low == later.high
      expect now.low.compare(later.low) <= 0 and later.low.compare(now.high) <= 0
    }

    ledger.add_turn()
  }
}
