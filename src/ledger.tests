import ./plain
import ./setups { rules_for }
import ./toys { varied_toy }

fn count(text: Str, habit: Habit, turns: Size) -> Ledger {
  Ledger.count(rules_for(text), habit, turns)
}

fn rows(ledger: Ledger) -> List<Text> {
  ledger.tallies.map(tally => "{tally.won} + {tally.lost} + {tally.unfinished} = {tally.whole}")
}

test "a race that can be counted by hand, and stops when every game has ended" {
  race = "pile cones 1\nstorm rain 2\nface gather cones\nface advance rain"
  expect rows(count(race, :random, 99)) == ["0 + 0 + 1 = 1", "1 + 0 + 1 = 2", "3 + 1 + 0 = 4"]
}

// Of the 3^n ways to roll, one is all rests, and the others are won or lost equally often.
test "counts stay exact as they grow past several planes" {
  toss = "pile cones 1\nstorm rain 1\nface gather cones\nface advance rain\nface rest"
  ledger = count(toss, :careful, 400)
  expect ledger.tallies.size == 401
  for turn, tally in ledger.tallies {
    expect tally.whole == Nat.from_u64(3).pow(turn)
    expect tally.won == tally.lost and tally.unfinished == Nat.from_u64(1)
  }
}

test "a game that can't end stays unfinished" {
  expect rows(count("pile cones 1\nstorm rain 1\nface rest", :greedy, 2))
    == List.filled(3, "0 + 0 + 1 = 1")
}

// Winning takes twelve gathers in a row, in any order.
test "a game with more positions than one part holds" {
  piles = "abcdefghijkl".char_list().map(name => "pile {name} 1\n").join("")

  // The spills come too late to matter, but with them no two piles are alike.
  spills = each("", "abcdefghijkl".char_list().map(name => " and spill {name}").join(""))
  ledger = count("{piles}storm rain 1\nface gather any\nface advance rain{spills}", :random, 12)
  expect ledger.positions == 4095
  expect ledger.last().won.mul(Nat.from_u64(4096)) == ledger.last().whole
}

// Half of the games end on the first turn, a quarter on the second, and so on.
test "game lengths" {
  ledger = count("pile cones 1\nstorm rain 9\nface gather cones\nface advance rain", :random, 4)
  expect ledger.average_turns().low.compare(Fraction.of(8 + 4 + 2 + 1, 8)) == 0
  expect ledger.average_turns().high == ledger.average_turns().low
  expect ledger.quickest_win() == 1
  expect ledger.over_by(50) == 1 and ledger.over_by(51) == 2 and ledger.over_by(90) == 4
  expect ledger.over_by(95) is none
}

test "mirror images are counted as positions, however many there are" {
  piles = List.filled_by(60, at => "pile p{at} 1\nface gather p{at}\n").join("")
  ledger = count("{piles}storm rain 15\nface advance rain", :greedy, 73)
  expect ledger.positions == ((u64(1) << 60) - 1) * 15
}

test "a die that has only storm faces" {
  expect rows(
    count("pile cones 1\nstorm rain 3\nface advance rain\nface advance 2 rain", :greedy, 9)
  ) == ["0 + 0 + 1 = 1", "0 + 0 + 2 = 2", "0 + 3 + 1 = 4", "0 + 8 + 0 = 8"]
}

// A change without one is dropped before any turn is counted.
test "a game that can be won by the last turn has a winning move" (seed: u64, habit: Habit) {
  toy = varied_toy(seed, 100)
  rules = rules_for(toy.text())
  for turns, standing in plain.count(toy, habit, 8) {
    ledger = Ledger.open(rules, habit, turns, :not_counted)
    expect standing.won.is_zero() or ledger.has_winning_move()
  }
}
