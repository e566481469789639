import ./plain { times }
import ./plain_report { percent, tenths }
import ./report
import ./setups { rules_for }
import ./toys { Toy, random_toy, varied_toy }
import ./turn { Rules }

fn lasts(rules: Rules, habit: Habit, turns: Int) -> Bool {
  Ledger.open(rules, habit, turns).some_game_lasts()
}

// Returns the forecast and the turns that it took, having compared it with a complete ledger's.
fn settled(text: Str, turns: Int, habit: Habit = :random) -> (Forecast, Int) {
  rules = rules_for(text)
  var ledger = Ledger.open(rules, habit, turns)
  forecast = Forecast.settle(edit ledger)
  expect forecast == Forecast.if_settled(Ledger.count(rules, habit, turns), false)
  (forecast, ledger.tallies.size - 1)
}

const toss = "pile cones 1\nstorm rain 1\nface gather cones\nface advance rain\n"

test "counting stops when the games that are left can't change the report" {
  (forecast, turns) = settled("{toss}face rest", 100)
  expect forecast.win == "50.00%" and forecast.unfinished == "<0.01%" and turns == 10
}

// The games that last are those that keep calming the rain, which has to come nearer first.
test "counting stops early when a game has to get worse before it can go on for ever" {
  text = "pile cones 4\npile acorns 4\nstorm rain 4\n"
    + "face gather any\nface gather any or calm rain\nface advance rain"
  (forecast, turns) = settled(text, 500, :careful)
  expect forecast.win == "63.56%" and forecast.unfinished == "<0.01%" and turns < 100
}

test "a report tells whether the last few games all end in time" {
  race = "pile cones 1\nstorm rain 30\nface gather cones\nface advance rain"
  expect settled(race, 100).0.unfinished == "0%"
  expect settled(race, 29).0.unfinished == "<0.01%"
}

// The slowest game gathers one cone at a time, and ends on the 300th turn.
test "counting stops early whether or not the slowest game ends in time" {
  text = "pile cones 300\nstorm rain 1\nface gather cones\nface gather 300 cones\nface advance rain"
  (last_turn, unfinished) = each((299, "<0.01%"), (300, "0%"))
  (forecast, turns) = settled(text, last_turn)
  expect forecast.unfinished == unfinished and turns < 20
}

test "counting goes on while a first win or loss might yet come" {
  far_win = "pile cones 25\nstorm rain 1\nface gather cones\nface advance rain\nface rest"
  expect settled(far_win, 25).0.quickest_win == 25
  expect settled(far_win, 24).0.win == "0%"

  far_loss = "pile cones 1\nstorm rain 25\nface gather cones\nface advance rain\nface rest"
  expect settled(far_loss, 25).0.loss == "<0.01%"
  expect settled(far_loss, 24).0.loss == "0%"
}

test "a game lasts only if it can be played" {
  expect not lasts(rules_for(toss), :random, 1)
  expect lasts(rules_for("{toss}face rest"), :random, Int.max_value())

  rules = rules_for("pile cones 2\nstorm rain 1\nface gather cones or rest")
  expect lasts(rules, :random, 9) and lasts(rules, :greedy, 1)
  expect not lasts(rules, :greedy, 2)
}

// Returns whether counting stopped early.
fn expect_plain_report(toy: Toy, habit: Habit, turns: Int) -> Bool {
  rules = rules_for(toy.text())
  var ledger = Ledger.open(rules, habit, turns)
  forecasts = [Forecast.settle(edit ledger)]
  printed = "{report.chances(forecasts, turns)}\n{report.lengths(forecasts, turns)}"
  expect plain_report.cells(printed) == plain_report.forecasts(toy, [habit], turns)
  not ledger.is_complete()
}

type Turns = Int where 1 <= it <= 70

test "the report is what the plain version gives by the last turn" (
  seed: u64,
  habit: Habit,
  turns: Turns,
) {
  set_time_limit(120s)
  _ = expect_plain_report(varied_toy(seed, 100), habit, turns)
}

// Around the turn at which counting stops, a game that's left can still tip a figure or end.
test "the report is the plain version's however near to the last turn counting stops" {
  set_time_limit(120s)
  habit = each(Habit.all)
  var stopped_early = 0
  for seed in 0..40 {
    toy = varied_toy(u64(seed), 40)
    stop = {
      rules = rules_for(toy.text())
      var ledger = Ledger.open(rules, habit, 60)
      _ = Forecast.settle(edit ledger)
      ledger.tallies.size - 1
    }

    for turns in [max(stop - 1, 1), stop + 1, 60] {
      stopped_early += Int(expect_plain_report(toy, habit, turns))
    }
  }

  expect stopped_early >= 40
}

// Whether the plain version's last standing leaves no figure in doubt, with so many turns to come.
fn leaves_no_doubt(standings: [plain.Standing], turns_left: Int) -> Bool {
  now = standings[standings.size - 1]
  (going, whole, length) = (now.going(), now.whole(), plain_report.total_length(standings))
  percent(going, whole) == "<0.01%"
    and [now.won, now.lost].all(part => percent(part, whole) == percent(part.add(going), whole))
    and tenths(length, whole) == tenths(length.add(times(going, turns_left)), whole)
}

test "however far off the last turn is, counting stops once no figure is in doubt" {
  set_time_limit(120s)
  (habit, turns, enough) = (each(Habit.all), 500, 40)
  var tried = 0
  for seed in 0..60 {
    for toy in [varied_toy(u64(seed), 60), random_toy(u64(seed))] {
      if not leaves_no_doubt(plain.count(toy, habit, enough), turns - enough) { continue }

      rules = rules_for(toy.text())
      var ledger = Ledger.open(rules, habit, turns)
      _ = Forecast.settle(edit ledger)
      expect ledger.tallies.size - 1 <= enough
      tried += 1
    }
  }

  expect tried >= 15
}

// The proof that stopping early changes nothing takes this on trust.
test "a game is said to last just when one does" (seed: u64, habit: Habit) {
  set_time_limit(120s)
  toy = each(varied_toy(seed, 100), random_toy(seed))
  rules = rules_for(toy.text())
  for turns, standing in plain.count(toy, habit, 16) {
    expect lasts(rules, habit, turns) == not standing.unfinished.is_empty()
  }
}

// Only random children can rest, so the others' games all end by the 60th turn.
test "a long game that has to end isn't said to last" {
  text = "pile cones 60\nstorm rain 1\nface gather cones or rest\nface advance rain"
  habit = each(Habit.all)
  expect lasts(rules_for(text), habit, 59)
  expect lasts(rules_for(text), habit, 60) == (habit is :random)
}
