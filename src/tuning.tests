import ./fraction { Fraction }
import ./goal { Percent }
import ./habits { Habit }
import ./limits { Keep }
import ./samples { coin_race }
import ./setups { ranking_for }
import ./toys { idle_advance, idle_wind }

fn goal_of(target: Percent, top: Int = 99, turns: Int = 20) -> Goal {
  Goal { target, habits: Habit.all.list(), turns, top }
}

fn ranked(text: Str, target: Percent, top: Int = 99, turns: Int = 20) -> List<Text> {
  ranking_for(text, goal_of(target, top, turns)).ratings.map(rating => {
    chance = rating.trial.chance.percent() else "unsettled"
    "{chance} {rating.change.map(change => change.words) else "as it is"}"
  })
}

test "changes are ranked by their distance from the target, on either side" {
  expect ranked("{coin_race}have 3 cones", 70) == [
    "68.75% add a step to rain (2 to 3)",
    "75.00% take a piece from cones (2 to 1)",
    "50.00% as it is",
    "31.25% add a piece to cones (2 to 3)",
    "25.00% take a step from rain (2 to 1)",
  ]
}

test "the best change isn't suggested if it needs an object that isn't there" {
  expect ranked("{coin_race}have 3 cones", 31)[0] == "31.25% add a piece to cones (2 to 3)"
  expect not ranked(coin_race, 31).any(line => line.contains("add a piece"))
}

test "a game that can't be won is never suggested" {
  expect ranked(coin_race, 0)[0] == "25.00% take a step from rain (2 to 1)"
}

test "leaving the game alone wins a tie" {
  expect ranked("{coin_race}storm wind 2", 50)[..3] == [
    "50.00% as it is",
    "50.00% take a step from wind (2 to 1)",
    "50.00% add a step to wind (2 to 3)",
  ]
}

test "the target is for the average of the habits" {
  ranking =
    ranking_for("pile cones 1\nstorm rain 1\nface gather cones or advance rain", goal_of(80))
  trial = ranking.ratings[0].trial
  expect trial.by_habit.filter_map(chance => chance.percent()) == ["50.00%", "100%", "100%"]
  expect trial.miss.is_exact() and trial.miss.low.compare(Fraction.of(1, 30)) == 0
}

test "a change that wouldn't fit in a word is set aside" {
  text = "pile cones 1\nstorm a 999999999\nstorm b 999999999\nstorm c 7\nface gather cones"
  expect ranking_for(text, goal_of(50)).too_large.map(one => one.change) == [:add([3])]
}

// The chances differ by less than a millionth, and only from the twelfth turn on.
test "changes that print the same are still in their true order" {
  text = "pile cones 1\nstorm rain 1\nstorm wind 13\n"
    + "face gather cones\nface advance rain\nface advance wind"
  expect ranked(text, 50, top: 2) == [
    "50.00% add a step to wind (13 to 14)",
    "50.00% as it is",
    "50.00% take a step from wind (13 to 12)",
  ]
}

// Without its rain face, only the last turn can tell whether the game is sure to be won. The sample
// games put that change first, when there's no other to compare it with.
test "a change that can't be lost doesn't hold up a ranking that it's not in" {
  piles = ["a", "b", "c", "d"].map(name => "pile {name} 4\nface gather {name}\n").join("")
  text = "{piles}{idle_wind}storm rain 6\nface gather any{idle_advance}\nface advance rain"
  expect ranked(text, 88, top: 2, turns: 1_000_000) == [
    "83.95% add a step to rain (6 to 7)",
    "76.41% take a piece from a (4 to 3)",
    "73.58% as it is",
  ]
}

test "a change that can't be won doesn't hold up a ranking" {
  text = "pile a 2\npile b 2\nstorm rain 3\nface gather a\nface gather b\nface advance rain"
  expect ranked(text, 0, top: 1, turns: 1_000_000)
    == ["33.33% take a step from rain (3 to 2)", "53.55% as it is"]
}

// If the changes to a and c weren't known for twins, their tie would be counted to the last turn.
test "piles on either side of a kept one still share their counts" {
  piles = ["a", "b", "c"].map(name => "pile {name} 2\nface gather {name}\n").join("")
  text = "{piles}storm rain 3\nface advance rain"
  keep = Keep { tracks: [1, 3], die: true }
  goal = Goal { target: 90, habits: [:random], turns: 1_000_000, top: 2, keep }
  expect ranking_for(text, goal).ratings.map(rating => rating.change?.change)
    == [:remove([0]), :remove([2]), none]
}

fn allowed(text: Str, longest: Int, turns: Int, target: Percent = 50, top: Int = 99) -> List<Text> {
  goal = Goal { target, habits: [:random], turns, top, longest: Fraction.of(longest, 1) }
  ranking_for(text, goal).ratings
    .filter_map(rating => rating.change.map(change => change.words))
    .sorted()
}

test "a game of exactly the longest length isn't too long" {
  text = "pile cones 2\nstorm rain 1 using sticks\nface gather cones\nhave 3 cones"
  expect allowed(text, 3, 100).has("add a piece to cones (2 to 3)")
  expect not allowed(text, 2, 100).has("add a piece to cones (2 to 3)")
}

// The wind never moves, so a change to it leaves the length just as it was.
test "a change that leaves the game too long has to make it strictly shorter" {
  text = "pile cones 4\nstorm wind 2\nface gather cones\nface gather 1 cones\nhave 5 cones"
  expect allowed(text, 1, 100) == ["take a piece from cones (4 to 3)"]
}

// The wind arrives first in fewer than one game in a billion.
test "lengths that print the same are still compared exactly" {
  text = "pile cones 2\nstorm wind 40\nface gather cones\nface advance wind"
  changed = allowed(text, 3, each(100, 1_000_000), target: 0, top: 2)
  expect changed == ["take a piece from cones (2 to 1)", "take a step from wind (40 to 39)"]
}

// Without its rain face the game takes 8 turns or more. Its chance could be printed only after the
// last turn, and no other change is as near.
test "a change that's too long doesn't hold up the ranking" {
  text = "pile cones 7\nstorm rain 2\n{idle_wind}"
    + "face gather cones\nface gather any or rest{idle_advance}\nface advance rain"
  expect allowed(text, 6, 1_000_000, target: 100, top: 1) == ["redraw face 2 as 'gather cones'"]
}
