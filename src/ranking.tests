// Compares the ranking with two that count every change to the last turn. The first does that with
// the real ledgers, and the one in plain_ranking.tests shares nothing with the real code.
import random
import ./changes { Suggestion }
import ./description
import ./fraction { Fraction }
import ./game { Game }
import ./goal { Goal, Percent }
import ./habits { Habit }
import ./ledger { Ledger }
import ./ordering { Rating }
import ./plain_ranking
import ./plain_report
import ./report
import ./setups { ranking_for }
import ./toys { Toy, idle_advance, idle_wind, varied_toy }
import ./trial { Trial }
import ./tuning { Ranking }
import ./turn { Rules }

fn complete_rating(change: Suggestion?, changed: Game, goal: Goal) -> Rating {
  ledgers =
    goal.habits.map(habit => Ledger.count_in_plain_weather(Rules.new(changed), habit, goal.turns))
  Rating { change, trial: Trial.of(ledgers, Fraction.of(goal.target, 100)) }
}

fn complete_ranking(original: Game, goal: Goal) -> Ranking {
  var all: List<Rating> = [complete_rating(none, original, goal)]
  for candidate in changes.candidates(original) {
    rating = complete_rating(candidate.suggestion, candidate.game, goal)
    if not rating.trial.chance.low.top.is_zero() { all.push(rating) }
  }

  all.sort_with((a, b) => a.trial.miss.low.compare(b.trial.miss.low) < 0)
  var ratings = List<Rating>()
  for rating in all {
    shown = ratings.count(earlier => earlier.change is not none)
    if rating.change is none or shown < goal.top { ratings.push(rating) }
  }

  Ranking { ratings, too_large: [] }
}

fn expect_agreement(text: Str, goal: Goal) {
  expect report.suggestions(ranking_for(text, goal), goal)
    == report.suggestions(complete_ranking(description.parse(text), goal), goal)
}

const faces: List<Text> = [
  "gather cones",
  "gather nuts",
  "gather any",
  "gather any then gather any",
  "gather 2 any and advance rain or rest",
  "spill any or advance rain",
  "calm rain",
  "rest",
]

// The games are short, so that most trials settle before the last turn, and many are tied.
test "the changes that are shown are those of the complete ranking" (seed: u64, target: Percent) {
  set_time_limit(120s)
  var rng = random.new(seed)
  var text = "pile cones {1 + rng.below(2)}\npile nuts {1 + rng.below(2)}\n"
    + "storm rain {1 + rng.below(2)}\nhave 3 cones\nface advance rain\nface gather any\n"
  for _ in 0..1 + rng.below(2) { text.add("face {faces[rng.below(faces.size)]}\n") }

  habits = if rng.below(3) == 0 { Habit.all.list() } else { [Habit.all[rng.below(3)]].list() }
  expect_agreement(text, Goal {
    target,
    habits,
    turns: [3, 30][rng.below(2)],
    top: 1 + rng.below(5),
  })
}

fn ranked(toy: Toy, goal: Goal) -> List<Text> {
  plain_report.cells(report.suggestions(ranking_for(toy.text(), goal), goal))
}

type Top = Int where 1 <= it <= 12

// With no habit, the target is for all three.
test "the changes that are shown are those of the plain ranking, for games of any shape" (
  seed: u64,
  target: Percent,
  habit: Habit?,
  top: Top,
) {
  set_time_limit(120s)
  toy = varied_toy(seed, 36)
  habits = Habit.all.filter(one => habit is none or habit == one)
  turns = [2, 6, 15, 30, 45][Int(seed % 5)]
  expect ranked(toy, Goal { target, habits, turns, top })
    == plain_ranking.ranking(toy, target, habits, turns, top)
}

// With every change shown, a twin that was given another's figures can't hide below the top.
test "every change has its own figures, and those games have every kind of change" {
  set_time_limit(120s)
  habits = [each(Habit.all)]
  var shown = ""
  for seed in 0..30 {
    toy = varied_toy(u64(seed), 100)
    lines = ranked(toy, Goal { target: 50, habits: habits.list(), turns: 8, top: 999 })
    expect lines == plain_ranking.ranking(toy, 50, habits, 8, 999)
    shown.add(lines.join("\n"))
  }

  for kind in ["take a piece", "take a step", "move one", "redraw", "add a piece", "add a step"] {
    expect shown.count(kind) >= 10
  }
}

// Without its rain face the game can't be lost, so those changes are in every round.
test "a change that's put off still gets its place" {
  set_time_limit(120s)
  text = "pile a 1\npile b 2\nstorm rain 2\n{idle_wind}"
    + "face gather a\nface gather any{idle_advance}\nface advance rain"
  goal = Goal {
    target: each(80, 100),
    habits: [:random],
    turns: each(511, 512, 513),
    top: each(1, 9),
  }

  expect_agreement(text, goal)
}
