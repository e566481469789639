// Compares the ranking with a plain one, which counts every change to the last turn.
import random
import ./changes { Change }
import ./description
import ./fraction { Fraction }
import ./game { Game }
import ./habits { Habit }
import ./ledger { Ledger }
import ./report
import ./trial { Trial }
import ./tuning { Goal, Percent, Ranking, Row }
import ./turn { Rules }

fn plain_row(change: Change?, changed: Game, goal: Goal) -> Row {
  ledgers =
    goal.habits.map(habit => Ledger.count_in_plain_weather(Rules.new(changed), habit, goal.turns))
  Row { change, trial: Trial.of(ledgers, Fraction.of(goal.target, 100)) }
}

fn plain_ranking(original: Game, goal: Goal) -> Ranking {
  var all: List<Row> = [plain_row(none, original, goal)]
  for candidate in changes.candidates(original) {
    row = plain_row(candidate.change, candidate.game, goal)
    if not row.trial.chance.low.top.is_zero() { all.push(row) }
  }

  all.sort_with((a, b) => a.trial.miss.low.compare(b.trial.miss.low) < 0)
  var rows = List<Row>()
  for row in all {
    shown = rows.count(earlier => earlier.change is not none)
    if row.change is none or shown < goal.top { rows.push(row) }
  }

  Ranking { rows, too_large: [] }
}

fn expect_agreement(text: Str, goal: Goal) {
  original = description.parse(text)
  ledgers = goal.habits.map(habit => Ledger.open(Rules.new(original), habit, goal.turns))
  expect report.suggestions(tuning.rank(original, ledgers, goal), original, goal)
    == report.suggestions(plain_ranking(original, goal), original, goal)
}

const faces: List<Text> = [
  "gather cones",
  "gather nuts",
  "gather any",
  "gather any then gather any",
  "gather 2 any and advance rain or rest",
  "spill any or advance rain",
  "calm rain",
  "rest",
]

// The games are short, so that most trials settle before the last turn, and many are tied.
test "the changes that are shown are those of the plain ranking" (seed: u64, target: Percent) {
  set_time_limit(120s)
  var rng = random.new(seed)
  var text = "pile cones {1 + rng.below(2)}\npile nuts {1 + rng.below(2)}\n"
    + "storm rain {1 + rng.below(2)}\nhave 3 cones\nface advance rain\nface gather any\n"
  for _ in 0..1 + rng.below(2) { text.add("face {faces[rng.below(faces.size)]}\n") }

  habits = if rng.below(3) == 0 { Habit.all.list() } else { [Habit.all[rng.below(3)]].list() }
  expect_agreement(text, Goal {
    target,
    habits,
    turns: [3, 30][rng.below(2)],
    top: 1 + rng.below(5),
  })
}
