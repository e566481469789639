import ./description
import ./goal { Percent }
import ./habits { Habit }
import ./plain_ranking { Limits }
import ./plain_report
import ./report
import ./samples { tiny_game }
import ./setups { rules_for }
import ./toys { Toy, varied_toy }

fn planned(text: Str, goal: Goal, most_steps: Int) -> Plan {
  make(description.parse(text), goal.open_ledgers(rules_for(text)), goal, most_steps)
}

fn goal_of(target: Percent, turns: Int = 100, longest: Int? = none) -> Goal {
  Goal {
    target,
    habits: [:random],
    turns,
    top: 10,
    keep: Keep { die: true },
    longest: longest.map(most => Fraction.of(most, 1)),
  }
}

fn Plan.words(self) -> List<Text> {
  @ratings.filter_map(rating => rating.change.map(change => change.words)) + [Text(@ending.words)]
}

test "off by exactly one point is close enough" {
  expect planned(tiny_game, goal_of(each(74, 75, 76)), 5).words() == ["close enough"]
  expect planned(tiny_game, goal_of(each(73, 77)), 5).words() == ["no change helps"]
}

// The wind takes fewer than one win in a billion, so the game is off by 1.00% either way.
test "the point is measured before rounding" {
  text = "{tiny_game}storm wind 30\nface advance wind"
  expect planned(text, goal_of(74, each(100, 1_000_000)), 1).words() == ["close enough"]
  expect planned(text, goal_of(76), 1).words() == ["add a step to wind (30 to 31)", "no steps left"]
}

test "being close enough comes before having no steps left, and that before no help" {
  expect planned(tiny_game, goal_of(50), 1).ending is :close_enough
  expect planned(tiny_game, goal_of(40), 1).ending is :no_steps_left
  expect planned(tiny_game, goal_of(40), 2).ending is :no_change_helps
}

test "a change that's only as near doesn't help" {
  expect planned("{tiny_game}storm wind 5", goal_of(70), 5).words() == ["no change helps"]
}

test "a game that's too long is shortened, though that takes it farther from the target" {
  expect planned(tiny_game, goal_of(75, longest: 1), 5).words()
    == ["take a step from rain (2 to 1)", "no change helps"]
}

test "a game that's too long stays so if no change is allowed" {
  goal = Goal { ..goal_of(75, longest: 1), keep: Keep { tracks: [1], die: true } }
  expect planned(tiny_game, goal, 5).words() == ["no change helps"]
}

test "a piece that one step takes away is spare for a later one" {
  text = "pile acorns 4\npile sticks 3\nstorm rain 4\n"
    + "face gather acorns\nface gather sticks\nface gather any\nface advance rain"
  goal = Goal { ..goal_of(70, longest: 7), habits: Habit.all.list() }
  expect planned(text, goal, 6).words()[4] == "add a piece to sticks (1 to 2)"
}

// The word is full throughout, since the rain takes three bits from 4 steps to 7.
test "a change that wouldn't fit is listed once, however many rankings met it" {
  text = "pile cones 1\nstorm rain 4\nstorm a 999999999\nstorm b 536870911\nstorm c 1\n"
    + "face gather cones\nface advance rain\nface advance rain"
  goal = goal_of(100)
  expect plain_report.cells(report.steps(planned(text, goal, 9), goal))[2..] == [
    "(as it is) | 80.25% | 19.75% | 2.4",
    "1. add a step to rain (4 to 5) | 86.83% | 13.17% | 2.6",
    "2. add a step to rain (5 to 6) | 91.22% | 8.78% | 2.7",
    "3. add a step to rain (6 to 7) | 94.15% | 5.85% | 2.8",
    "Not tried, as it wouldn't fit in 64 bits: add a step to b (536870911 to 536870912)",
    "Not tried, as it wouldn't fit in 64 bits: add a step to c (1 to 2)",
    "Not tried, as it wouldn't fit in 64 bits: add a step to rain (7 to 8)",
    "Stopped: no change helps",
  ]
}

// Returns the plan's lines, once they and its game have been compared with the plain version's.
fn compared(seed: u64, target: Percent, habits: [Habit]) -> List<Text> {
  toy = varied_toy(seed, 16)
  Limits { kept, keeps_die, longest, .. } = plain_ranking.random_limits(toy, seed)
  (turns, most_steps) = ([4, 12, 30][Int(seed % 3)], 1 + Int(seed % 4))
  keep = Keep { tracks: kept, die: keeps_die }
  goal = Goal { ..goal_of(target, turns, longest), habits, keep }
  made = planned(toy.text(), goal, most_steps)

  (lines, end) =
    plain_ranking.plan(toy, target, habits, turns, most_steps, Limits { kept, keeps_die, longest })
  expect plain_report.cells(report.steps(made, goal)) == lines
  expect made.game == description.parse(end.text())
  lines
}

// With no habit, the target is for all three.
test "a plan is what the plain version gives" (seed: u64, target: Percent, habit: Habit?) {
  set_time_limit(120s)
  _ = compared(seed, target, Habit.all.filter(one => habit is none or habit == one))
}

test "plans with every kind of step and ending are what the plain version gives" {
  set_time_limit(120s)
  shown =
    List.filled_by(80, seed => compared(u64(seed), 10 + seed, [:careful]).join("\n")).join("\n")
  for words in [
    "take a", "move one", "redraw", "add a", "3. ", "close enough", "no steps", "no change",
  ] {
    expect shown.count(words) >= 2
  }
}

// If the tied changes weren't known for twins, they'd be counted to the last turn.
test "sets that come to match stay apart, and share their counts" {
  (sizes, steps) = each(
    (
      [3, 3, 2, 2],
      ["each of a and b (3 to 2)", "each of a and b (2 to 1)", "each of c and d (2 to 1)"],
    ),
    ([4, 1, 1, 3], ["a (4 to 3)", "a (3 to 2)", "d (3 to 2)"]),
  )
  var text = "storm rain 4\nface advance rain\n"
  for at, name in ["a", "b", "c", "d"] { text.add("pile {name} {sizes[at]}\nface gather {name}\n") }

  keep = Keep { tracks: [0], die: true }
  goal = Goal { ..goal_of(95, 1_000_000), keep, sets: Sets.of(description.parse(text)) }
  expect planned(text, goal, 3).words()[..3] == steps.map(step => "take a piece from {step}")
}
