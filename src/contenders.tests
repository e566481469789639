import random
import ./changes
import ./description
import ./placing { Numbered }
import ./setups { rules_for }
import ./toys { idle_advance, idle_wind }
import ./turn { Rules }

type LowTarget = Int where 0 <= it <= 50
type Few = Int where 1 <= it <= 5

// The cores may finish in any order. Of this game's changes, four can't be won and two can't be
// lost, and the other five are nearer than those two to a low target.
test "in any order, finding the top changes takes no longer for a far-off last turn" (
  seed: u64,
  target: LowTarget,
  top: Few,
) {
  text = "pile a 2\npile b 2\nstorm rain 3\n{idle_wind}have 3 a\n"
    + "face gather a{idle_advance}\nface gather b{idle_advance}\nface advance rain"
  var entries = changes.candidates(description.parse(text)).map(candidate => {
    Entry {
      rules: Rules.new(candidate.game),
      changes: [Numbered { number: 0, change: candidate.suggestion }],
    }
  })

  var rng = random.new(seed)
  rng.shuffle(edit entries)
  goal = Goal { target, habits: [:random], turns: Int.max_value(), top }
  rules = rules_for(text)
  unchanged = Placing {
    entry: Entry { rules, changes: [] },
    trial: goal.settle(goal.open_ledgers(rules)),
  }

  found = find(entries, unchanged, goal)

  // In hundredths of a percent, these are the five's chances.
  chances = [3333, 4138, 6366, 6366, 6977]
  misses =
    found.map(placing => placing.trial.miss.low.rounded(4).units.to_u64() else panic("small"))
  expect misses.map(miss => Int(miss)).sorted().first_items(top)
    == chances.map(chance => (chance - 100 * target).abs()).sorted().first_items(top)
}
