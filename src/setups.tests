// Takes a description as far as the part of the real code that a test is about.
import ./description
import ./goal { Goal }
import ./ledger { Ledger }
import ./tuning { Ranking }
import ./turn { Rules }

pub fn rules_for(text: Str) -> Rules { Rules.new(description.parse(text)) }

// The ranking starts from ledgers that count their positions, as the command's do.
pub fn ranking_for(text: Str, goal: Goal) -> Ranking {
  rules = rules_for(text)
  ledgers = goal.habits.map(habit => Ledger.open(rules, habit, goal.turns))
  tuning.rank(description.parse(text), ledgers, goal)
}
