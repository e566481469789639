// What the teachers are tuning for, and how a game is counted against it.
import parallel
import ./fraction { Fraction }
import ./habits { Habit }
import ./ledger { Ledger }
import ./limits { Keep }
import ./sets { Sets }
import ./trial { Trial }
import ./turn { Rules }

pub type Percent = Int where 0 <= it <= 100

// The target is for the average of these habits, and top is how many changes are wanted.
pub data Goal {
  target: Percent,
  habits: List<Habit>,
  turns: Int,
  top: Int,
  keep: Keep = Keep {},
  sets: Sets = Sets {},
  longest: Fraction? = none,  // A game is too long if its average length is above this.
}

pub fn Goal.chance(self) -> Fraction { Fraction.of(@target, 100) }

// The ledgers are large, so they're freed here.
pub fn Goal.settle(self, take ledgers: List<Ledger>) -> Trial {
  Trial.settle_alone(edit ledgers, @chance())
}

pub fn Goal.open_ledgers(self, rules: Rules) -> List<Ledger> {
  parallel.map(@habits, habit => Ledger.open(rules, habit, @turns, :not_counted))
}

pub fn Goal.count_in_full(self, rules: Rules) -> Trial {
  Trial.of(parallel.map(@habits, habit => Ledger.count(rules, habit, @turns)), @chance())
}
