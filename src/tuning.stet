// Counts the game again with each change, and ranks the changes against a target.
import ./board { TooManyTracks }
import ./changes { Change }
import ./fraction { Fraction }
import ./game { Game }
import ./ledger { Ledger }
import ./turn { Rules }

pub type Percent = Int where 0 <= it <= 100

pub data Trial {
  change: Change?,           // This is none for the game as it is.
  by_habit: List<Fraction>,  // Each habit's chance of winning.
  chance: Fraction,          // The average of those.
  miss: Fraction,            // How far that is from the target.
  turns: Fraction,           // The average length.
}

pub data Ranking {
  trials: List<Trial>,      // The nearest comes first, and the game as it is wins a tie.
  too_large: List<Change>,  // These would take the board past one word, so they weren't tried.
}

// as_it_is has the original's ledgers, for the habits that the target is for. A change that
// leaves those children no way to win isn't worth suggesting, however low the target is.
pub fn rank(original: Game, take as_it_is: List<Ledger>, turns: Int, target: Percent) -> Ranking {
  habits = as_it_is.map(ledger => ledger.habit)
  for edit ledger in as_it_is { ledger.complete() }
  var trials: List<Trial> = [judge(none, as_it_is, target)], too_large = List<Change>()
  for candidate in changes.candidates(original) {
    rules = Rules.new(candidate.game) catch TooManyTracks(_) {
      too_large.push(candidate.change)
      continue
    }

    ledgers = habits.map(habit => Ledger.count(rules, habit, turns))
    trial = judge(candidate.change, ledgers, target)
    if not trial.chance.top.is_zero() { trials.push(trial) }
  }

  trials.sort_with((a, b) => a.miss.compare(b.miss) < 0)
  Ranking { trials, too_large }
}

fn judge(change: Change?, ledgers: [Ledger], target: Percent) -> Trial {
  by_habit = ledgers.map(ledger => ledger.win_chance().low)
  chance = fraction.average(by_habit)
  turns = fraction.average(ledgers.map(ledger => ledger.average_turns().low))
  Trial { change, by_habit, chance, miss: chance.distance(Fraction.of(target, 100)), turns }
}
