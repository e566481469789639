// Counts one game for each habit, just far enough to tell how near it comes to the target.
import ./bounds { Bounds }
import ./fraction { Fraction }
import ./ledger { Ledger }

// Working out a trial from its ledgers takes about a tenth of this much effort.
const effort_between_looks = 1_000_000

pub data Trial {
  by_habit: List<Bounds>,  // Each habit's chance of winning.
  chance: Bounds,          // The average of those.
  miss: Bounds,            // How far that is from the target.
  turns: Bounds,           // The average length.
}

pub fn Trial.of(ledgers: [Ledger], target: Fraction) -> Trial {
  by_habit = ledgers.map(ledger => ledger.win_chance())
  chance = bounds.average(by_habit)
  turns = bounds.average(ledgers.map(ledger => ledger.average_turns()))
  Trial { by_habit, chance, miss: chance.distance(target), turns }
}

// Whether no later turn could change how the averages are printed.
fn Trial.has_settled_averages(self) -> Bool {
  @chance.percent() is not none and @miss.percent() is not none and @turns.decimal(1) is not none
}

// Returns a trial whose every figure can be printed, or none as soon as it's sure to miss the
// target by more than the rival.
pub fn Trial.settle(take ledgers: List<Ledger>, target: Fraction, rival: Bounds?) -> Trial? {
  loop {
    trial = Trial.of(ledgers, target)
    if rival is some(miss) and miss.is_below(trial.miss) { return none }

    next = if trial.has_settled_averages() {
      trial.by_habit.find_where(chance => chance.percent() is none) else return trial
    } else {
      most_doubt_for_effort(ledgers)
    }

    narrow(edit ledgers[next])
  }
}

fn most_doubt_for_effort(ledgers: [Ledger]) -> Int {
  ledgers.find_max_by(
    ledger => (not ledger.is_complete(), doubt(ledger) - ledger.effort().bit_width())
  ) else panic("there's at least one habit")
}

// The share of games that are unfinished, as a power of two.
fn doubt(ledger: Ledger) -> Int {
  ledger.last().unfinished.bit_length() - ledger.last().whole.bit_length()
}

// Adds a turn, or several if they're cheap.
fn narrow(edit ledger: Ledger) {
  goal = doubt(ledger) - 3
  var effort = 0
  loop {
    effort += ledger.effort()
    ledger.add_turn()
    if ledger.is_complete() or effort >= effort_between_looks or doubt(ledger) <= goal { return }
  }
}
