// Counts one game for each habit, just far enough to tell how near it comes to the target.
import ./bounds { Bounds }
import ./fraction { Fraction }
import ./ledger { Figures, Ledger, narrows_twice }
import ./limits { Cap }
import ./ratio { Ratio }

// Working out a trial from its ledgers takes about a tenth of this much effort.
const effort_between_looks = 1_000_000

// With long counts it takes far more, so between looks the turns grow by one in this many at least.
const look_spacing = 64

pub data Trial {
  by_habit: List<Bounds>,  // Each habit's chance of winning.
  chance: Bounds,          // The average of those.
  miss: Bounds,            // How far that is from the target.
  turns: Bounds,           // The average length.
}

// In these, ends has the figures that each habit's ledger has once it's complete.
pub spec fn may_end_with(ledgers: [Ledger], ends: [Figures]) -> Bool {
  ends.size == ledgers.size and every at, ledger in ledgers { ledger.may_end_with(ends[at]) }
}

pub spec fn true_miss(ends: [Figures], target: Fraction) -> Ratio {
  ratio.mean(ends.map(end => end.win)).distance(target.value())
}

pub spec fn true_length(ends: [Figures]) -> Ratio { ratio.mean(ends.map(end => end.length)) }

pub spec fn Trial.holds(self, ends: [Figures], target: Fraction) -> Bool {
  @by_habit.size == ends.size
    and (every at, chance in @by_habit { chance.holds(ends[at].win) })
    and @chance.holds(ratio.mean(ends.map(end => end.win)))
    and @miss.holds(true_miss(ends, target))
    and @turns.holds(true_length(ends))
}

pub fn Trial.of(ledgers: [Ledger], target: Fraction) -> Trial {
  claim every ends: List<Figures> {
    if may_end_with(ledgers, ends) { result.holds(ends, target) }
  }

  by_habit = ledgers.map(ledger => ledger.win_chance())
  chance = bounds.average(by_habit)
  Trial { by_habit, chance, miss: chance.distance(target), turns: average_length(ledgers) }
}

fn average_length(ledgers: [Ledger]) -> Bounds {
  claim every ends: List<Figures> {
    if may_end_with(ledgers, ends) { result.holds(true_length(ends)) }
  }

  bounds.average(ledgers.map(ledger => ledger.average_turns()))
}

// Whether no later turn could change how the averages are printed.
fn Trial.has_settled_averages(self) -> Bool {
  @chance.percent() is not none and @miss.percent() is not none and @turns.decimal(1) is not none
}

pub type Verdict =
  | settled(Trial)  // Every figure can be printed.
  | dropped
  | undecided

// Drops the game as soon as it's sure to miss the target by more than the rival, or to be longer
// than the cap allows. It's left undecided if it needs more turns than patience.
pub fn Trial.settle(
  edit ledgers: [Ledger],
  target: Fraction,
  rival: Bounds?,
  cap: Cap?,
  patience: Int,
) -> Verdict {
  claim every at, ledger in ledgers { ledger.narrows((old ledgers)[at]) }

  // However the games that are still going end, the true figures are within the trial's bounds,
  // and a change that's dropped is farther from the target than its rival can be, or else is both
  // too long and no shorter than the game as it stands can be.
  claim every ends: List<Figures> {
    if may_end_with(ledgers, ends) {
      match result {
        :settled(trial) => trial.holds(ends, target)
        :dropped => (rival is some(miss) and miss.high.value().is_below(true_miss(ends, target)))
          or (cap is some(held)
            and held.longest.value().is_below(true_length(ends))
            and held.standing.high.value().is_at_most(true_length(ends)))
        :undecided => any ledger in ledgers { ledger.tallies.size > patience }
      }
    }
  }

  loop {
    trial = Trial.of(ledgers, target)
    if rival is some(miss) and miss.is_below(trial.miss) { return :dropped }
    if cap is some(held) and held.allows(trial.turns) == false { return :dropped }

    next = if trial.has_settled_averages() {
      trial.by_habit.find_where(chance => chance.percent() is none) else return :settled(trial)
    } else {
      most_doubt_for_effort(ledgers)
    }

    if ledgers[next].tallies.size > patience { return :undecided }
    narrow_one(edit ledgers, next)
  }
}

// Settles a game that's wanted whatever its figures are.
pub fn Trial.settle_alone(edit ledgers: [Ledger], target: Fraction) -> Trial {
  claim every at, ledger in ledgers { ledger.narrows((old ledgers)[at]) }
  claim every ends: List<Figures> {
    if may_end_with(ledgers, ends) { result.holds(ends, target) }
  }

  :settled(trial) = Trial.settle(edit ledgers, target, none, none, ledgers[0].turns)
    else panic("it has no rival or cap, and all the turns")
  trial
}

pub type Measure = miss | length

// Counts until it's known whether the game's exact miss, or its average length, is at most this.
pub fn is_at_most(
  edit ledgers: [Ledger],
  target: Fraction,
  measure: Measure,
  most: Fraction,
) -> Bool {
  claim every at, ledger in ledgers { ledger.narrows((old ledgers)[at]) }
  claim every ends: List<Figures> {
    if may_end_with(ledgers, ends) {
      exact = if measure is :miss { true_miss(ends, target) } else { true_length(ends) }
      result == exact.is_at_most(most.value())
    }
  }

  loop {
    trial = Trial.of(ledgers, target)
    known = match measure {
      :miss => trial.miss.is_at_most(most)
      :length => trial.turns.is_at_most(most)
    }

    if known is some(answer) { return answer }
    narrow_one(edit ledgers, most_doubt_for_effort(ledgers))
  }
}

// Counts a changed game, and the game as it stands, until it's known whether the change is allowed
// for its length. Returns none if that needs more turns than patience.
pub fn is_short_enough(
  edit changed: [Ledger],
  edit standing: [Ledger],
  longest: Fraction,
  patience: Int,
) -> Bool? {
  claim every at, ledger in changed { ledger.narrows((old changed)[at]) }
  claim every at, ledger in standing { ledger.narrows((old standing)[at]) }
  claim if result is some(answer) {
    every ends: List<Figures>, standing_ends: List<Figures> {
      if may_end_with(changed, ends) and may_end_with(standing, standing_ends) {
        answer == limits.is_allowed(true_length(ends), true_length(standing_ends), longest.value())
      }
    }
  }

  var cap = Cap { longest, standing: average_length(standing) }
  loop {
    length = average_length(changed)
    if cap.allows(length) is some(answer) { return answer }

    is_wider = length.width().compare(cap.standing.width()) >= 0
    edit ledgers = if is_wider { changed } else { standing }
    next = most_doubt_for_effort(ledgers)
    if ledgers[next].tallies.size > patience { return none }

    narrow_one(edit ledgers, next)
    cap.standing = average_length(standing)
  }
}

fn most_doubt_for_effort(ledgers: [Ledger]) -> Int {
  ledgers.find_max_by(
    ledger => (not ledger.is_complete(), doubt(ledger) - ledger.effort().bit_width())
  ) else panic("there's at least one habit")
}

// The share of games that are unfinished, as a power of two.
fn doubt(ledger: Ledger) -> Int {
  ledger.last().unfinished.bit_length() - ledger.last().whole.bit_length()
}

fn narrow_one(edit ledgers: [Ledger], next: Int) {
  // Whatever a ledger narrowed before, it still does. So a loop may call this again and again.
  claim every at, ledger in ledgers {
    every earlier: Ledger {
      if (old ledgers)[at].narrows(earlier) { ledger.narrows(earlier) }
    }
  }

  narrow(edit ledgers[next])
  spec before = (old ledgers)[next]
  prove every earlier: Ledger {
    if before.narrows(earlier) { ledgers[next].narrows(earlier) }
  } by {
    narrows_twice(earlier, before, ledgers[next])
  }
}

// Adds a turn, or several if they're cheap or the count is already long.
fn narrow(edit ledger: Ledger) {
  claim ledger.narrows(old ledger)

  goal = doubt(ledger) - 3
  earliest = ledger.tallies.size + ledger.tallies.size / look_spacing
  var effort = 0
  loop {
    effort += ledger.effort()
    spec before = ledger
    ledger.add_turn()
    proof narrows_twice(old ledger, before, ledger)
    if ledger.is_complete() { return }
    if ledger.tallies.size < earliest { continue }
    if effort >= effort_between_looks or doubt(ledger) <= goal { return }
  }
}
