// Chooses which changes to count, and how far.
//
// Only the nearest are shown. So the likeliest are counted first, and each of the others only until
// its exact bounds show that enough changes are nearer.
import cores
import parallel
import ./bounds { Bounds }
import ./fraction
import ./goal { Goal }
import ./hunch
import ./limits { Cap }
import ./placing { Entry, Placing, greatest_miss }
import ./trial { Trial, Verdict }

// No change is put off before this many turns, and each round allows so many times more.
const least_patience = 128
const patience_growth = 4

pub fn likeliest_first(take entries: List<Entry>, goal: Goal) -> List<Entry> {
  if entries.sum(entry => entry.changes.size) <= goal.top { return entries }

  misses = parallel.map(entries, entry => {
    guess = hunch.win_chance(entry.rules.board, entry.rules.faces, goal.habits, goal.turns)
    (guess - F64(goal.target)).abs()
  })

  List.filled_by(entries.size, at => at).sorted_by(at => misses[at]).map(at => entries[at])
}

// The next entry is the last one that's waiting.
type Agenda { waiting: List<Entry>, placings: List<Placing> = [], put_off: List<Entry> = [] }
  claim fraction.is_sorted(@placings, greatest_miss)

// Returns every entry that may be among the top. Which others are returned depends on the order in
// which the cores finish, but the ranking doesn't.
//
// Some changes, such as one that can't be lost, settle only on the last turn. So one that takes
// long is put off to a later round, by when the others may have shown that it's not wanted.
pub fn find(entries: [Entry], unchanged: Placing, goal: Goal) -> List<Placing> {
  var agenda = Agenda { waiting: entries.reversed() }, patience = first_patience(goal.turns)
  loop {
    Agenda { placings, put_off, .. } = try_each(agenda, unchanged, goal, patience)
    if put_off.is_empty() { return placings }

    agenda = Agenda { waiting: put_off.reversed(), placings }
    patience *= patience_growth
  }
}

// The rounds lead up to the last turn, so that those before it cost little beside the last.
fn first_patience(turns: Int) -> Int {
  var patience = turns
  while patience >= least_patience * patience_growth {
    patience = patience.ceil_div(patience_growth)
  }

  patience
}

// The entry is dropped if it's sure to miss the target by more than the rival.
type Job { entry: Entry, rival: Bounds? }
type Finished { entry: Entry, verdict: Verdict }

// Each core takes one entry at a time.
fn try_each(take start: Agenda, unchanged: Placing, goal: Goal, patience: Int) -> Agenda {
  parallel.work_through(
    start,
    at_once: cores.count(),
    next: (edit agenda) => {
      Job { entry: try agenda.waiting.pop(), rival: miss_to_beat(agenda.placings, goal.top) }
    },
    run: (take job) => {
      verdict = try_out(job, unchanged, goal, patience)
      Finished { entry: job.entry, verdict }
    },
    finish: (edit agenda, take finished) => {
      Finished { entry, verdict } = take finished
      match take verdict {
        :settled(trial) =>
          fraction.insert_in_order(edit agenda.placings, Placing { entry, trial }, greatest_miss)
        :undecided => agenda.put_off.push(entry)
        :dropped => {}
      }
    },
  )
}

// A change that leaves the children no way to win isn't worth suggesting, however low the target
// is.
fn try_out(job: Job, unchanged: Placing, goal: Goal, patience: Int) -> Verdict {
  var ledgers = goal.open_ledgers(job.entry.rules)
  if not ledgers.any(ledger => ledger.has_winning_move()) { return :dropped }

  cap = goal.longest.map(longest => Cap { longest, standing: unchanged.trial.turns })
  verdict = Trial.settle(edit ledgers, goal.chance(), job.rival, cap, patience)
  :settled(found) = verdict else return verdict
  if found.chance.high.top.is_zero() { return :dropped }

  // A length can be settled for printing, and still be too near the cap to judge.
  if cap is some(held) and held.allows(found.turns) != true {
    var standing = goal.open_ledgers(unchanged.entry.rules)
    is_allowed = trial.is_short_enough(edit ledgers, edit standing, held.longest, patience)
      else return :undecided
    if not is_allowed { return :dropped }
  }

  verdict
}

// Returns a miss such that anything surely farther has top changes that are surely nearer.
fn miss_to_beat(placings: [Placing], top: Int) -> Bounds? {
  require top > 0
  proved require fraction.is_sorted(placings, greatest_miss)
  claim if result is some(rival) { changes_as_near_as(rival, placings) >= top }

  var passed = 0
  for done, placing in placings {
    invariant passed == placings[..done].sum(one => one.entry.changes.size)

    passed += placing.entry.changes.size
    if passed >= top {
      prove changes_as_near_as(placing.trial.miss, placings[..done + 1]) == passed
      return placing.trial.miss
    }
  }

  none
}

spec fn is_as_near(miss: Bounds, rival: Bounds) -> Bool {
  miss.high.value().is_at_most(rival.high.value())
}

spec fn changes_as_near_as(rival: Bounds, placings: [Placing]) -> Int {
  placings.sum(placing => if is_as_near(placing.trial.miss, rival) {
    placing.entry.changes.size
  } else {
    0
  })
}
