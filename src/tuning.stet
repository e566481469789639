// Ranks the changes against a target.
//
// Only the nearest are shown. So the likeliest are counted first, and each of the others only until
// its exact bounds show that enough changes are nearer.
import cores
import parallel
import ./board { TooManyTracks }
import ./bounds { Bounds }
import ./changes { Suggestion }
import ./fraction { Fraction }
import ./game { Game }
import ./habits { Habit }
import ./hunch
import ./ledger { Ledger }
import ./symmetry
import ./trial { Trial }
import ./turn { Rules }

pub type Percent = Int where 0 <= it <= 100

// The target is for the average of these habits, and top is how many changes are wanted.
pub data Goal { target: Percent, habits: List<Habit>, turns: Int, top: Int }

// change is none for the game as it is.
pub data Row { change: Suggestion?, trial: Trial }

// The nearest row comes first. The game as it is wins a tie, and is there even if it's below the
// top changes.
pub data Ranking {
  rows: List<Row>,
  too_large: List<Suggestion>,  // These would take the board past one word, so they weren't tried.
}

// Changes that make the same game but for its names, and so are counted once. Each has a number,
// and in a tie the lower comes first.
type Entry { rules: Rules, changes: List<(Int, Suggestion?)> }
type Placing { entry: Entry, trial: Trial }

// as_it_is has the original's ledgers, for the goal's habits.
pub fn rank(original: Game, take as_it_is: List<Ledger>, goal: Goal) -> Ranking {
  trial = goal.settle(as_it_is, none) else panic("it has no rival")
  unchanged = Entry { rules: Rules.new(original), changes: [(-1, none)] }

  candidates = changes.candidates(original)
  twins = symmetry.find_twins(original, candidates.map(candidate => candidate.game))
  var entries = Map<Int, Entry>(), too_large = List<Suggestion>()
  for number, candidate in candidates {
    edit entry = entries.get_or_insert_by(twins[number], () => {
      Entry { rules: Rules.new(candidate.game), changes: [] }
    }) catch TooManyTracks(_) {
      too_large.push(candidate.suggestion)
      continue
    }

    entry.changes.push((number, candidate.suggestion))
  }

  var placings = contenders(likeliest_first(entries.values(), goal), goal)
  placings.push(Placing { entry: unchanged, trial })
  put_top_in_order(edit placings, goal)
  Ranking { rows: top_rows(placings, goal.top), too_large }
}

fn Goal.chance(self) -> Fraction { Fraction.of(@target, 100) }

// The ledgers are large, so they're freed here.
fn Goal.settle(self, take ledgers: List<Ledger>, rival: Bounds?) -> Trial? {
  Trial.settle(edit ledgers, @chance(), rival)
}

fn likeliest_first(take entries: List<Entry>, goal: Goal) -> List<Entry> {
  if entries.sum(entry => entry.changes.size) <= goal.top { return entries }

  misses = parallel.map(entries, entry => {
    guess = hunch.win_chance(entry.rules.board, entry.rules.faces, goal.habits, goal.turns)
    (guess - F64(goal.target)).abs()
  })

  List.filled_by(entries.size, at => at).sorted_by(at => misses[at]).map(at => entries[at])
}

// The next entry is the last one that's waiting.
type Agenda { waiting: List<Entry>, placings: List<Placing> = [] }

// Returns every entry that may be among the top. Each core takes one at a time. Which others are
// returned depends on the order in which they finish, but the ranking doesn't.
fn contenders(entries: [Entry], goal: Goal) -> List<Placing> {
  done = parallel.work_through(
    Agenda { waiting: entries.reversed() },
    at_once: cores.count(),
    next: (edit agenda) => (try agenda.waiting.pop(), miss_to_beat(agenda.placings, goal.top)),
    run: (take job) => try_out(job.0, job.1, goal),
    finish: (edit agenda, take result) => {
      if result is some(placing) { agenda.placings.push(placing) }
    },
  )

  done.placings
}

// A change that leaves the children no way to win isn't worth suggesting, however low the target
// is.
fn try_out(entry: Entry, rival: Bounds?, goal: Goal) -> Placing? {
  ledgers =
    parallel.map(goal.habits, habit => Ledger.open(entry.rules, habit, goal.turns, :not_counted))
  trial = try goal.settle(ledgers, rival)
  if trial.chance.high.top.is_zero() { none } else { Placing { entry, trial } }
}

// Returns a miss such that anything surely farther has top changes that are surely nearer.
fn miss_to_beat(placings: [Placing], top: Int) -> Bounds? {
  var misses = placings.flat_map(placing => placing.entry.changes.map(_ => placing.trial.miss))
  misses.sort_with((a, b) => a.high.compare(b.high) < 0)
  if misses.size < top { none } else { misses.swap_remove(top - 1) }
}

// Where bounds are too close to give the order, those games are counted again to the last turn.
fn put_top_in_order(edit placings: List<Placing>, goal: Goal) {
  loop {
    placings.sort_with((a, b) => a.trial.miss.low.compare(b.trial.miss.low) < 0)
    at = find_doubtful(placings, shown_count(placings, goal.top)) else return
    rules = placings[at].entry.rules
    ledgers = parallel.map(goal.habits, habit => Ledger.count(rules, habit, goal.turns))
    placings[at].trial = Trial.of(ledgers, goal.chance())
  }
}

// Returns how many placings it takes to show the top changes.
fn shown_count(placings: [Placing], top: Int) -> Int {
  var shown = 0
  for at, placing in placings {
    if shown >= top { return at }
    shown += placing.entry.changes.count(((_, change)) => change is not none)
  }

  placings.size
}

// Returns a placing that has to be exact before the first few are known to be in order.
fn find_doubtful(placings: [Placing], shown: Int) -> Int? {
  for at in 0..shown {
    for later in at + 1..placings.size {
      if placings[at].trial.miss.is_below(placings[later].trial.miss) { break }
      if not placings[at].trial.chance.is_exact() { return at }
      if not placings[later].trial.chance.is_exact() { return later }
    }
  }

  none
}

fn top_rows(placings: [Placing], top: Int) -> List<Row> {
  var numbered = placings.flat_map(placing => {
    placing.entry.changes.map(((number, change)) => (number, Row { change, trial: placing.trial }))
  })

  numbered.sort_with((a, b) => (a.1.trial.miss.low.compare(b.1.trial.miss.low), a.0) < (0, b.0))

  var rows = List<Row>(), shown = 0
  for (_, row) in take numbered {
    if row.change is not none {
      if shown == top { continue }
      shown += 1
    }

    rows.push(row)
  }

  rows
}
