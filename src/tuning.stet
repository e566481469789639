// Ranks the changes against a target.
//
// Only the nearest are shown. So the likeliest are counted first, and each of the others only until
// its exact bounds show that enough changes are nearer.
import cores
import parallel
import ./board { TooManyTracks }
import ./bounds { Bounds }
import ./changes { Suggestion }
import ./fraction { Fraction }
import ./game { Game }
import ./habits { Habit }
import ./hunch
import ./ledger { Ledger }
import ./limits { Cap, Keep }
import ./ratio
import ./sets { Sets }
import ./symmetry
import ./trial { Trial, Verdict }
import ./turn { Rules }

// No change is put off before this many turns, and each round allows so many times more.
const least_patience = 128
const patience_growth = 4

pub type Percent = Int where 0 <= it <= 100

// The target is for the average of these habits, and top is how many changes are wanted.
pub data Goal {
  target: Percent,
  habits: List<Habit>,
  turns: Int,
  top: Int,
  keep: Keep = Keep {},
  sets: Sets = Sets {},
  longest: Fraction? = none,  // A game is too long if its average length is above this.
}

// The figures for a change, or with none, for the game as it is.
pub data Rating { change: Suggestion?, trial: Trial }

// The nearest rating comes first. The game as it is wins a tie, and is there even if it's below the
// top changes.
pub data Ranking {
  ratings: List<Rating>,
  too_large: List<Suggestion>,  // These would take the board past one word, so they weren't tried.
}

// A change, and its position in the list of candidates.
data Numbered { number: Int, change: Suggestion }

// A game to count, and the changes that make it but for its names. The game as it is has none.
type Entry { rules: Rules, changes: List<Numbered> }
type Placing { entry: Entry, trial: Trial }

// as_it_is has the original's ledgers, for the goal's habits.
pub fn rank(original: Game, take as_it_is: List<Ledger>, goal: Goal) -> Ranking {
  unchanged = Placing {
    entry: Entry { rules: Rules.new(original), changes: [] },
    trial: goal.settle(as_it_is),
  }

  candidates = changes.candidates(original, goal.sets)
  twins = symmetry.find_twins(original, candidates.map(candidate => candidate.game))
  var entries = Map<Int, Entry>(), too_large = List<Suggestion>()
  for number, candidate in candidates {
    // These are left out only now, since two others may be found to be twins by way of one.
    if not goal.keep.allows(candidate.suggestion.change) { continue }

    edit entry = entries.get_or_insert_by(twins[number], () => {
      Entry { rules: Rules.new(candidate.game), changes: [] }
    }) catch TooManyTracks(_) {
      too_large.push(candidate.suggestion)
      continue
    }

    entry.changes.push(Numbered { number, change: candidate.suggestion })
  }

  var placings = contenders(likeliest_first(entries.values(), goal), unchanged, goal)
  placings.push(unchanged)
  put_top_in_order(edit placings, goal)
  Ranking { ratings: top_ratings(placings, goal.top), too_large }
}

pub fn Goal.chance(self) -> Fraction { Fraction.of(@target, 100) }

// The ledgers are large, so they're freed here.
fn Goal.settle(self, take ledgers: List<Ledger>) -> Trial {
  Trial.settle_alone(edit ledgers, @chance())
}

pub fn Goal.open_ledgers(self, rules: Rules) -> List<Ledger> {
  parallel.map(@habits, habit => Ledger.open(rules, habit, @turns, :not_counted))
}

fn likeliest_first(take entries: List<Entry>, goal: Goal) -> List<Entry> {
  if entries.sum(entry => entry.changes.size) <= goal.top { return entries }

  misses = parallel.map(entries, entry => {
    guess = hunch.win_chance(entry.rules.board, entry.rules.faces, goal.habits, goal.turns)
    (guess - F64(goal.target)).abs()
  })

  List.filled_by(entries.size, at => at).sorted_by(at => misses[at]).map(at => entries[at])
}

// The next entry is the last one that's waiting.
type Agenda { waiting: List<Entry>, placings: List<Placing> = [], put_off: List<Entry> = [] }
  claim fraction.is_sorted(@placings, greatest_miss)

fn least_miss(placing: Placing) -> read Fraction { placing.trial.miss.low }
fn greatest_miss(placing: Placing) -> read Fraction { placing.trial.miss.high }

// Returns every entry that may be among the top. Which others are returned depends on the order in
// which the cores finish, but the ranking doesn't.
//
// Some changes, such as one that can't be lost, settle only on the last turn. So one that takes
// long is put off to a later round, by when the others may have shown that it's not wanted.
fn contenders(entries: [Entry], unchanged: Placing, goal: Goal) -> List<Placing> {
  var agenda = Agenda { waiting: entries.reversed() }, patience = first_patience(goal.turns)
  loop {
    Agenda { placings, put_off, .. } = try_each(agenda, unchanged, goal, patience)
    if put_off.is_empty() { return placings }

    agenda = Agenda { waiting: put_off.reversed(), placings }
    patience *= patience_growth
  }
}

// The rounds lead up to the last turn, so that those before it cost little beside the last.
fn first_patience(turns: Int) -> Int {
  var patience = turns
  while patience >= least_patience * patience_growth {
    patience = patience.ceil_div(patience_growth)
  }

  patience
}

// The entry is dropped if it's sure to miss the target by more than the rival.
type Job { entry: Entry, rival: Bounds? }
type Finished { entry: Entry, verdict: Verdict }

// Each core takes one entry at a time.
fn try_each(take start: Agenda, unchanged: Placing, goal: Goal, patience: Int) -> Agenda {
  parallel.work_through(
    start,
    at_once: cores.count(),
    next: (edit agenda) => {
      Job { entry: try agenda.waiting.pop(), rival: miss_to_beat(agenda.placings, goal.top) }
    },
    run: (take job) => {
      verdict = try_out(job, unchanged, goal, patience)
      Finished { entry: job.entry, verdict }
    },
    finish: (edit agenda, take finished) => {
      Finished { entry, verdict } = take finished
      match take verdict {
        :settled(trial) =>
          fraction.insert_in_order(edit agenda.placings, Placing { entry, trial }, greatest_miss)
        :undecided => agenda.put_off.push(entry)
        :dropped => {}
      }
    },
  )
}

// A change that leaves the children no way to win isn't worth suggesting, however low the target
// is.
fn try_out(job: Job, unchanged: Placing, goal: Goal, patience: Int) -> Verdict {
  var ledgers = goal.open_ledgers(job.entry.rules)
  if not ledgers.any(ledger => ledger.has_winning_move()) { return :dropped }

  cap = goal.longest.map(longest => Cap { longest, standing: unchanged.trial.turns })
  verdict = Trial.settle(edit ledgers, goal.chance(), job.rival, cap, patience)
  :settled(found) = verdict else return verdict
  if found.chance.high.top.is_zero() { return :dropped }

  // A length can be settled for printing, and still be too near the cap to judge.
  if cap is some(held) and held.allows(found.turns) != true {
    var standing = goal.open_ledgers(unchanged.entry.rules)
    is_allowed = trial.is_short_enough(edit ledgers, edit standing, held.longest, patience)
      else return :undecided
    if not is_allowed { return :dropped }
  }

  verdict
}

// Returns a miss such that anything surely farther has top changes that are surely nearer.
fn miss_to_beat(placings: [Placing], top: Int) -> Bounds? {
  require top > 0
  proved require fraction.is_sorted(placings, greatest_miss)
  claim if result is some(rival) { changes_as_near_as(rival, placings) >= top }

  var passed = 0
  for done, placing in placings {
    invariant passed == placings[..done].sum(one => one.entry.changes.size)

    passed += placing.entry.changes.size
    if passed >= top {
      prove changes_as_near_as(placing.trial.miss, placings[..done + 1]) == passed
      return placing.trial.miss
    }
  }

  none
}

spec fn is_as_near(miss: Bounds, rival: Bounds) -> Bool {
  miss.high.value().is_at_most(rival.high.value())
}

spec fn changes_as_near_as(rival: Bounds, placings: [Placing]) -> Int {
  placings.sum(placing => if is_as_near(placing.trial.miss, rival) {
    placing.entry.changes.size
  } else {
    0
  })
}

// Where bounds are too close to give the order, those games are counted again to the last turn.
fn put_top_in_order(edit placings: List<Placing>, goal: Goal) {
  // No placing that's shown can be farther from the target than any that comes after it.
  claim is_in_order(placings, shown_count(placings, goal.top))

  loop {
    fraction.sort(edit placings, least_miss)
    doubtful = find_doubtful(placings, shown_count(placings, goal.top))
    if doubtful.is_empty() { return }

    trials = parallel.map(doubtful, at => goal.count_in_full(placings[at].entry.rules))
    for place, trial in take trials { placings[doubtful[place]].trial = trial }
  }
}

fn Goal.count_in_full(self, rules: Rules) -> Trial {
  Trial.of(parallel.map(@habits, habit => Ledger.count(rules, habit, @turns)), @chance())
}

spec fn is_in_order(placings: [Placing], shown: Int) -> Bool {
  every at in 0..min(shown, placings.size) {
    every later in at + 1..placings.size { is_no_farther(placings[at], placings[later]) }
  }
}

// One is surely nearer than the other, or else both are exact, so a tie is a true one.
spec fn is_no_farther(one: Placing, other: Placing) -> Bool {
  (first, second) = (one.trial.miss, other.trial.miss)
  first.high.value().is_below(second.low.value())
    or (first.high.value().is_at_most(second.low.value())
      and first.high.value().is_at_most(first.low.value())
      and second.high.value().is_at_most(second.low.value()))
}

// Returns how many placings it takes to show the top changes.
fn shown_count(placings: [Placing], top: Int) -> Int {
  claim result == placings.size
    or (0 <= result < placings.size and changes_in(placings[..result]) >= top)

  var shown = 0
  for at, placing in placings {
    if shown >= top { return at }
    shown += placing.entry.changes.size
  }

  placings.size
}

spec fn changes_in(placings: [Placing]) -> Int {
  placings.sum(placing => placing.entry.changes.size)
}

// Returns placings that have to be exact before the first few are known to be in order. Counting
// those may show that others have to be too.
fn find_doubtful(placings: [Placing], shown: Int) -> List<Int> {
  proved require fraction.is_sorted(placings, least_miss)
  claim if result.is_empty() { is_in_order(placings, shown) }

  proof ratio.always_in_order()
  List.filled_by(placings.size, at => at).filter(at => is_doubtful(placings, shown, at))
}

// A placing that isn't exact is in doubt if it's shown and may be no nearer than the next. It's
// also in doubt if it may be as near as a shown one before it, however near that turns out to be.
fn is_doubtful(placings: [Placing], shown: Int, at: Int) -> Bool {
  miss = placings[at].trial.miss
  before = min(at, shown) - 1
  not miss.is_exact()
    and ((at < shown and at + 1 < placings.size and not miss.is_below(placings[at + 1].trial.miss))
      or (before >= 0 and miss.low.compare(placings[before].trial.miss.low) <= 0))
}

// One change, or with none the game as it is, on its way to a place in the ranking.
type Contestant { numbered: Numbered?, trial: Trial }

// Returns the top changes and the game as it is, the nearest first.
fn top_ratings(placings: [Placing], top: Int) -> List<Rating> {
  var all = placings.flat_map(contestants)
  all.sort_with(comes_before)

  var ratings = List<Rating>(), shown = 0
  for Contestant { numbered, trial } in take all {
    if numbered is not none {
      if shown == top { continue }
      shown += 1
    }

    ratings.push(Rating { change: numbered?.change, trial })
  }

  ratings
}

fn contestants(placing: Placing) -> List<Contestant> {
  Placing { entry, trial } = placing
  if entry.changes.is_empty() { return [Contestant { numbered: none, trial }] }
  entry.changes.map(numbered => Contestant { numbered, trial })
}

// Once the top placings are in order, their least misses give that order, and are equal only in a
// true tie. The game as it is wins a tie, and otherwise the earlier candidate does.
fn comes_before(one: Contestant, other: Contestant) -> Bool {
  by_miss = one.trial.miss.low.compare(other.trial.miss.low)
  if by_miss != 0 { return by_miss < 0 }

  theirs = other.numbered else return false
  ours = one.numbered else return true
  ours.number < theirs.number
}
