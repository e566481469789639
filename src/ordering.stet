// Puts the games that were counted in their exact order, and picks those to show.
import parallel
import ./changes { Suggestion }
import ./fraction
import ./goal { Goal }
import ./placing { Numbered, Placing, least_miss }
import ./ratio
import ./trial { Trial }

// The figures for a change, or with none, for the game as it is.
pub data Rating { change: Suggestion?, trial: Trial }

// Where bounds are too close to give the order, those games are counted again to the last turn.
pub fn put_top_in_order(edit placings: List<Placing>, goal: Goal) {
  // No placing that's shown can be farther from the target than any that comes after it.
  claim is_in_order(placings, shown_count(placings, goal.top))

  loop {
    fraction.sort(edit placings, least_miss)
    doubtful = find_doubtful(placings, shown_count(placings, goal.top))
    if doubtful.is_empty() { return }

    trials = parallel.map(doubtful, at => goal.count_in_full(placings[at].entry.rules))
    for place, trial in take trials { placings[doubtful[place]].trial = trial }
  }
}

spec fn is_in_order(placings: [Placing], shown: Int) -> Bool {
  every at in 0..min(shown, placings.size) {
    every later in at + 1..placings.size { is_no_farther(placings[at], placings[later]) }
  }
}

// One is surely nearer than the other, or else both are exact, so a tie is a true one.
spec fn is_no_farther(one: Placing, other: Placing) -> Bool {
  (first, second) = (one.trial.miss, other.trial.miss)
  first.high.value().is_below(second.low.value())
    or (first.high.value().is_at_most(second.low.value())
      and first.high.value().is_at_most(first.low.value())
      and second.high.value().is_at_most(second.low.value()))
}

// Returns how many placings it takes to show the top changes.
fn shown_count(placings: [Placing], top: Int) -> Int {
  claim result == placings.size
    or (0 <= result < placings.size and changes_in(placings[..result]) >= top)

  var shown = 0
  for at, placing in placings {
    if shown >= top { return at }
    shown += placing.entry.changes.size
  }

  placings.size
}

spec fn changes_in(placings: [Placing]) -> Int {
  placings.sum(placing => placing.entry.changes.size)
}

// Returns placings that have to be exact before the first few are known to be in order. Counting
// those may show that others have to be too.
fn find_doubtful(placings: [Placing], shown: Int) -> List<Int> {
  proved require fraction.is_sorted(placings, least_miss)
  claim if result.is_empty() { is_in_order(placings, shown) }

  proof ratio.always_in_order()
  List.filled_by(placings.size, at => at).filter(at => is_doubtful(placings, shown, at))
}

// A placing that isn't exact is in doubt if it's shown and may be no nearer than the next. It's
// also in doubt if it may be as near as a shown one before it, however near that turns out to be.
fn is_doubtful(placings: [Placing], shown: Int, at: Int) -> Bool {
  miss = placings[at].trial.miss
  before = min(at, shown) - 1
  not miss.is_exact()
    and ((at < shown and at + 1 < placings.size and not miss.is_below(placings[at + 1].trial.miss))
      or (before >= 0 and miss.low.compare(placings[before].trial.miss.low) <= 0))
}

// One change, or with none the game as it is, on its way to a place in the ranking.
type Contestant { numbered: Numbered?, trial: Trial }

// Returns the top changes and the game as it is, the nearest first.
pub fn top_ratings(placings: [Placing], top: Int) -> List<Rating> {
  var all = placings.flat_map(contestants)
  all.sort_with(comes_before)

  var ratings = List<Rating>(), shown = 0
  for Contestant { numbered, trial } in take all {
    if numbered is not none {
      if shown == top { continue }
      shown += 1
    }

    ratings.push(Rating { change: numbered?.change, trial })
  }

  ratings
}

fn contestants(placing: Placing) -> List<Contestant> {
  Placing { entry, trial } = placing
  if entry.changes.is_empty() { return [Contestant { numbered: none, trial }] }
  entry.changes.map(numbered => Contestant { numbered, trial })
}

// Once the top placings are in order, their least misses give that order, and are equal only in a
// true tie. The game as it is wins a tie, and otherwise the earlier candidate does.
fn comes_before(one: Contestant, other: Contestant) -> Bool {
  by_miss = one.trial.miss.low.compare(other.trial.miss.low)
  if by_miss != 0 { return by_miss < 0 }

  theirs = other.numbered else return false
  ours = one.numbered else return true
  ours.number < theirs.number
}
