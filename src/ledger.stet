// The exact count of won, lost and unfinished outcomes after each turn.
import big { Nat }
import ./counts { Counts }
import ./fraction { Fraction }
import ./graph { Graph }
import ./habits { Habit }
import ./turn { Rules }

// An outcome is one way for all the turns so far to go, and each is as likely as any other. A game
// that has ended goes on being counted, once for each way that the later turns could have gone.
//
// The four numbers are worked out separately, so a slip in any count breaks the sum.
pub data Tally { won: Nat, lost: Nat, unfinished: Nat, whole: Nat }
  where won.add(lost).add(unfinished) == whole

pub fn Tally.win_chance(self) -> Fraction { Fraction { top: @won, bottom: @whole } }
pub fn Tally.loss_chance(self) -> Fraction { Fraction { top: @lost, bottom: @whole } }
pub fn Tally.unfinished_chance(self) -> Fraction { Fraction { top: @unfinished, bottom: @whole } }

// tallies has one for the start, and one for each turn until the last or until every game has
// ended.
pub data Ledger { tallies: List<Tally>, positions: Int } where tallies.size > 0

pub fn Ledger.count(rules: Rules, habit: Habit, turns: Int) -> Ledger {
  moves = Graph.explore(rules, habit, turns)
  ways = Nat.from_u64(moves.ways_per_turn)
  one = Nat.from_u64(1)

  var tallies: List<Tally> = [
    Tally { won: Nat.zero(), lost: Nat.zero(), unfinished: one, whole: one },
  ]
  var before = Counts.start(), after = Counts.start()
  for turn in 1..=turns {
    last = tallies[turn - 1]
    if last.unfinished.is_zero() { break }

    whole = last.whole.mul(ways)
    flow = after.follow(before, moves, turn, whole)
    swap(edit before, edit after)

    won = last.won.mul(ways).add(flow.won)
    lost = last.lost.mul(ways).add(flow.lost)
    tallies.push(Tally { won, lost, unfinished: flow.unfinished, whole })
  }

  Ledger { tallies, positions: moves.reached_by(tallies.size - 1) }
}

// How the game goes for children with one habit.
pub data Forecast { habit: Habit, ledger: Ledger }

pub fn forecast(rules: Rules, habits: [Habit], turns: Int) -> List<Forecast> {
  habits.map(habit => Forecast { habit, ledger: Ledger.count(rules, habit, turns) })
}

pub fn Ledger.last(self) -> read Tally { @tallies[@tallies.size - 1] }

pub fn Ledger.quickest_win(self) -> Int? { @tallies.find_where(tally => not tally.won.is_zero()) }

// Returns the first turn after which at least this many games in a hundred have ended.
pub fn Ledger.over_by(self, percent: Int) -> Int? {
  still_going = Fraction.of(100 - percent, 100)
  @tallies.find_where(tally => tally.unfinished_chance().compare(still_going) <= 0)
}

// A game that's unfinished counts for the turns that it has had.
pub fn Ledger.average_turns(self) -> Fraction {
  // Each game that's unfinished before a turn takes that turn. Every whole is the one before it
  // times the first turn's, which brings the sum so far over the same bottom.
  var turns_taken = Nat.zero()
  for tally in @tallies[..@tallies.size - 1] {
    turns_taken = turns_taken.add(tally.unfinished).mul(@tallies[1].whole)
  }

  Fraction { top: turns_taken, bottom: @last().whole }
}
