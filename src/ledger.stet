// The exact count of won, lost and unfinished outcomes after each turn.
import big { Nat }
import ./counts { Counts }
import ./graph { Graph }
import ./habits { Habit }
import ./turn { Rules }

// An outcome is one way for all the turns so far to go, and each is as likely as any other. A game
// that has ended goes on being counted, once for each way that the later turns could have gone.
//
// The four numbers are worked out separately, so a slip in any count breaks the sum.
pub data Tally { won: Nat, lost: Nat, unfinished: Nat, whole: Nat }
  where won.add(lost).add(unfinished) == whole

// tallies has one for the start, and one for each turn until the last or until every game has
// ended.
pub data Ledger { tallies: List<Tally>, positions: Int } where tallies.size > 0

pub fn Ledger.count(rules: Rules, habit: Habit, turns: Size) -> Ledger {
  moves = Graph.explore(rules, habit, turns)
  ways = Nat.from_u64(moves.ways_per_turn)
  one = Nat.from_u64(1)

  var tallies: List<Tally> = [
    Tally { won: Nat.zero(), lost: Nat.zero(), unfinished: one, whole: one },
  ]
  var before = Counts.start(), after = Counts.start()
  for turn in 1..=turns {
    last = tallies[turn - 1]
    if last.unfinished.is_zero() { break }

    whole = last.whole.mul(ways)
    flow = after.follow(before, moves, turn, whole)
    swap(edit before, edit after)

    won = last.won.mul(ways).add(flow.won)
    lost = last.lost.mul(ways).add(flow.lost)
    tallies.push(Tally { won, lost, unfinished: flow.unfinished, whole })
  }

  Ledger { tallies, positions: moves.reached_by(turns) }
}

pub fn Ledger.last(self) -> read Tally { @tallies[@tallies.size - 1] }
