// The exact count of won, lost and unfinished outcomes after each turn.
part proofs/narrowing

import big { Nat }
import ./bounds { Bounds }
import ./counts { Counts }
import ./exploring { Positions }
import ./fraction { Fraction }
import ./graph { Graph }
import ./habits { Habit }
import ./interleaving { Interleaving }
import ./lasting
import ./ratio { Ratio }
import ./turn { Rules }
import ./weather { Weather }

// An outcome is one way for all the turns so far to go, and each is as likely as any other. A game
// that has ended goes on being counted, once for each way that the later turns could have gone.
//
// The four numbers are worked out separately, so a slip in any count breaks the sum.
pub data Tally { won: Nat, lost: Nat, unfinished: Nat, whole: Nat }
  where won.add(lost).add(unfinished) == whole and not whole.is_zero()

pub fn Tally.unfinished_chance(self) -> Fraction { Fraction { top: @unfinished, bottom: @whole } }

// The turns are counted one at a time, so that a caller can stop as soon as it knows enough.
pub type Ledger {
  pub readonly habit: Habit,
  pub readonly turns: Int,            // How many turns a game may take.
  pub readonly positions: u64?,       // How many unfinished positions those turns can reach.
  pub readonly tallies: List<Tally>,  // One for the start, and one for each turn so far.
  turns_taken: Nat,                   // The turns that all of the last tally's outcomes have had.
  ways_per_turn: Nat,
  weather: Weather,
  graph: Graph,
  counts: Counts,
  interleaving: Interleaving,
} where 0 <= tallies.size - 1 <= turns

// The chances of a win and a loss, and the average length.
pub spec data Figures { win: Ratio, loss: Ratio, length: Ratio }

// What the turns so far come to. In a complete ledger, these are the game's true figures.
pub spec fn Ledger.figures(self) -> Figures {
  last = @tallies[@tallies.size - 1]
  Figures {
    win: Ratio { top: last.won.value(), bottom: last.whole.value() },
    loss: Ratio { top: last.lost.value(), bottom: last.whole.value() },
    length: Ratio { top: @turns_taken.value(), bottom: last.whole.value() },
  }
}

// Whether the games that are still going could bring the figures to these.
pub spec fn Ledger.may_end_with(self, end: Figures) -> Bool {
  (now, going) = (@figures(), @tallies[@tallies.size - 1].unfinished.value())
  turns_left = @turns - (@tallies.size - 1)
  may_grow_to(now.win, going * min(turns_left, 1), end.win)
    and may_grow_to(now.loss, going * min(turns_left, 1), end.loss)
    and may_grow_to(now.length, going * turns_left, end.length)
}

spec fn may_grow_to(now: Ratio, most: Int, end: Ratio) -> Bool {
  now.is_at_most(end) and most >= 0 and end.is_at_most(Ratio { ..now, top: now.top + most })
}

// Whether this ledger can be the earlier one with more turns. They've only narrowed what may be.
pub spec fn Ledger.narrows(self, earlier: Ledger) -> Bool {
  (@habit, @turns, @positions) == (earlier.habit, earlier.turns, earlier.positions)
    and earlier.tallies.is_prefix_of(@tallies)
    and @unfinished_share().is_at_most(earlier.unfinished_share())
    and every end: Figures {
      if @may_end_with(end) { earlier.may_end_with(end) }
    }
}

pub spec fn Ledger.unfinished_share(self) -> Ratio {
  last = @tallies[@tallies.size - 1]
  Ratio { top: last.unfinished.value(), bottom: last.whole.value() }
}

pub fn Ledger.open(
  rules: Rules,
  habit: Habit,
  turns: Int,
  positions: Positions = :counted,
) -> Ledger {
  (storms, row_rules) = weather.set_apart(rules, habit)
  Ledger.under(storms, row_rules, habit, turns, positions)
}

// The rules leave out the weather's storm faces.
fn Ledger.under(
  storms: Weather,
  rules: Rules,
  habit: Habit,
  turns: Int,
  positions: Positions,
) -> Ledger {
  survey = exploring.explore(rules, habit, storms, turns, positions)
  (unit, found) = (survey.unit, survey.positions)
  graph = Graph.new(survey, rules.ways_per_turn())
  storm_ways = storms.gusts.sum(gust => gust.ways / unit)
  counts = Counts.start(graph, storms)
  one = Nat.from_u64(1)
  Ledger {
    habit,
    turns,
    positions: found,
    tallies: [Tally { won: Nat.zero(), lost: Nat.zero(), unfinished: one, whole: one }],
    turns_taken: Nat.zero(),
    ways_per_turn: Nat.from_u64(u64(graph.ways_per_turn + storm_ways)),
    interleaving: Interleaving.new(storms, unit, graph, counts.census),
    weather: storms,
    graph,
    counts,
  }
}

// Returns a complete ledger.
pub fn Ledger.count(rules: Rules, habit: Habit, turns: Int) -> Ledger {
  var ledger = Ledger.open(rules, habit, turns)
  ledger.complete()
  ledger
}

// Returns a complete ledger for printing. Setting storms apart leaves every chance as it was, but
// can change the number of ways that a turn is split into, and so the counts.
pub fn Ledger.count_in_plain_weather(rules: Rules, habit: Habit, turns: Int) -> Ledger {
  var ledger = Ledger.under(Weather.plain(), rules, habit, turns, :counted)
  ledger.complete()
  ledger
}

// Whether the last turn has been counted, or every game has ended.
pub fn Ledger.is_complete(self) -> Bool { @turns_left() == 0 or @last().unfinished.is_zero() }

pub fn Ledger.complete(edit self) {
  claim @is_complete() and @narrows(old self)

  while not @is_complete() { @add_turn() }
}

pub fn Ledger.add_turn(edit self) {
  require not @is_complete()
  claim @narrows(old self) and @tallies.size == (old @tallies).size + 1

  last = @last()
  whole = last.whole.mul(@ways_per_turn)
  won = last.won.mul(@ways_per_turn).add(@interleaving.winning())
  lost = last.lost.mul(@ways_per_turn).add(@interleaving.losing())
  @turns_taken = @turns_taken.add(last.unfinished).mul(@ways_per_turn)

  @counts.add_turn(@graph)
  @interleaving.add_turn(@counts.census)

  // allow(slow-guard): this is the check of every turn's sum, and costs little beside the turn.
  @tallies.push(Tally { won, lost, unfinished: @interleaving.unfinished(), whole })
  proof one_turn_narrows(old self, self, @ways_per_turn.value())
}

// Roughly how many words the next turn has to add up.
pub fn Ledger.effort(self) -> Int { @counts.effort(@graph) }

// If there's none, no game is won by the last turn. If there's one, a storm may yet come first.
pub fn Ledger.has_winning_move(self) -> Bool { @graph.has_winning_move() }

// Whether any game is unfinished after the last turn, however few turns have been counted.
pub fn Ledger.some_game_lasts(self) -> Bool {
  most = lasting.most_turns(@graph, @weather) else return true
  most >= @turns
}

pub fn Ledger.last(self) -> read Tally { @tallies[@tallies.size - 1] }

fn Ledger.turns_left(self) -> Int { @turns - (@tallies.size - 1) }

// These three are for all the turns, counted or not. In a complete ledger their ends meet.
pub fn Ledger.win_chance(self) -> Bounds {
  claim every end: Figures {
    if @may_end_with(end) { result.holds(end.win) }
  }

  claim result.low.value() == @figures().win
    and if @is_complete() { result.high.value() == @figures().win }

  @bounds(@last().won, min(@turns_left(), 1))
}

pub fn Ledger.loss_chance(self) -> Bounds {
  claim every end: Figures {
    if @may_end_with(end) { result.holds(end.loss) }
  }

  claim result.low.value() == @figures().loss
    and if @is_complete() { result.high.value() == @figures().loss }

  @bounds(@last().lost, min(@turns_left(), 1))
}

// A game that's unfinished at the end counts for the turns that it has had.
pub fn Ledger.average_turns(self) -> Bounds {
  claim every end: Figures {
    if @may_end_with(end) { result.holds(end.length) }
  }

  claim result.low.value() == @figures().length
    and if @is_complete() { result.high.value() == @figures().length }

  @bounds(@turns_taken, @turns_left())
}

// Bounds a total to which each outcome that's unfinished now can add at most so much.
fn Ledger.bounds(self, so_far: Nat, most_each: Int) -> Bounds {
  last = @last()
  most = so_far.add(last.unfinished.mul(Nat.from_u64(u64(most_each))))
  Bounds {
    low: Fraction { top: so_far, bottom: last.whole },
    high: Fraction { top: most, bottom: last.whole },
  }
}

pub fn Ledger.quickest_win(self) -> Int? {
  claim result == @tallies.find_where(tally => tally.won.value() > 0)

  @tallies.find_where(tally => not tally.won.is_zero())
}

// Returns the first turn after which at least this many games in a hundred have ended.
pub fn Ledger.over_by(self, percent: Int) -> Int? {
  claim result == @first_turn_over(percent)

  still_going = Fraction.of(100 - percent, 100)
  @tallies.find_where(tally => tally.unfinished_chance().compare(still_going) <= 0)
}

pub spec fn Ledger.first_turn_over(self, percent: Int) -> Int? {
  @tallies.find_where(
    tally => 100 * tally.unfinished.value() <= (100 - percent) * tally.whole.value()
  )
}
