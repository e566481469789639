// What the report says about one habit.
//
// Late turns cost the most to count and matter the least. So counting stops once the games that are
// still going are too few to change anything that's printed, however they end.
part proofs/stopping

import ./habits { Habit }
import ./ledger { Ledger }
import ./packing { State }
import ./ratio { Ratio }
import ./turn { Move, Rules, Scratch }

pub data Forecast {
  habit: Habit,
  win: Text,
  loss: Text,
  unfinished: Text,
  is_cut_short: Bool,  // Whether any game is unfinished after the last turn.
  positions: u64,
  average_turns: Text,
  quickest_win: Int?,
  half_over_by: Int?,
  nine_in_ten_over_by: Int?,
}

// Adds as many turns to the ledger as it takes.
pub fn Forecast.settle(rules: Rules, edit ledger: Ledger) -> Forecast {
  claim Forecast.if_settled(ledger, slowest_game_lasts(rules, ledger.habit, ledger.turns)) == result

  is_sure_to_last = slowest_game_lasts(rules, ledger.habit, ledger.turns)
  loop {
    if Forecast.if_settled(ledger, is_sure_to_last) is some(forecast) { return forecast }
    ledger.add_turn()
  }
}

// A report that stops early is the one that counting to the last turn gives, whatever those turns
// bring. Ledger.complete claims that it makes such an end. That some game does last, when the
// slowest game says so, is only tested.
pub proof fn stopping_early_changes_nothing(early: Ledger, is_sure_to_last: Bool, end: Ledger) {
  require not early.is_complete(), end.narrows(early), end.is_complete()
  require not is_sure_to_last or end.unfinished_share().top > 0
  claim if Forecast.if_settled(early, is_sure_to_last) is some(forecast) {
    forecast.win == end.win_chance().low.percent()
      and forecast.loss == end.loss_chance().low.percent()
      and forecast.unfinished == end.last().unfinished_chance().percent()
      and forecast.is_cut_short
      and forecast.positions == end.positions
      and forecast.average_turns == end.average_turns().low.decimal(1)
      and forecast.quickest_win == end.quickest_win()
      and forecast.half_over_by == end.first_turn_over(50)
      and forecast.nine_in_ten_over_by == end.first_turn_over(90)
  }

  if Forecast.if_settled(early, is_sure_to_last) is not none {
    same_figures(early, end)
    same_turns(early, end)
    still_tiny(early, end)
  }
}

fn Forecast.if_settled(ledger: Ledger, is_sure_to_last: Bool) -> Forecast? {
  // It stops early only when fewer than one game in 20,000 is left, and one has already been won.
  claim if result is not none and not ledger.is_complete() {
    is_sure_to_last and is_tiny(ledger.unfinished_share()) and ledger.figures().win.top > 0
  }

  // The unfinished share only shrinks, so a tiny one is final unless it shrinks to nothing.
  unfinished = ledger.last().unfinished_chance().percentage()
  if not ledger.is_complete() and not (is_sure_to_last and unfinished.is_tiny()) { return none }

  // Nine games in ten have ended by now. If none was won but one still could be, win has no text.
  Forecast {
    habit: ledger.habit,
    win: try ledger.win_chance().percent(),
    loss: try ledger.loss_chance().percent(),
    unfinished: unfinished.text(),
    is_cut_short: not ledger.last().unfinished.is_zero(),
    positions: ledger.positions else panic("a forecast's ledger counts its positions"),
    average_turns: try ledger.average_turns().decimal(1),
    quickest_win: ledger.quickest_win(),
    half_over_by: ledger.over_by(50),
    nine_in_ten_over_by: ledger.over_by(90),
  }
}

spec fn is_tiny(share: Ratio) -> Bool { 0 < 20_000 * share.top < share.bottom }

// Plays the game in which each turn leaves the most to do. If it's unfinished after the last turn,
// then that can happen. If it isn't, another game might be.
fn slowest_game_lasts(rules: Rules, habit: Habit, turns: Int) -> Bool {
  board = rules.board
  var state = board.start, seen = Set<State>(), moves = List<Move>(), scratch = Scratch.new()
  for _ in 0..turns {
    if seen.has(state) { break }  // It can go around that circle for ever.
    seen.add(state)

    rules.play(habit, state, edit moves, edit scratch)
    moves.retain(move => board.status(move.state) is :playing)
    slowest = moves.max_by(
      move => (
        board.storms.sum(storm => storm.get(move.state)),
        board.jobs.sum(job => job.get(move.state)),
      )
    ) else return false
    state = slowest.state
  }

  true
}
