// What the report says about one habit.
//
// Late turns cost the most to count and matter the least. So counting stops once the games that are
// still going are too few to change anything that's printed, however they end.
part proofs/stopping

import ./fraction { Fraction }
import ./habits { Habit }
import ./ledger { Ledger }
import ./ratio { Ratio }

pub data Forecast {
  habit: Habit,
  win: Text,
  loss: Text,
  unfinished: Text,
  is_cut_short: Bool,  // Whether any game is unfinished after the last turn.
  positions: u64,
  average_turns: Text,
  quickest_win: Int?,
  half_over_by: Int?,
  nine_in_ten_over_by: Int?,
}

// Adds as many turns to the ledger as it takes.
pub fn Forecast.settle(edit ledger: Ledger) -> Forecast {
  claim Forecast.if_settled(ledger, (old ledger).some_game_lasts()) == result

  some_game_lasts = ledger.some_game_lasts()
  loop {
    if Forecast.if_settled(ledger, some_game_lasts) is some(forecast) { return forecast }
    ledger.add_turn()
  }
}

// A report that stops early is the one that counting to the last turn gives, whatever those turns
// bring. Ledger.complete claims that it makes such an end. That Ledger.some_game_lasts is right
// about it is only tested.
pub proof fn stopping_early_changes_nothing(early: Ledger, some_game_lasts: Bool, end: Ledger) {
  require not early.is_complete(), end.narrows(early), end.is_complete()
  require some_game_lasts == (end.unfinished_share().top > 0)
  claim if Forecast.if_settled(early, some_game_lasts) is some(forecast) {
    forecast.win == end.win_chance().low.percent()
      and forecast.loss == end.loss_chance().low.percent()
      and forecast.unfinished == end.last().unfinished_chance().percent()
      and forecast.is_cut_short == (end.unfinished_share().top > 0)
      and forecast.positions == end.positions
      and forecast.average_turns == end.average_turns().low.decimal(1)
      and forecast.quickest_win == end.quickest_win()
      and forecast.half_over_by == end.first_turn_over(50)
      and forecast.nine_in_ten_over_by == end.first_turn_over(90)
  }

  if Forecast.if_settled(early, some_game_lasts) is not none {
    same_figures(early, end)
    same_turns(early, end)
    if some_game_lasts { still_tiny(early, end) }
  }
}

fn Forecast.if_settled(ledger: Ledger, some_game_lasts: Bool) -> Forecast? {
  // It stops early only when fewer than one game in 20,000 is left, and one has already been won.
  claim if result is not none and not ledger.is_complete() {
    is_tiny(ledger.unfinished_share()) and ledger.figures().win.top > 0
  }

  // The unfinished share only shrinks, so a tiny one is final unless it shrinks to nothing.
  var unfinished = ledger.last().unfinished_chance().percentage()
  if not ledger.is_complete() {
    if not unfinished.is_tiny() { return none }
    if not some_game_lasts { unfinished = Fraction.of(0, 1).percentage() }
  }

  // Nine games in ten have ended by now. If none was won but one still could be, win has no text.
  Forecast {
    habit: ledger.habit,
    win: try ledger.win_chance().percent(),
    loss: try ledger.loss_chance().percent(),
    unfinished: unfinished.text(),
    is_cut_short: not unfinished.is_zero,
    positions: ledger.positions else panic("a forecast's ledger counts its positions"),
    average_turns: try ledger.average_turns().decimal(1),
    quickest_win: ledger.quickest_win(),
    half_over_by: ledger.over_by(50),
    nine_in_ten_over_by: ledger.over_by(90),
  }
}

spec fn is_tiny(share: Ratio) -> Bool { 0 < 20_000 * share.top < share.bottom }
