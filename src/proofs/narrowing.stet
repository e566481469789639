// Lemmas for the proof that each turn narrows what a ledger may end with.
part of ledger

pub proof fn narrows_twice(first: Ledger, second: Ledger, third: Ledger) {
  require second.narrows(first), third.narrows(second)
  claim third.narrows(first)
}

// A turn multiplies every count by ways, and then wins or loses some that were unfinished.
proof fn one_turn_narrows(before: Ledger, after: Ledger, ways: Int) {
  spec (was, now) = (before.figures(), after.figures())
  spec going = before.unfinished_share().top

  require (after.habit, after.turns, after.positions)
    == (before.habit, before.turns, before.positions)
  require before.tallies.is_prefix_of(after.tallies), after.tallies.size == before.tallies.size + 1
  require ways > 0, now.win.bottom == was.win.bottom * ways
  require now.win.top >= was.win.top * ways, now.loss.top >= was.loss.top * ways
  require now.length.top == (was.length.top + going) * ways

  claim after.narrows(before)

  left = after.turns - (after.tallies.size - 1)
  still_going = after.unfinished_share().top
  prove now.win.top + now.loss.top + still_going
    == was.win.top * ways + was.loss.top * ways + going * ways
  prove still_going * left <= going * ways * left
  prove every end: Figures {
    if after.may_end_with(end) { before.may_end_with(end) }
  } by {
    grows_less(was.win, going, now.win, still_going * min(left, 1), ways, end.win)
    grows_less(was.loss, going, now.loss, still_going * min(left, 1), ways, end.loss)
    grows_less(was.length, going * (left + 1), now.length, still_going * left, ways, end.length)
  }
}

proof fn grows_less(was: Ratio, most: Int, now: Ratio, most_now: Int, ways: Int, end: Ratio) {
  require ways > 0, most >= 0, now.bottom == was.bottom * ways
  require was.top * ways <= now.top, now.top + most_now <= (was.top + most) * ways
  require may_grow_to(now, most_now, end)
  claim may_grow_to(was, most, end)
}
