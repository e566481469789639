// Lemmas for the proof that a report which stops early is the one that every turn would give.
part of forecast

proof fn same_figures(early: Ledger, end: Ledger) {
  require end.narrows(early), end.is_complete()
  claim if early.win_chance().percent() is some(text) { text == end.win_chance().low.percent() }
  claim if early.loss_chance().percent() is some(text) { text == end.loss_chance().low.percent() }
  claim if early.average_turns().decimal(1) is some(text) {
    text == end.average_turns().low.decimal(1)
  }

  prove end.may_end_with(end.figures()) and early.may_end_with(end.figures())
}

proof fn same_turns(early: Ledger, end: Ledger) {
  require early.tallies.is_prefix_of(end.tallies)
  require is_tiny(early.unfinished_share()), early.figures().win.top > 0
  claim end.quickest_win() == early.quickest_win()
  claim end.first_turn_over(50) == early.first_turn_over(50)
    and end.first_turn_over(90) == early.first_turn_over(90)

  now = early.tallies[early.tallies.size - 1]
  prove 100 * now.unfinished.value() <= 10 * now.whole.value() and now.won.value() > 0
}

proof fn still_tiny(early: Ledger, end: Ledger) {
  require end.unfinished_share().is_at_most(early.unfinished_share())
  require is_tiny(early.unfinished_share()), end.unfinished_share().top > 0
  claim end.last().unfinished_chance().percentage() == early.last().unfinished_chance().percentage()

  (was, now) = (early.last().unfinished_chance(), end.last().unfinished_chance())
  ratio.rounding_keeps_order(now.value(), was.value(), 10_000)
  now.percentage().hundredths.equals_by_value(was.percentage().hundredths)
}
