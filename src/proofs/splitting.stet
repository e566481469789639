// Lemmas for the proof that splitting a turn's ways never leaves a remainder.
part of turn

proof fn one_split(ways: Int, picks: Int, decisions: [Decision], at: Int) {
  require ways >= 0, 0 <= at < decisions.size, splits_evenly(ways, decisions, at)
  require 1 <= picks <= max(decisions[at].choices.size, 1)
  claim picks * (ways / picks) == ways and splits_evenly(ways / picks, decisions, at + 1)
}

proof fn sum_splits(a: Int, b: Int, decisions: [Decision], from: Int) {
  require a >= 0, b >= 0, splits_evenly(a, decisions, from), splits_evenly(b, decisions, from)
  claim splits_evenly(a + b, decisions, from)
  decreases decisions.size - from

  if 0 <= from < decisions.size {
    prove every picks in 1..max(decisions[from].choices.size, 1) + 1 {
      (a + b) % picks == 0 and splits_evenly((a + b) / picks, decisions, from + 1)
    } by {
      sum_splits(a / picks, b / picks, decisions, from + 1)
    }
  }
}

// Merging two moves gives one that still splits evenly.
proof fn sums_split(decisions: [Decision], from: Int) {
  claim every a: Ways, b: Ways {
    if splits_evenly(a, decisions, from) and splits_evenly(b, decisions, from) {
      splits_evenly(a + b, decisions, from)
    }
  } by {
    sum_splits(a, b, decisions, from)
  }
}

proof fn multiple_splits(ways: Int, multiple: Int, decisions: [Decision], from: Int) {
  require ways > 0, multiple > 0, multiple % ways == 0, splits_evenly(ways, decisions, from)
  claim splits_evenly(multiple, decisions, from)
  decreases multiple

  if multiple > ways {
    multiple_splits(ways, multiple - ways, decisions, from)
    sum_splits(ways, multiple - ways, decisions, from)
  }
}

proof fn one_more_decision(ways: Int, multiple: Int, decisions: [Decision], at: Int) {
  require ways > 0, multiple > 0, 0 <= at < decisions.size, splits_evenly(ways, decisions, at + 1)
  require every picks in 1..max(decisions[at].choices.size, 1) + 1 { multiple % picks == 0 }
  claim splits_evenly(ways * multiple, decisions, at)

  prove every picks in 1..max(decisions[at].choices.size, 1) + 1 {
    (ways * multiple) % picks == 0 and splits_evenly(ways * multiple / picks, decisions, at + 1)
  } by {
    multiple_splits(ways, ways * (multiple / picks), decisions, at + 1)
  }
}
