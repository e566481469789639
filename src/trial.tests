import ./setups { rules_for }

// A look at the trial multiplies whole counts together, so a late one costs far more than a turn.
// In these games the unfinished share shrinks quickly, slowly or not at all.
test "counting twice as far takes only a few more looks" {
  faces = each("face gather a\nface gather a\nface gather a", "face gather a\nface rest", "")
  rules = rules_for("pile a 1\nstorm rain 1\nface rest\n{faces}")
  var ledger = Ledger.open(rules, :random, 2000), late_looks = 0
  while not ledger.is_complete() {
    narrow(edit ledger)
    late_looks += Int(ledger.tallies.size > 1000)
  }

  expect late_looks <= 50
}
