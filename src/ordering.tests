import ./bounds { Bounds }
import ./fraction { Fraction }
import ./placing { Entry }
import ./samples { coin_race }
import ./setups { rules_for }

// Left as it is, it would be taken for a tie, and might come first.
test "a miss whose bounds only touch an exact one's is in doubt" {
  rules = rules_for(coin_race)
  placings = [1, 2].map(high => {
    miss = Bounds { low: Fraction.of(1, 9), high: Fraction.of(high, 9) }
    trial = Trial { by_habit: [], chance: miss, miss, turns: miss }
    Placing { entry: Entry { rules, changes: [] }, trial }
  })

  expect find_doubtful(placings, 1) == [1]
}
