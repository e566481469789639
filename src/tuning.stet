// Ranks the changes against a goal.
import ./board { TooManyTracks }
import ./changes { Suggestion }
import ./contenders
import ./game { Game }
import ./goal { Goal }
import ./ledger { Ledger }
import ./ordering { Rating }
import ./placing { Entry, Numbered, Placing }
import ./symmetry
import ./turn { Rules }

// The nearest rating comes first. The game as it is wins a tie, and is there even if it's below the
// top changes.
pub data Ranking {
  ratings: List<Rating>,
  too_large: List<Suggestion>,  // These would take the board past one word, so they weren't tried.
}

// as_it_is has the original's ledgers, for the goal's habits.
pub fn rank(original: Game, take as_it_is: List<Ledger>, goal: Goal) -> Ranking {
  unchanged = Placing {
    entry: Entry { rules: Rules.new(original), changes: [] },
    trial: goal.settle(as_it_is),
  }

  candidates = changes.candidates(original, goal.sets)
  twins = symmetry.find_twins(original, candidates.map(candidate => candidate.game))
  var entries = Map<Int, Entry>(), too_large = List<Suggestion>()
  for number, candidate in candidates {
    // These are left out only now, since two others may be found to be twins by way of one.
    if not goal.keep.allows(candidate.suggestion.change) { continue }

    edit entry = entries.get_or_insert_by(twins[number], () => {
      Entry { rules: Rules.new(candidate.game), changes: [] }
    }) catch TooManyTracks(_) {
      too_large.push(candidate.suggestion)
      continue
    }

    entry.changes.push(Numbered { number, change: candidate.suggestion })
  }

  var placings =
    contenders.find(contenders.likeliest_first(entries.values(), goal), unchanged, goal)
  placings.push(unchanged)
  ordering.put_top_in_order(edit placings, goal)
  Ranking { ratings: ordering.top_ratings(placings, goal.top), too_large }
}
