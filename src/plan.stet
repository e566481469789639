// Makes the ranking's first change, again and again, until the game is good enough.
import ./changes { Suggestion, can_be_set_up, is_made_by, storm_stays_on_die }
import ./fraction { Fraction }
import ./game { Game }
import ./goal { Goal }
import ./ledger { Figures, Ledger }
import ./limits { Keep }
import ./ordering { Rating }
import ./sets { Sets, is_still_even }
import ./trial { Trial }
import ./tuning
import ./turn { Rules }

pub table Ending  | words: Str {
  close_enough    | "close enough"
  no_steps_left   | "no steps left"
  no_change_helps | "no change helps"
}

pub data Plan {
  ratings: List<Rating>,        // The game as it was, and then as it is after each step.
  too_large: List<Suggestion>,  // What any step's ranking couldn't try, each once.
  game: Game,                   // What all the steps make.
  ending: Ending,
}

// as_it_is has the original's ledgers, for the goal's habits. The goal's top is ignored.
pub fn make(original: Game, take as_it_is: List<Ledger>, goal: Goal, most_steps: Int) -> Plan {
  require most_steps > 0

  // We own the same objects throughout, and the game never needs more than those.
  claim if succeeds {
    identical(result.game.owned, original.owned)
      and (identical(result.game, original) or can_be_set_up(result.game.tracks, original.owned))
  }

  claim if succeeds { goal.keep.is_kept(original, result.game) }

  claim if succeeds { storm_stays_on_die(original.faces, result.game.faces) }

  // Piles that began equal stay so.
  claim if succeeds and identical(goal.sets.described, original.tracks) {
    is_still_even(original.tracks, result.game.tracks)
  }

  // There's a rating for the game as it was, and one for each step.
  claim if succeeds {
    match result.ending {
      :close_enough => 1 <= result.ratings.size <= most_steps + 1
      :no_steps_left => result.ratings.size == most_steps + 1
      :no_change_helps => 1 <= result.ratings.size <= most_steps
    }
  }

  best_only = Goal { ..goal, top: 1 }
  var game = original, ledgers = as_it_is, step: Suggestion? = none
  var ratings = List<Rating>(), too_large = List<Suggestion>()
  loop {
    // These hold after every step, and not only the last.
    invariant identical(game.owned, original.owned) and goal.keep.is_kept(original, game)
    invariant identical(game, original) or can_be_set_up(game.tracks, original.owned)
    invariant storm_stays_on_die(original.faces, game.faces)
    invariant if identical(goal.sets.described, original.tracks) {
      is_still_even(original.tracks, game.tracks)
    }

    Standing { trial, is_too_long, is_close_enough } = Standing.of(edit ledgers, goal)
    ratings.push(Rating { change: step, trial })
    if is_close_enough {
      return Plan { ratings, too_large, ending: :close_enough, game }
    }

    if ratings.size > most_steps {
      return Plan { ratings, too_large, ending: :no_steps_left, game }
    }

    ranking = tuning.rank(game, ledgers, best_only)
    for untried in ranking.too_large {
      if not too_large.any(listed => listed.words == untried.words) { too_large.push(untried) }
    }

    best = next_step(ranking.ratings, is_too_long)
      else return Plan { ratings, too_large, ending: :no_change_helps, game }
    changed = after(game, best, goal.keep, goal.sets)
    ledgers = goal.open_ledgers(Rules.new(changed))
    game = changed
    step = best
  }
}

// How a game measures up to the goal.
type Standing { trial: Trial, is_too_long: Bool, is_close_enough: Bool }

fn Standing.of(edit ledgers: [Ledger], goal: Goal) -> Standing {
  // However the games that are still going end, these are true of the figures before rounding.
  claim every ends: List<Figures> {
    if trial.may_end_with(ledgers, ends) {
      miss = trial.true_miss(ends, goal.chance())
      result.trial.holds(ends, goal.chance())
        and result.is_too_long
          == (goal.longest is some(most) and most.value().is_below(trial.true_length(ends)))
        and result.is_close_enough == (100 * miss.top <= miss.bottom and not result.is_too_long)
    }
  }

  target = goal.chance()
  is_too_long =
    goal.longest is some(longest) and not trial.is_at_most(edit ledgers, target, :length, longest)
  is_close_enough =
    not is_too_long and trial.is_at_most(edit ledgers, target, :miss, Fraction.of(1, 100))
  Standing { trial: Trial.settle_alone(edit ledgers, target), is_too_long, is_close_enough }
}

// The game as it stands wins a tie, so a change is above it only if it's strictly nearer.
fn next_step(ranked: [Rating], is_too_long: Bool) -> Suggestion? {
  if is_too_long {
    ranked.first_where(rating => rating.change is not none)?.change
  } else {
    ranked[0].change
  }
}

// The ranking only names the step. Its game is taken from those that we have the objects for.
fn after(game: Game, step: Suggestion, keep: Keep, sets: Sets) -> Game {
  claim is_made_by(step.change, game, result) and keep.is_kept(game, result)
  claim identical(result.owned, game.owned) and can_be_set_up(result.tracks, game.owned)
  claim storm_stays_on_die(game.faces, result.faces)
  claim if is_still_even(sets.described, game.tracks) {
    is_still_even(sets.described, result.tracks)
  }

  for candidate in changes.candidates(game, sets) {
    change = candidate.suggestion.change
    if change == step.change and keep.allows(change) { return candidate.game }
  }

  panic("only changes that are allowed are ranked")
}
