// Makes the ranking's first change, again and again, until the game is good enough.
import ./changes { Suggestion }
import ./fraction { Fraction }
import ./game { Game }
import ./ledger { Ledger }
import ./limits { Keep }
import ./trial { Trial }
import ./tuning { Goal, Row }
import ./turn { Rules }

pub table Ending  | words: Str {
  close_enough    | "close enough"
  no_steps_left   | "no steps left"
  no_change_helps | "no change helps"
}

pub data Plan {
  rows: List<Row>,              // The game as it was, and then as it is after each step.
  too_large: List<Suggestion>,  // What any step's ranking couldn't try, each once.
  game: Game,                   // What all the steps make.
  ending: Ending,
}

// as_it_is has the original's ledgers, for the goal's habits. The goal's top is ignored.
pub fn make(original: Game, take as_it_is: List<Ledger>, goal: Goal, most_steps: Int) -> Plan {
  best_only = Goal { ..goal, top: 1 }
  var game = original, ledgers = as_it_is, step: Suggestion? = none
  var rows = List<Row>(), too_large = List<Suggestion>()
  loop {
    Standing { trial, is_too_long, is_close_enough } = Standing.of(edit ledgers, goal)
    rows.push(Row { change: step, trial })
    if is_close_enough { return Plan { rows, too_large, ending: :close_enough, game } }
    if rows.size > most_steps {
      return Plan { rows, too_large, ending: :no_steps_left, game }
    }

    ranking = tuning.rank(game, ledgers, best_only)
    for untried in ranking.too_large {
      if not too_large.any(listed => listed.words == untried.words) { too_large.push(untried) }
    }

    best = next_step(ranking.rows, is_too_long)
      else return Plan { rows, too_large, ending: :no_change_helps, game }
    changed = after(game, best, goal.keep)
    ledgers = goal.open_ledgers(Rules.new(changed))
    game = changed
    step = best
  }
}

// How a game measures up to the goal.
type Standing { trial: Trial, is_too_long: Bool, is_close_enough: Bool }

fn Standing.of(edit ledgers: [Ledger], goal: Goal) -> Standing {
  target = goal.chance()
  is_too_long =
    goal.longest is some(longest) and not trial.is_at_most(edit ledgers, target, :length, longest)
  is_close_enough =
    not is_too_long and trial.is_at_most(edit ledgers, target, :miss, Fraction.of(1, 100))
  Standing { trial: Trial.settle_alone(edit ledgers, target), is_too_long, is_close_enough }
}

// The game as it stands wins a tie, so a change is above it only if it's strictly nearer.
fn next_step(ranked: [Row], is_too_long: Bool) -> Suggestion? {
  if is_too_long {
    ranked.first_where(row => row.change is not none)?.change
  } else {
    ranked[0].change
  }
}

// The ranking only names the step. Its game is taken from those that we have the objects for.
fn after(game: Game, step: Suggestion, keep: Keep) -> Game {
  for candidate in changes.candidates(game) {
    change = candidate.suggestion.change
    if change == step.change and keep.allows(change) { return candidate.game }
  }

  panic("only changes that are allowed are ranked")
}
