// How children choose. A child is shown the board and the decision at hand, and never the die, the
// turn's number or the counts, so there's no way for a later roll to reach a choice.
import ./board { Board }
import ./game { Decision }
import ./packing { State }

pub type Habit = random | greedy | careful

// Fills picks with the states that the child may bring about, each as likely as the others. If no
// choice is open, the board stays as it is.
pub fn Habit.choose(self, board: Board, state: State, decision: Decision, edit picks: List<State>)
    uses nothing {
  claim 0 < picks.size <= max(decision.choices.size, 1)

  // A pick is what one of the choices at hand does to the present position.
  spec open = decision.choices.filter_map(choice => board.after(state, choice))
  claim if open.is_empty() {
    picks == [state]
  } else {
    every pick in picks { open.has(pick) }
  }

  // A random child may pick any of them. The others never pass up a win, and never pick a loss if
  // there's another way.
  claim if self is :random {
    open.is_empty() or picks == open
  } else {
    every pick in picks {
      every other in open { ending(board, pick) >= ending(board, other) }
    }
  }

  picks.clear()
  for choice in decision.choices {
    if board.after(state, choice) is some(next) { picks.push(next) }
  }

  if picks.is_empty() { picks.push(state) }
  if picks.size > 1 and self is not :random { @keep_best(board, state, edit picks) }
}

spec fn ending(board: Board, state: State) -> Int {
  match board.status(state) {
    :won => 1
    :playing => 0
    :lost => -1
  }
}

fn Habit.keep_best(self, board: Board, now: State, edit picks: List<State>) {
  require picks.size > 0
  claim 0 < picks.size <= (old picks).size
  claim every pick in picks { (old picks).has(pick) }
  claim every pick in picks {
    every other in old picks { ending(board, pick) >= ending(board, other) }
  }

  var best = @appeal(board, now, picks[0]), kept = 1
  for at in 1..picks.size {
    invariant every i in at..picks.size { picks[i] == (old picks)[i] }
    invariant every i in 0..kept {
      (old picks).has(picks[i]) and ending(board, picks[i]) == best.0
    }

    invariant every i in 0..at { ending(board, (old picks)[i]) <= best.0 }

    appeal = @appeal(board, now, picks[at])
    if appeal < best { continue }
    if appeal > best { (best, kept) = (appeal, 0) }
    picks[kept] = picks[at]
    kept += 1
  }

  picks.truncate(kept)
}

// How much a child likes going from one position to another. The parts are compared in order, and
// more is better.
type Appeal = (Int, Int, Int, Int, Int)

inline fn Habit.appeal(self, board: Board, now: State, state: State) -> Appeal {
  claim result.0 == ending(board, state)

  match board.status(state) {
    :won => return (1, 0, 0, 0, 0)
    :lost => return (-1, 0, 0, 0, 0)
    :playing => {}
  }

  // For the same amount of work, the sum of squares is less when the jobs are more even.
  // A choice changes few jobs, so these are how much each grows.
  var work = 0, unevenness = 0, changed = (now ^ state) & board.job_mask
  while changed != 0 {
    job = board.field_at(changed.trailing_zeros())
    (before, after) = (job.get(now), job.get(state))
    work += after - before
    unevenness += after * after - before * before
    changed &= ~job.mask
  }

  match self {
    :random => (0, 0, 0, 0, 0)
    :greedy => (0, 0, 0, -work, unevenness)
    :careful => {
      var nearest_storm = Int.max_value(), all_storms = 0
      for storm in board.storms {
        nearest_storm = min(nearest_storm, storm.get(state))
        all_storms += storm.get(state)
      }

      (0, nearest_storm, all_storms, -work, -unevenness)
    }
  }
}
