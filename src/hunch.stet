// Guesses a game's chance by playing it a few times. Changes are counted in the order of their
// guesses, so a bad one only costs time. No guess is printed, or decides a change's place.
import random
import ./board { Board }
import ./game { Face }
import ./habits { Habit }
import ./packing { State }

const games_per_habit = 100

// Returns a percentage.
pub fn win_chance(board: Board, faces: [Face], habits: [Habit], turns: Int) -> F64 {
  var wins = 0, picks = List<State>()
  for habit in habits {
    for seed in 0..games_per_habit {
      var rng = random.new(seed), state = board.start
      for _ in 0..turns {
        for decision in faces[rng.below(faces.size)].decisions {
          if board.status(state) is not :playing { break }
          habit.choose(board, state, decision, edit picks)
          state = picks[rng.below(picks.size)]
        }

        if board.status(state) is not :playing { break }
      }

      wins += Int(board.status(state) is :won)
    }
  }

  100.0 * F64(wins) / F64(games_per_habit * habits.size)
}
