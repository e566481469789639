// One turn: a roll, and then the decisions on the face that came up.
//
// A turn can go a fixed number of equally likely ways. Each face gets the same share of them, and a
// child who likes several choices equally splits a share evenly. The number is chosen so that every
// such split comes out whole.
part proofs/splitting

import ./board { Board }
import ./game { Decision, Face, Game }
import ./habits { Habit }
import ./packing { State }
import ./symmetry { Symmetry }

pub type Ways = Int where 0 <= it

// So many of a turn's ways lead to this state.
pub data Move { state: State, ways: Ways }

// The ways that a turn can go don't fit in 63 bits. Both the faces and their choices add to them.
pub data TooManyWays {}

pub type Rules {
  pub readonly board: Board,
  pub readonly symmetry: Symmetry,
  pub readonly faces: List<Face>,
  pub readonly ways_per_face: Ways,
}
  claim every face in @faces { splits_evenly(@ways_per_face, face.decisions, 0) }

pub fn Rules.new(game: Game) -> Rules {
  var ways_per_face: Ways = 1
  for at, face in game.faces {
    needed = ways_to_split(face)
    common = common_multiple(ways_per_face, needed)
    proof multiple_splits(needed, common, face.decisions, 0)
    prove every i in 0..at { splits_evenly(common, game.faces[i].decisions, 0) }

    ways_per_face = common
  }

  _ = multiply(ways_per_face, game.faces.size)  // A whole turn's ways have to fit too.
  board = Board.new(game.tracks)
  Rules { board, symmetry: Symmetry.new(game, board.fields()), faces: game.faces, ways_per_face }
}

// Returns the rules for just some of the faces, each with the ways that it has here.
pub fn Rules.keeping(self, is_kept: fn(Face) -> Bool) -> Rules {
  Rules { ..self, faces: @faces.filter(is_kept) }
}

pub fn Rules.ways_per_turn(self) -> Ways { @faces.size * @ways_per_face }

// Returns a number that splits evenly at each decision, however many of its choices are picked.
fn ways_to_split(face: Face) -> Ways {
  claim if succeeds { result > 0 and splits_evenly(result, face.decisions, 0) }

  var ways: Ways = 1
  for at, decision in reverse face.decisions {
    multiple = multiple_of_all_up_to(max(decision.choices.size, 1))
    proof one_more_decision(ways, multiple, face.decisions, at)
    ways = multiply(ways, multiple)
  }

  ways
}

fn multiple_of_all_up_to(most: Size) -> Ways {
  claim if succeeds {
    result > 0 and every picks in 1..most + 1 { result % picks == 0 }
  }

  var multiple: Ways = 1
  for picks in 1..most + 1 { multiple = common_multiple(multiple, picks) }

  multiple
}

fn common_multiple(a: Ways, b: Int) -> Ways {
  require a > 0, b > 0
  claim if succeeds { result > 0 and result % a == 0 and result % b == 0 }

  factor = a.gcd(b)
  multiply(a, b / factor)
}

fn multiply(a: Ways, b: Ways) -> Ways { a.checked_mul(b) else fail TooManyWays {} }

// Lists that are kept from one state to the next, so that a turn doesn't allocate.
pub type Scratch { picks: List<State> = [], before: List<Move> = [], after: List<Move> = [] }

pub fn Scratch.new() -> Scratch { Scratch {} }

// Fills moves with each state that one turn can lead to, and its share of the ways.
pub fn Rules.play(self, habit: Habit, state: State, edit moves: List<Move>, edit scratch: Scratch) {
  // No way is lost or counted twice.
  claim total(moves) == @faces.size * @ways_per_face

  moves.clear()
  for faces_done, face in @faces {
    invariant total(moves) == faces_done * @ways_per_face

    scratch.after.clear()
    scratch.after.push(Move { state, ways: @ways_per_face })
    for at in 0..face.decisions.size {
      invariant total(scratch.after) == @ways_per_face

      swap(edit scratch.before, edit scratch.after)
      decide(@board, habit, face, at, scratch.before, edit scratch.after, edit scratch.picks)
    }

    for done, move in scratch.after {
      invariant total(moves) == faces_done * @ways_per_face + total(scratch.after[..done])

      merge(edit moves, move)
    }
  }
}

// Fills after with where the moves in before lead, once the face's decision number at is made.
fn decide(
  board: Board,
  habit: Habit,
  face: Face,
  at: Size,
  before: [Move],
  edit after: List<Move>,
  edit picks: List<State>,
) {
  proved require at < face.decisions.size and all_split(before, face.decisions, at)
  claim total(after) == total(before) and all_split(after, face.decisions, at + 1)

  proof sums_split(face.decisions, at + 1)
  after.clear()
  for done, move in before {
    invariant total(after) == total(before[..done]) and all_split(after, face.decisions, at + 1)

    if board.status(move.state) is not :playing {
      proof one_split(move.ways, 1, face.decisions, at)
      merge(edit after, move)
      continue
    }

    habit.choose(board, move.state, face.decisions[at], edit picks)
    ways = move.ways / picks.size
    for given, state in picks {
      invariant total(after) == total(before[..done]) + given * ways
      invariant all_split(after, face.decisions, at + 1)

      merge(edit after, Move { state, ways })
    }
  }
}

inline fn merge(edit moves: List<Move>, move: Move) {
  claim total(moves) == total(old moves) + move.ways

  // The ways go to their own state, and to no other.
  claim every state: State {
    ways_to(state, moves)
      == ways_to(state, old moves) + if state == move.state { move.ways } else { 0 }
  }

  if moves.find_where(other => other.state == move.state) is some(at) {
    moves[at].ways += move.ways
  } else {
    moves.push(move)
  }
}

spec fn total(moves: [Move]) -> Int { moves.sum(move => move.ways) }

spec fn ways_to(state: State, moves: [Move]) -> Int {
  moves.sum(move => if move.state == state { move.ways } else { 0 })
}

// However many choices are picked at each decision from this one on, no share has a remainder.
spec fn splits_evenly(ways: Int, decisions: [Decision], from: Int) -> Bool {
  if from < 0 or from >= decisions.size { return true }
  every picks in 1..max(decisions[from].choices.size, 1) + 1 {
    ways % picks == 0 and splits_evenly(ways / picks, decisions, from + 1)
  }
}

spec fn all_split(moves: [Move], decisions: [Decision], from: Int) -> Bool {
  every move in moves { splits_evenly(move.ways, decisions, from) }
}
