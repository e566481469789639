// One turn: a roll, and then the decisions on the face that came up.
//
// A turn can go a fixed number of equally likely ways. Each face gets the same share of them, and a
// child who likes several choices equally splits a share evenly. The number is chosen so that every
// such split comes out whole.
import ./board { Board }
import ./game { Decision, Face, Game }
import ./habits { Habit }
import ./packing { State }

// So many of a turn's ways lead to this state.
pub data Move { state: State, ways: u32 }

// The ways that a turn can go don't fit in 32 bits.
pub data TooManyChoices {}

pub type Rules { pub readonly board: Board, faces: List<Face>, pub readonly ways_per_face: u32 }

pub fn Rules.new(game: Game) -> Rules {
  var ways_per_face: u32 = 1
  for face in game.faces {
    ways_per_face = common_multiple(ways_per_face, ways_to_split(face))
  }

  _ = multiply(ways_per_face, game.faces.size)

  Rules { board: Board.new(game.tracks), faces: game.faces, ways_per_face }
}

pub fn Rules.ways_per_turn(self) -> u32 { u32(@faces.size * @ways_per_face) }

// Returns a number that splits evenly at each decision, however many of its choices are picked.
fn ways_to_split(face: Face) -> u32 {
  var ways: u32 = 1
  for decision in face.decisions {
    var multiple: u32 = 1
    for picks in 2..=decision.choices.size { multiple = common_multiple(multiple, picks) }
    ways = multiply(ways, multiple)
  }

  ways
}

fn common_multiple(a: u32, b: Int) -> u32 { multiply(a, b / Int(a).gcd(b)) }

fn multiply(a: u32, b: Int) -> u32 { u32.of(i128(a) * b) else fail TooManyChoices {} }

// Lists that are kept from one state to the next, so that a turn doesn't allocate.
pub type Scratch { picks: List<State> = [], before: List<Move> = [], after: List<Move> = [] }

pub fn Scratch.new() -> Scratch { Scratch {} }

// Fills moves with each state that one turn can lead to, and its share of the ways.
pub fn Rules.play(self, habit: Habit, state: State, edit moves: List<Move>, edit scratch: Scratch) {
  moves.clear()
  for face in @faces {
    scratch.after.clear()
    scratch.after.push(Move { state, ways: @ways_per_face })
    for decision in face.decisions {
      swap(edit scratch.before, edit scratch.after)
      decide(@board, habit, decision, scratch.before, edit scratch.after, edit scratch.picks)
    }

    for move in scratch.after { merge(edit moves, move) }
  }
}

// Fills after with where the moves in before lead once the decision is made.
fn decide(
  board: Board,
  habit: Habit,
  decision: Decision,
  before: [Move],
  edit after: List<Move>,
  edit picks: List<State>,
) {
  after.clear()
  for move in before {
    if board.status(move.state) is not :playing {
      merge(edit after, move)
      continue
    }

    habit.choose(board, move.state, decision, edit picks)
    ways = move.ways / u32(picks.size)
    for state in picks { merge(edit after, Move { state, ways }) }
  }
}

inline fn merge(edit moves: List<Move>, move: Move) {
  if moves.find_where(other => other.state == move.state) is some(at) {
    moves[at].ways += move.ways
  } else {
    moves.push(move)
  }
}
