// Finds every position that children with one habit can reach, and the moves out of each.
//
// The same position comes up turn after turn, so the rules and the hash table are consulted just
// once for it, here. Pushing the counts forward is then plain arithmetic on lists.
import parallel
import ./board { Status }
import ./habits { Habit }
import ./numbering { Numbering }
import ./packing { State }
import ./turn { Move, Rules, Scratch }

// A thread works out the moves of one piece of states at a time. Batches keep its lists in the
// cache.
const piece_size = 512
const batch_size = 32 * piece_size
const prefetch_distance = 16

// So many of a turn's ways lead to the row with this number.
pub data Link { to: u32, ways: u32 }

// So many of a turn's ways end the game like this.
pub data Exit { status: Status, ways: u32 }

// A row is an unfinished position and its mirror images. Rows are numbered from 0 for the start.
pub data Survey {
  states: List<State>,
  first_turns: List<u32>,  // When each row is first reached.
  positions: u64,
  unit: u32,  // The largest number that divides the ways of a face, and of each move.
  links: List<Link>,  // The links out of row 0, then those out of row 1, and so on.
  starts: List<Int>,  // Where each row's links start, and where the last one's end.
  exit_sets: List<List<Exit>>,  // Few rows differ in their exits, so each set is kept once.
  exit_set_of: List<u32>,
}

pub inline fn Survey.links_from(self, row: Int) -> [Link] { @links[@starts[row]..@starts[row + 1]] }

// The moves out of some rows. ends has where each row's moves and exits end.
type Piece {
  unit: u32,
  moves: List<Move> = [],
  exits: List<Exit> = [],
  ends: List<(Int, Int)> = [],
}

type Explorer { survey: Survey, numbering: Numbering, exit_numbers: Map<List<Exit>, u32> }

pub fn explore(rules: Rules, habit: Habit, turns: Int) -> Survey {
  var explorer = Explorer.new(rules), turn = 0
  while turn < turns and explorer.survey.exit_set_of.size < explorer.numbering.states.size {
    turn += 1
    explorer.expand_new_rows(rules, habit)
    explorer.survey.first_turns.grow_to(explorer.numbering.states.size, u32(turn))
  }

  var survey = take explorer.survey
  survey.states = explorer.numbering.states
  for state in survey.states { survey.positions += rules.symmetry.images(state) }

  // Nothing leaves the rows that are first reached on the last turn.
  survey.starts.grow_to(survey.states.size + 1, survey.links.size)
  survey.exit_set_of.grow_to(survey.states.size, 0)
  survey
}

fn Explorer.new(rules: Rules) -> Explorer {
  var numbering = Numbering.new()
  _ = numbering.number(rules.board.start)
  survey = Survey {
    states: [],
    first_turns: [0],
    positions: 0,
    unit: rules.ways_per_face,
    links: [],
    starts: [0],
    exit_sets: [[]],
    exit_set_of: [],
  }

  Explorer { survey, numbering, exit_numbers: Map() }
}

fn Explorer.expand_new_rows(edit self, rules: Rules, habit: Habit) {
  end = @numbering.states.size
  for start in @survey.exit_set_of.size..end by batch_size {
    batch = @numbering.states[start..min(start + batch_size, end)]
    pieces = parallel.map(batch.chunks(piece_size).list(), states => expand(rules, habit, states))
    for piece in pieces { @add(piece) }
  }
}

fn expand(rules: Rules, habit: Habit, states: [State]) -> Piece {
  var piece = Piece { unit: rules.ways_per_face }, moves = List<Move>(), scratch = Scratch.new()
  for state in states {
    rules.play(habit, state, edit moves, edit scratch)
    (first_move, first_exit) = (piece.moves.size, piece.exits.size)
    for Move { state: next, ways } in moves {
      if ways % piece.unit != 0 { piece.unit = piece.unit.gcd(ways) }

      status = rules.board.status(next)
      if status is not :playing {
        if piece.exits[first_exit..].find_where(exit => exit.status == status) is some(at) {
          piece.exits[first_exit + at].ways += ways
        } else {
          piece.exits.push(Exit { status, ways })
        }

        continue
      }

      target = rules.symmetry.sorted(next)
      if not rules.symmetry.is_none()
          and piece.moves[first_move..].find_where(move => move.state == target) is some(at) {
        piece.moves[first_move + at].ways += ways
      } else {
        piece.moves.push(Move { state: target, ways })
      }
    }

    piece.ends.push((piece.moves.size, piece.exits.size))
  }

  piece
}

fn Explorer.add(edit self, piece: Piece) {
  @survey.unit = @survey.unit.gcd(piece.unit)

  first_link = @survey.links.size
  for at, move in piece.moves {
    if piece.moves.get(at + prefetch_distance) is some(later) { @numbering.prefetch(later.state) }
    @survey.links.push(Link { to: @numbering.number(move.state), ways: move.ways })
  }

  var first_exit = 0
  for (moves_end, exits_end) in piece.ends {
    @survey.starts.push(first_link + moves_end)
    @survey.exit_set_of.push(@number_exits(piece.exits[first_exit..exits_end]))
    first_exit = exits_end
  }
}

fn Explorer.number_exits(edit self, exits: [Exit]) -> u32 {
  if exits.is_empty() { return 0 }
  if @exit_numbers.get(exits) is some(number) { return number }

  number = u32(@survey.exit_sets.size)
  @survey.exit_sets.push(copy exits)
  @exit_numbers[copy exits] = number
  number
}
