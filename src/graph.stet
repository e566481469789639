// Finds every position that children with one habit can reach, and the moves between them.
//
// The same position comes up turn after turn, so the rules and the hash table are consulted just
// once for it, here. Pushing the counts forward is then plain arithmetic on lists.
import parallel
import ./habits { Habit }
import ./numbering { Numbering }
import ./packing { State }
import ./turn { Move, Rules, Scratch }

// A thread works out the moves of one piece of states at a time. Batches keep its lists in the
// cache.
const piece_size = 512
const batch_size = 32 * piece_size
const prefetch_distance = 16

// So many of a turn's ways lead here from the position with this number.
pub data Edge { from: u32, ways: u32 }

// Positions are numbered in the order of the first turn that can reach them, from 0 for the start.
// Only unfinished ones have numbers. Every list of edges is in order of from.
pub type Graph {
  pub readonly ways_per_turn: u32,
  // This counts mirror images too, which have no numbers of their own.
  pub readonly positions: u64,
  pub readonly wins: List<Edge>,
  pub readonly losses: List<Edge>,
  // How many positions each number of turns can reach, until that stops growing.
  reached: List<Int>,
  edges: List<Edge>,  // The edges into position 0, then those into position 1, and so on.
  starts: List<Int>,  // Where each position's edges start, and where the last one's end.
}

// Returns how many positions can be reached in this many turns or fewer.
pub fn Graph.reached_by(self, turns: Int) -> Int { @reached[min(turns, @reached.size - 1)] }

pub fn Graph.edge_count(self) -> Int { @edges.size + @wins.size + @losses.size }

pub inline fn Graph.edges_into(self, position: Int) -> [Edge] {
  @edges[@starts[position]..@starts[position + 1]]
}

// The moves out of some positions. targets has the state that each of edges leads to.
type Piece {
  unit: u32,  // The largest number that divides the ways of a face, and of each move.
  edges: List<Edge> = [],
  targets: List<State> = [],
  wins: List<Edge> = [],
  losses: List<Edge> = [],
}

// The same edges, once their targets have numbers.
type Links { edges: List<Edge>, targets: List<u32> }

pub fn Graph.explore(rules: Rules, habit: Habit, turns: Int) -> Graph {
  var numbering = Numbering.new(), links = List<Links>()
  var wins = List<Edge>(), losses = List<Edge>(), reached: List<Int> = [1], explored = 0
  var unit = rules.ways_per_face
  _ = numbering.number(rules.board.start)

  while reached.size <= turns and explored < numbering.states.size {
    end = numbering.states.size
    for start in explored..end by batch_size {
      batch = numbering.states[start..min(start + batch_size, end)]
      pieces = parallel.filled_by(batch.size.ceil_div(piece_size), index => {
        first = index * piece_size
        expand(rules, habit, start + first, batch[first..].first_items(piece_size))
      })

      for piece in take pieces {
        unit = unit.gcd(piece.unit)
        wins.extend(piece.wins)
        losses.extend(piece.losses)
        targets = number_all(edit numbering, piece.targets)
        links.push(Links { edges: take piece.edges, targets })
      }
    }

    explored = end
    reached.push(numbering.states.size)
  }

  (edges, starts) = sort_by_target(links, numbering.states.size)
  var positions: u64 = 0
  for state in numbering.states { positions += rules.symmetry.images(state) }

  ways_per_turn = rules.ways_per_turn()
  var graph = Graph { ways_per_turn, positions, wins, losses, reached, edges, starts }
  graph.reduce(unit)
  graph
}

fn expand(rules: Rules, habit: Habit, first: Int, states: [State]) -> Piece {
  var piece = Piece { unit: rules.ways_per_face }, moves = List<Move>(), scratch = Scratch.new()
  for offset, state in states {
    rules.play(habit, state, edit moves, edit scratch)
    first_edge = piece.edges.size
    for move in moves {
      if move.ways % piece.unit != 0 { piece.unit = piece.unit.gcd(move.ways) }
      edge = Edge { from: u32(first + offset), ways: move.ways }
      match rules.board.status(move.state) {
        :won => piece.wins.push(edge)
        :lost => piece.losses.push(edge)
        :playing => {
          target = rules.symmetry.sorted(move.state)
          if not rules.symmetry.is_none() and piece.targets[first_edge..].find(target) is some(at) {
            piece.edges[first_edge + at].ways += move.ways
            continue
          }

          piece.edges.push(edge)
          piece.targets.push(target)
        }
      }
    }
  }

  piece
}

fn number_all(edit numbering: Numbering, states: [State]) -> List<u32> {
  var numbers = List.filled(states.size, u32(0))
  for at, state in states {
    if states.get(at + prefetch_distance) is some(later) { numbering.prefetch(later) }
    numbers[at] = numbering.number(state)
  }

  numbers
}

// A counting sort. It fills each position's edges from the back, so they stay in order of from.
fn sort_by_target(links: [Links], positions: Int) -> (List<Edge>, List<Int>) {
  var starts = List.filled(positions + 1, 0)
  for part in links {
    for target in part.targets { starts[target] += 1 }
  }

  for position in 0..positions { starts[position + 1] += starts[position] }

  var edges = List.filled(starts[positions], Edge { from: 0, ways: 0 })
  for part in reverse links {
    for at, target in reverse part.targets {
      starts[target] -= 1
      edges[starts[target]] = part.edges[at]
    }
  }

  (edges, starts)
}

// The rules allow for every split that could happen. Dividing out those that these children never
// make keeps the counts shorter, and leaves every chance as it was.
fn Graph.reduce(edit self, unit: u32) {
  if unit == 1 { return }

  @ways_per_turn /= unit
  for edit edge in @wins { edge.ways /= unit }
  for edit edge in @losses { edge.ways /= unit }
  for edit edge in @edges { edge.ways /= unit }
}
