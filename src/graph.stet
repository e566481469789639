// Arranges a survey for counting. Each row lists the rows that lead to it, so it can pull its own
// count, and no two threads write to one place.
import ./exploring { Exit, Survey }

// How many rows a thread takes at a time.
pub const part_size = 2048

// No game is followed this far without going around a circle.
pub const forever = u32.max_value()

// So many of a turn's ways lead here from the row with this number.
pub data Edge { from: u32, ways: u32 }

// A row's count is zero before its first turn and after its last. exit_set is a position in its
// part's list.
pub data Row { first_turn: u32, last_turn: u32, exit_set: u16 }

pub data Part { first_turn: u32, last_turn: u32, exit_sets: List<List<Exit>> }

pub data Graph {
  ways_per_turn: u32,
  positions: u64,
  start: Int,
  rows: List<Row>,
  parts: List<Part>,
  edges: List<Edge>,  // The edges into row 0, then those into row 1, and so on.
  starts: List<Int>,  // Where each row's edges start, and where the last one's end.
  most_ways_in: u64,  // The largest sum of the ways into one row.
}

pub inline fn Graph.edges_into(self, row: Int) -> [Edge] { @edges[@starts[row]..@starts[row + 1]] }

// The rules allow for every split that could happen. Dividing out those that these children never
// make keeps the counts shorter, and leaves every chance as it was.
pub fn Graph.new(take survey: Survey, ways_per_turn: u32) -> Graph {
  for edit exits in survey.exit_sets {
    for edit exit in exits { exit.ways /= survey.unit }
  }

  // In the order of their states, rows that are next to each other pull from the same few places.
  var order = List.filled_by(survey.states.size, row => u32(row))
  order.sort_by_int(row => Int.wrap(survey.states[row]))
  var places = List.filled(order.size, u32(0))
  for place, row in order { places[row] = u32(place) }

  var arrivals = List.filled(order.size, u32(0))
  for link in survey.links { arrivals[link.to] += 1 }

  (edges, starts) = turn_around(survey, order, places, arrivals)
  (rows, parts) = divide(survey, order, last_turns(survey, arrivals))
  var most_ways_in: u64 = 0
  for row in 0..rows.size {
    ways_in = edges[starts[row]..starts[row + 1]].sum(edge => Int(edge.ways))
    most_ways_in = max(most_ways_in, u64(ways_in))
  }

  Graph {
    ways_per_turn: ways_per_turn / survey.unit,
    positions: survey.positions,
    start: places[0],
    rows,
    parts,
    edges,
    starts,
    most_ways_in,
  }
}

// A counting sort. It fills each row's edges from the back, so they stay in order of from.
fn turn_around(
  survey: Survey,
  order: [u32],
  places: [u32],
  arrivals: [u32],
) -> (List<Edge>, List<Int>) {
  var starts = List.filled(order.size + 1, 0)
  for place, row in order { starts[place + 1] = starts[place] + arrivals[row] }

  var ends = places.map(place => starts[Int(place) + 1])
  var edges = List.filled(survey.links.size, Edge { from: 0, ways: 0 })
  for place, row in reverse order {
    for link in survey.links_from(row) {
      ends[link.to] -= 1
      edges[ends[link.to]] = Edge { from: u32(place), ways: link.ways / survey.unit }
    }
  }

  (edges, starts)
}

// Returns the length of the longest route to each row. A row is done once all that lead to it are,
// which never happens on or after a circle.
fn last_turns(survey: Survey, take waiting: List<u32>) -> List<u32> {
  var longest = List.filled(waiting.size, u32(0)), ready = List<u32>()
  if waiting[0] == 0 { ready.push(0) }
  while ready.pop() is some(row) {
    for link in survey.links_from(row) {
      longest[link.to] = max(longest[link.to], longest[row] + 1)
      waiting[link.to] -= 1
      if waiting[link.to] == 0 { ready.push(link.to) }
    }
  }

  for row, edit turn in longest {
    if waiting[row] > 0 { turn = forever }
  }

  longest
}

fn divide(survey: Survey, order: [u32], last_turn_of: [u32]) -> (List<Row>, List<Part>) {
  var rows = List<Row>(), parts = List<Part>()
  rows.reserve_exact(order.size)
  for members in order.chunks(part_size) {
    var part = Part { first_turn: forever, last_turn: 0, exit_sets: [] }, sets = List<u32>()
    for member in members {
      set = survey.exit_set_of[member]
      exit_set = sets.find(set) else {
        sets.push(set)
        part.exit_sets.push(survey.exit_sets[set])
        sets.size - 1
      }

      (first_turn, last_turn) = (survey.first_turns[member], last_turn_of[member])
      rows.push(Row { first_turn, last_turn, exit_set: u16(exit_set) })
      part.first_turn = min(part.first_turn, first_turn)
      part.last_turn = max(part.last_turn, last_turn)
    }

    parts.push(part)
  }

  (rows, parts)
}
