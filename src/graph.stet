// Arranges a survey for counting. Each row lists the rows that lead to it, so it can pull its own
// count, and no two threads write to one place.
import ./board { Status }
import ./exploring { Survey }
import ./turn { Ways }
import ./weather { Sky, most_skies }

// How many rows a thread takes at a time.
pub const part_size = 2048

// No game is followed this far without going around a circle.
pub const forever = u32.max_value()

// So many of a turn's ways lead here from the row with this number. Counting spends its time
// reading edges, so they're kept small. In a heavy graph, they leave their ways at 0.
pub data Edge { from: u32, ways: u32 }

// A row's count is zero before its first turn and after its last. exit_set is a position in its
// part's list.
pub data GraphRow { first_turn: u32, last_turn: u32, exit_set: u16 }

// Each set has the ways of its exits, by their kind.
pub data Part { first_turn: u32, last_turn: u32, exit_sets: List<List<(Int, Ways)>> }

pub data Graph {
  ways_per_turn: Ways,
  start: Int,
  rows: List<GraphRow>,
  parts: List<Part>,
  shifts: List<Sky>,  // Each shift that a turn can have, starting with 0.
  edges: List<Edge>,  // The edges into row 0 with each of those in turn, then row 1's, and so on.
  starts: List<Int>,  // Where each of those runs starts, and where the last one ends.
  most_ways_in: u64,  // The largest sum of the edges' ways into one row.

  // A graph is heavy if a turn has more ways than an edge has room for. Each edge's are then here.
  heavy_ways: List<Ways>?,
}

// Exits have a kind for each status and shift. Kind 0 plays on with no shift, so no exit has it.
pub fn Graph.kinds(self) -> Int { Status.all.size * @shifts.size }

pub fn Graph.meaning(self, kind: Int) -> (Status, Sky) {
  (Status.all[kind / @shifts.size], @shifts[kind % @shifts.size])
}

pub fn Graph.has_winning_move(self) -> Bool {
  @parts.any(part => {
    part.exit_sets.any(exits => exits.any(((kind, _)) => @meaning(kind).0 is :won))
  })
}

// The rules allow for every split that could happen. Dividing out those that these children never
// make keeps the counts shorter, and leaves every chance as it was.
pub fn Graph.new(take survey: Survey, ways_per_turn: Ways) -> Graph {
  // Every move with a shift is also an exit.
  var shifts: List<Sky> = [0]
  for exits in survey.exit_sets {
    for exit in exits { shifts.push_unique(exit.shift) }
  }

  var runs = [0; most_skies]
  for at, shift in shifts { runs[shift] = at }
  exit_sets: List<List<(Int, Ways)>> = survey.exit_sets.map(exits => {
    exits.map(exit => (Int(exit.status) * shifts.size + runs[exit.shift], exit.ways / survey.unit))
  })

  // In the order of their states, rows that are next to each other pull from the same few places.
  // Those that last for ever are kept together, since they're soon the only ones left.
  last_turn_of = last_turns(survey)
  var order = List.filled_by(survey.states.size, row => u32(row))
  order.sort_by_int(row => Int.wrap(survey.states[row]))
  order = order.filter(row => last_turn_of[row] == forever)
    + order.filter(row => last_turn_of[row] != forever)

  var places = List.filled(order.size, u32(0))
  for place, row in order { places[row] = u32(place) }

  is_heavy = ways_per_turn / survey.unit > u32.max_value()
  var heavy_ways = if is_heavy { some(List.filled(survey.links.size, Ways(0))) } else { none }
  (edges, starts) = turn_around(survey, order, places, runs, shifts.size, edit heavy_ways)
  var most_ways_in: u64 = 0
  for place in 0..order.size {
    into = edges[starts[place * shifts.size]..starts[(place + 1) * shifts.size]]
    most_ways_in = max(most_ways_in, u64(into.sum(edge => Int(edge.ways))))
  }

  (rows, parts) = divide(survey, order, last_turn_of, exit_sets)
  Graph {
    ways_per_turn: ways_per_turn / survey.unit,
    start: places[0],
    rows,
    parts,
    shifts,
    edges,
    starts,
    most_ways_in,
    heavy_ways,
  }
}

// A counting sort. It fills each run from the back, so its edges stay in order of from. runs has
// each shift's place among a row's runs.
fn turn_around(
  survey: Survey,
  order: [u32],
  places: [u32],
  runs: [Int],
  runs_per_row: Int,
  edit heavy_ways: List<Ways>?,
) -> (List<Edge>, List<Int>) {
  var starts = List.filled(order.size * runs_per_row + 1, 0)
  for at, link in survey.links {
    starts[places[link.to] * runs_per_row + runs[survey.shifts[at]]] += 1
  }

  for run in 1..starts.size { starts[run] += starts[run - 1] }

  var edges = List.filled(survey.links.size, Edge { from: 0, ways: 0 })
  for place, row in reverse order {
    shifts = survey.shifts_from(row)
    for at, link in survey.links_from(row) {
      edit start = starts[places[link.to] * runs_per_row + runs[shifts[at]]]
      start -= 1
      edges[start].from = u32(place)
      if edit heavy_ways is some(all) {
        all[start] = link.ways / survey.unit
      } else {
        edges[start].ways = u32(link.ways / survey.unit)
      }
    }
  }

  (edges, starts)
}

// Returns the length of the longest route to each row. A row is done once all that lead to it are,
// which never happens on or after a circle.
fn last_turns(survey: Survey) -> List<u32> {
  var waiting = List.filled(survey.rows.size, 0)
  for link in survey.links { waiting[link.to] += 1 }

  var longest = List.filled(waiting.size, u32(0)), ready = List<u32>()
  if waiting[0] == 0 { ready.push(0) }
  while ready.pop() is some(row) {
    for link in survey.links_from(row) {
      longest[link.to] = max(longest[link.to], longest[row] + 1)
      waiting[link.to] -= 1
      if waiting[link.to] == 0 { ready.push(link.to) }
    }
  }

  for row, edit turn in longest {
    if waiting[row] > 0 { turn = forever }
  }

  longest
}

fn divide(
  survey: Survey,
  order: [u32],
  last_turn_of: [u32],
  exit_sets: [List<(Int, Ways)>],
) -> (List<GraphRow>, List<Part>) {
  var rows = List<GraphRow>(), parts = List<Part>()
  rows.reserve_exact(order.size)
  for members in order.chunks(part_size) {
    var part = Part { first_turn: forever, last_turn: 0, exit_sets: [] }, sets = List<u32>()
    for member in members {
      set = survey.rows[member].exit_set
      exit_set = sets.find(set) else {
        sets.push(set)
        part.exit_sets.push(exit_sets[set])
        sets.size - 1
      }

      (first_turn, last_turn) = (survey.rows[member].first_turn, last_turn_of[member])
      rows.push(GraphRow { first_turn, last_turn, exit_set: u16(exit_set) })
      part.first_turn = min(part.first_turn, first_turn)
      part.last_turn = max(part.last_turn, last_turn)
    }

    parts.push(part)
  }

  (rows, parts)
}
