// Arranges a survey for counting. Each row lists the rows that lead to it, so it can pull its own
// count, and no two threads write to one place.
import ./board { Status }
import ./digits { Base, Rounds }
import ./edges { Edges, RowOrder }
import ./exploring { Survey }
import ./turn { Ways }
import ./weather { Sky }

// How many rows a thread takes at a time.
pub const part_size = 2048

// No game is followed this far without going around a circle.
pub const forever = u32.max_value()

// A row's count is zero before its first turn and after its last. exit_set is a position in its
// part's list.
pub data GraphRow { first_turn: u32, last_turn: u32, exit_set: u16 }

// Each set has the ways of its exits, by their kind.
pub data Part { first_turn: u32, last_turn: u32, exit_sets: List<List<(Int, Ways)>> }

// Counting spends its time reading edges, so their ways are kept in 32 bits if a turn's fit. That
// graph is light, and any other is heavy. Each kind has digits that leave room for its sums.
pub type Inflow = light(Edges<u32>, Rounds) | heavy(Edges<Ways>, Base)

pub data Graph {
  ways_per_turn: Ways,
  start: Int,
  rows: List<GraphRow>,
  parts: List<Part>,
  shifts: List<Sky>,  // Each shift that a turn can have, starting with 0.
  inflow: Inflow,
}

// Exits have a kind for each status and shift. Kind 0 plays on with no shift, so no exit has it.
pub fn Graph.kinds(self) -> Int { Status.all.size * @shifts.size }

pub fn Graph.meaning(self, kind: Int) -> (Status, Sky) {
  (Status.all[kind / @shifts.size], @shifts[kind % @shifts.size])
}

pub fn Graph.edge_count(self) -> Size {
  match @inflow {
    :light(light, _) => light.count()
    :heavy(heavy, _) => heavy.count()
  }
}

pub fn Graph.has_winning_move(self) -> Bool {
  @parts.any(part => {
    part.exit_sets.any(exits => exits.any(((kind, _)) => @meaning(kind).0 is :won))
  })
}

// The rules allow for every split that could happen. Dividing out those that these children never
// make keeps the counts shorter, and leaves every chance as it was.
pub fn Graph.new(take survey: Survey, ways_per_turn: Ways) -> Graph {
  reduced_ways = ways_per_turn / survey.unit
  shifts = shifts_in(survey)
  last_turn_of = last_turns(survey)
  order = order_rows(survey, last_turn_of)
  inflow = Inflow.new(survey, order, shifts, reduced_ways)
  (rows, parts) = divide(survey, order.rows, last_turn_of, exits_by_kind(survey, shifts))
  Graph { ways_per_turn: reduced_ways, start: order.places[0], rows, parts, shifts, inflow }
}

// Every move with a shift is also an exit.
fn shifts_in(survey: Survey) -> List<Sky> {
  var shifts: List<Sky> = [0]
  for exits in survey.exit_sets {
    for exit in exits { shifts.push_unique(exit.shift) }
  }

  shifts
}

fn exits_by_kind(survey: Survey, shifts: [Sky]) -> List<List<(Int, Ways)>> {
  survey.exit_sets.map(exits => exits.map(exit => {
    place = shifts.find(exit.shift) else panic("the shifts are those of the exits")
    (Int(exit.status) * shifts.size + place, exit.ways / survey.unit)
  }))
}

// In the order of their states, rows that are next to each other pull from the same few places.
// Those that last for ever are kept together, since they're soon the only ones left.
fn order_rows(survey: Survey, last_turn_of: [u32]) -> RowOrder {
  var rows = List.filled_by(survey.states.size, row => u32(row))
  rows.sort_by_int(row => Int.wrap(survey.states[row]))
  rows = rows.filter(row => last_turn_of[row] == forever)
    + rows.filter(row => last_turn_of[row] != forever)

  var places = List.filled(rows.size, u32(0))
  for place, row in rows { places[row] = u32(place) }
  RowOrder { rows, places }
}

// ways_per_turn is in the survey's units.
fn Inflow.new(survey: Survey, order: RowOrder, shifts: [Sky], ways_per_turn: Ways) -> Inflow {
  if ways_per_turn > u32.max_value() {
    heavy = edges.from_links(survey, order, shifts, ways => Ways(ways / survey.unit))
    return :heavy(heavy, Base.for_heavy(order.rows.size, ways_per_turn))
  }

  light = edges.from_links(survey, order, shifts, ways => u32(ways / survey.unit))
  rounds = Rounds.for_ways(edges.most_ways_in(light))
  :light(light, rounds)
}

// Returns the length of the longest route to each row. A row is done once all that lead to it are,
// which never happens on or after a circle.
fn last_turns(survey: Survey) -> List<u32> {
  var waiting = List.filled(survey.rows.size, 0)
  for link in survey.links { waiting[link.to] += 1 }

  var longest = List.filled(waiting.size, u32(0)), ready = List<u32>()
  if waiting[0] == 0 { ready.push(0) }
  while ready.pop() is some(row) {
    for link in survey.links_from(row) {
      longest[link.to] = max(longest[link.to], longest[row] + 1)
      waiting[link.to] -= 1
      if waiting[link.to] == 0 { ready.push(link.to) }
    }
  }

  for row, edit turn in longest {
    if waiting[row] > 0 { turn = forever }
  }

  longest
}

fn divide(
  survey: Survey,
  order: [u32],
  last_turn_of: [u32],
  exit_sets: [List<(Int, Ways)>],
) -> (List<GraphRow>, List<Part>) {
  var rows = List<GraphRow>(), parts = List<Part>()
  rows.reserve_exact(order.size)
  for members in order.chunks(part_size) {
    var part = Part { first_turn: forever, last_turn: 0, exit_sets: [] }, sets = List<u32>()
    for member in members {
      set = survey.rows[member].exit_set
      exit_set = sets.find(set) else {
        sets.push(set)
        part.exit_sets.push(exit_sets[set])
        sets.size - 1
      }

      (first_turn, last_turn) = (survey.rows[member].first_turn, last_turn_of[member])
      rows.push(GraphRow { first_turn, last_turn, exit_set: u16(exit_set) })
      part.first_turn = min(part.first_turn, first_turn)
      part.last_turn = max(part.last_turn, last_turn)
    }

    parts.push(part)
  }

  (rows, parts)
}
