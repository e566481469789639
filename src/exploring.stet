// Finds every position that children with one habit can reach, and the moves out of each.
//
// The same position comes up turn after turn, so the rules and the hash table are consulted just
// once for it, here. Pushing the counts forward is then plain arithmetic on lists.
import parallel
import ./board { Status }
import ./habits { Habit }
import ./numbering { Numbering }
import ./packing { State }
import ./turn { Move, Rules, Scratch, Ways }
import ./weather { Weather }

// A thread works out the moves of one piece of states at a time. Batches keep its lists in the
// cache.
const piece_size = 512
const batch_size = 32 * piece_size
const prefetch_distance = 16

pub const never_reached = u32.max_value()

// So many of a turn's ways lead to the row with this number.
pub data Link { to: u32, ways: Ways }

// So many of a turn's ways come to this status from sky 0, with this shift. From a sky that doesn't
// survive the shift they lose instead, so a move that plays on with a shift is an exit too.
pub data Exit { status: Status, shift: u8, ways: Ways }

// A row is an unfinished position under any sky, and its mirror images. Nothing leaves one that
// isn't reached before the last turn.
pub data SurveyRow {
  first_turn: u32 = never_reached,
  exit_set: u32 = 0,
  first_link: Int = 0,
  end_link: Int = 0,
}

// Rows are numbered from 0 for the start.
pub data Survey {
  states: List<State> = [],
  rows: List<SurveyRow> = [],
  links: List<Link> = [],
  shifts: List<u8> = [],               // Each link's shift.
  exit_sets: List<List<Exit>> = [[]],  // Few rows differ in their exits, so each set is kept once.
  positions: u64? = none,
  unit: Ways,  // The largest number that divides the ways of a face, and of each move.
}

pub inline fn Survey.links_from(self, row: Int) -> [Link] {
  @links[@rows[row].first_link..@rows[row].end_link]
}

pub inline fn Survey.shifts_from(self, row: Int) -> [u8] {
  @shifts[@rows[row].first_link..@rows[row].end_link]
}

// So many of a turn's ways lead to the row that has this state, with this shift.
type RowMove { state: State, shift: u8, ways: Ways }

// The moves out of some rows. ends has where each row's moves and exits end.
type Piece {
  unit: Ways,
  moves: List<RowMove> = [],
  exits: List<Exit> = [],
  ends: List<(Int, Int)> = [],
}

// Counting positions takes finding every sky that each row is reached under. Otherwise a sky can be
// ignored if the row has already been reached under a better one, since it leads to no other rows.
pub type Positions = counted | not_counted

// The skies under which a row has been reached, and those of them that are new on this turn.
type Skies { all: u64 = 0, new: u64 = 0 }

// A row that the last turn reached under these skies for the first time.
type Arrival { row: u32, skies: u64 }

type Explorer {
  survey: Survey,
  numbering: Numbering = Numbering.new(),
  exit_numbers: Map<List<Exit>, u32> = Map(),
  skies: List<Skies> = [],
  positions: Positions,
}

// The rules leave out the weather's storm faces.
pub fn explore(
  rules: Rules,
  habit: Habit,
  weather: Weather,
  turns: Int,
  positions: Positions,
) -> Survey {
  var explorer = Explorer { survey: Survey { unit: rules.ways_per_face }, positions }
  for gust in weather.gusts { explorer.survey.unit = explorer.survey.unit.gcd(gust.ways) }
  _ = explorer.numbering.number(rules.board.start)
  explorer.survey.rows.push(SurveyRow { first_turn: 0 })
  explorer.skies.push(Skies { all: explorer.covered_by(1, weather) })

  var arrivals: List<Arrival> = [Arrival { row: 0, skies: 1 }], turn = 0
  while turn < turns and not arrivals.is_empty() {
    new_rows = arrivals.filter_map(arrival => {
      if explorer.survey.rows[arrival.row].first_turn == turn { arrival.row } else { none }
    })

    explorer.expand(rules, habit, weather, new_rows)
    turn += 1
    arrivals = explorer.spread(arrivals, weather, u32(turn))
  }

  var survey = take explorer.survey
  survey.states = explorer.numbering.states
  if positions is :counted {
    var total: u64 = 0
    for row, state in survey.states {
      total += rules.symmetry.images(state) * u64(explorer.skies[row].all.count_ones())
    }

    survey.positions = total
  }

  survey
}

inline fn Explorer.covered_by(self, skies: u64, weather: Weather) -> u64 {
  if @positions is :counted { skies } else { weather.or_worse(skies) }
}

// Follows the links out of these rows, and returns where that arrives for the first time.
fn Explorer.spread(edit self, arrivals: [Arrival], weather: Weather, turn: u32) -> List<Arrival> {
  var reached = List<u32>()
  for Arrival { row, skies } in arrivals {
    shifts = @survey.shifts_from(row)
    for at, link in @survey.links_from(row) {
      arrive(edit @skies, link.to, weather.after(skies, shifts[at]), edit reached)
    }

    for gust in weather.gusts {
      if gust.shift is some(shift) {
        arrive(edit @skies, row, weather.after(skies, shift), edit reached)
      }
    }
  }

  reached.map(row => {
    @survey.rows[row].first_turn = min(@survey.rows[row].first_turn, turn)
    @skies[row].all = @covered_by(@skies[row].all, weather)
    Arrival { row, skies: replace(edit @skies[row].new, 0) }
  })
}

inline fn arrive(edit rows: [Skies], row: u32, skies: u64, edit reached: List<u32>) {
  edit there = rows[row]
  new = skies & ~there.all
  if new == 0 { return }
  if there.new == 0 { reached.push(row) }
  there.new |= new
  there.all |= new
}

fn Explorer.expand(edit self, rules: Rules, habit: Habit, weather: Weather, rows: [u32]) {
  for batch in rows.chunks(batch_size) {
    states = batch.map(row => @numbering.states[row])
    pieces = parallel.map(states.chunks(piece_size).list(), some_states => {
      Piece.play(rules, habit, weather, some_states)
    })

    for at, piece in pieces { @add(piece, batch.chunk_up_to(at, piece_size)) }
  }

  @survey.rows.grow_to(@numbering.states.size, SurveyRow {})
  @skies.grow_to(@numbering.states.size, Skies {})
}

fn Piece.play(rules: Rules, habit: Habit, weather: Weather, states: [State]) -> Piece {
  var piece = Piece { unit: rules.ways_per_face }, moves = List<Move>(), scratch = Scratch.new()
  for state in states {
    rules.play(habit, state, edit moves, edit scratch)
    (first_move, first_exit) = (piece.moves.size, piece.exits.size)
    for move in moves { piece.add(rules, weather, first_move, first_exit, move) }

    piece.ends.push((piece.moves.size, piece.exits.size))
  }

  piece
}

// Adds one of the moves out of the row whose moves and exits start at these places.
inline fn Piece.add(
  edit self,
  rules: Rules,
  weather: Weather,
  first_move: Size,
  first_exit: Size,
  move: Move,
) {
  proved require @moves.size >= first_move and @exits.size >= first_exit
  claim @moves.size >= first_move and @exits.size >= first_exit

  // The rows before it are left alone.
  claim @moves[..first_move] == (old @moves)[..first_move]
  claim @exits[..first_exit] == (old @exits)[..first_exit]

  // Ways that win are counted as wins, and ways that lose as losses.
  claim every status: Status, shift: u8 {
    is_its_exit = rules.board.status(move.state) == status and match status {
      :lost => shift == 0
      :won => shift == weather.sky_of(move.state)
      :playing => shift == weather.sky_of(move.state) and shift > 0
    }

    exit_ways(@exits[first_exit..], status, shift)
      == exit_ways((old @exits)[first_exit..], status, shift)
        + if is_its_exit { move.ways } else { 0 }
  }

  // Ways that play on go to the row and the sky of their own position, and to no other.
  claim every row: State, shift: u8 {
    is_its_link = rules.board.status(move.state) is :playing
      and shift == weather.sky_of(move.state)
      and row == rules.symmetry.sorted(weather.cleared(move.state))
    move_ways(@moves[first_move..], row, shift)
      == move_ways((old @moves)[first_move..], row, shift) + if is_its_link { move.ways } else { 0 }
  }

  Move { state: next, ways } = move
  if ways % @unit != 0 { @unit = @unit.gcd(ways) }

  status = rules.board.status(next)
  shift = if status is :lost { u8(0) } else { u8(weather.sky_of(next)) }
  if status is not :playing or shift > 0 {
    add_exit(edit @exits, first_exit, Exit { status, shift, ways })
  }

  if status is not :playing { return }

  // Only mirror images can make two moves the same.
  since = if rules.symmetry.is_none() { @moves.size } else { first_move }
  row = rules.symmetry.sorted(weather.cleared(next))
  add_move(edit @moves, since, RowMove { state: row, shift, ways })
}

spec fn exit_ways(exits: [Exit], status: Status, shift: u8) -> Int {
  exits.sum(exit => if exit.status == status and exit.shift == shift { exit.ways } else { 0 })
}

spec fn move_ways(moves: [RowMove], row: State, shift: u8) -> Int {
  moves.sum(move => if move.state == row and move.shift == shift { move.ways } else { 0 })
}

// These two merge what they add with any like it, from since on.
inline fn add_exit(edit exits: List<Exit>, since: Size, exit: Exit) {
  for at in since..exits.size {
    if exits[at].status == exit.status and exits[at].shift == exit.shift {
      exits[at].ways += exit.ways
      return
    }
  }

  exits.push(exit)
}

inline fn add_move(edit moves: List<RowMove>, since: Size, move: RowMove) {
  for at in since..moves.size {
    if moves[at].state == move.state and moves[at].shift == move.shift {
      moves[at].ways += move.ways
      return
    }
  }

  moves.push(move)
}

fn Explorer.add(edit self, piece: Piece, rows: [u32]) {
  // Each move becomes a link with its ways, to the row that has its state. No row changes its
  // state.
  claim @survey.shifts == old @survey.shifts + piece.moves.map(move => move.shift)
  claim (old @survey.links).is_prefix_of(@survey.links)
    and are_links_for(@survey.links[(old @survey.links).size..], piece.moves, @numbering.states)
  claim (old @numbering.states).is_prefix_of(@numbering.states)

  @survey.unit = @survey.unit.gcd(piece.unit)

  offset = @survey.links.size
  for move in piece.moves { @survey.shifts.push(move.shift) }
  for at, move in piece.moves {
    if piece.moves.get(at + prefetch_distance) is some(later) { @numbering.prefetch(later.state) }
    @survey.links.push(Link { to: @numbering.number(move.state), ways: move.ways })
  }

  var first_move = 0, first_exit = 0
  for at, (end_move, end_exit) in piece.ends {
    exit_set = @number_exits(piece.exits[first_exit..end_exit])
    edit row = @survey.rows[rows[at]]
    (row.exit_set, row.first_link, row.end_link) =
      (exit_set, offset + first_move, offset + end_move)
    (first_move, first_exit) = (end_move, end_exit)
  }
}

spec fn are_links_for(links: [Link], moves: [RowMove], states: [State]) -> Bool {
  links.size == moves.size and every at, link in links {
    link.ways == moves[at].ways and states.get(link.to) == moves[at].state
  }
}

fn Explorer.number_exits(edit self, exits: [Exit]) -> u32 {
  if exits.is_empty() { return 0 }
  if @exit_numbers.get(exits) is some(number) { return number }

  number = u32(@survey.exit_sets.size)
  @survey.exit_sets.push(copy exits)
  @exit_numbers[copy exits] = number
  number
}
