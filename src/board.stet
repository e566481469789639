// What the pieces may do. A State holds how much is left of each track. The board knows nothing of
// the die.
import ./game { Action, Amount, Choice, Kind, Track }
import ./packing { Field, State }

pub type Status = playing | won | lost

// The tracks don't fit in one word.
pub data TooManyTracks {}

// gate is the mask of the path that has to be walked first, or 0.
type Slot { field: Field, kind: Kind, size: Amount, gate: u64 }

pub type Board {
  slots: List<Slot>,
  by_bit: List<Field>,
  pub readonly job_mask: u64,
  pub readonly jobs: List<Field>,
  pub readonly storms: List<Field>,
  pub readonly start: State,
}
  // No two tracks share a bit.
  claim packing.are_apart(@slots.map(slot => slot.field))

pub fn Board.new(tracks: [Track]) -> Board {
  // Rows are counted in the order of their states. With the small piles in the lowest bits, most
  // moves stay among rows that are in the cache.
  order =
    List.filled_by(tracks.size, at => at).sorted_by(at => (Int(tracks[at].kind), tracks[at].size))
  laid_out = packing.lay_out(order.map(at => Int(tracks[at].size))) else fail TooManyTracks {}
  fields =
    List.filled_by(tracks.size, at => laid_out[order.find(at) else panic("it's only sorted")])
  prove packing.are_apart(fields)

  by_bit = laid_out.flat_map(field => List.filled(field.mask.count_ones(), field))
  var board = Board { slots: [], by_bit, job_mask: 0, jobs: [], storms: [], start: 0 }
  for index, track in tracks {
    invariant board.slots.size == index
      and every at, slot in board.slots { slot.field == fields[at] }

    field = fields[index]
    gate = if track.after is some(path) { fields[path].mask } else { 0 }
    board.slots.push(Slot { field, kind: track.kind, size: track.size, gate })
    board.start = field.set(board.start, track.size)
    if track.kind.is_job {
      board.jobs.push(field)
      board.job_mask |= field.mask
    } else {
      board.storms.push(field)
    }
  }

  board
}

// Returns where each track is kept.
pub fn Board.fields(self) -> List<Field> {
  claim packing.are_apart(result)

  @slots.map(slot => slot.field)
}

// Returns the field that this bit of a state is in.
pub inline fn Board.field_at(self, bit: Int) -> Field { @by_bit[bit] }

pub inline fn Board.status(self, state: State) -> Status {
  if @storms.any(storm => state & storm.mask == 0) { return :lost }
  if state & @job_mask == 0 { :won } else { :playing }
}

// Returns the state after a choice, or none if it isn't open. The game ends at once when it's won
// or lost, even partway through the actions.
pub fn Board.after(self, state: State, choice: Choice) -> State? {
  // A choice is open if it's forced or its first action can do something, so long as its "any"
  // means that track.
  claim if choice.actions.first() is some(first_action) {
    (result is not none)
      == ((choice.is_forced or @can_do(state, first_action)) and @is_meant(state, choice))
  }

  first = choice.actions.first() else return state
  var now = @act(state, first)
  if (now == state and not choice.is_forced) or not @is_meant(state, choice) { return none }

  for action in choice.actions[1..] {
    if @status(now) is not :playing { break }
    now = @act(now, action)
  }

  now
}

// Whether the choice's "any", if it has one, means the track that it has there.
inline fn Board.is_meant(self, state: State, choice: Choice) -> Bool {
  at = choice.any_at else return true

  // The earlier actions are done as if play went on, even once the game has ended.
  var by_then = state
  for action in choice.actions[..at] { by_then = @act(by_then, action) }

  @can_pick(by_then, choice.actions[at])
}

// Whether an "any" may be spent on this action's track.
fn Board.can_pick(self, state: State, action: Action) -> Bool {
  // It's never spent where it does nothing, if there's a track where it would do something.
  claim every track, slot in @slots {
    if slot.kind == action.verb.kind and @can_do(state, Action { ..action, track }) {
      result == @can_do(state, action)
    }
  }

  // If there's none, the first track stands for the one choice that skips the action.
  claim if every track, slot in @slots {
    slot.kind != action.verb.kind or not @can_do(state, Action { ..action, track })
  } and @slots.get(action.track)?.kind == action.verb.kind {
    result == (@slots.find_where(slot => slot.kind == action.verb.kind) == action.track)
  }

  if @can_do(state, action) { return true }

  for track, slot in @slots {
    if slot.kind != action.verb.kind { continue }
    if track < action.track or @can_do(state, Action { ..action, track }) { return false }
  }

  true
}

inline fn Board.can_do(self, state: State, action: Action) -> Bool { @act(state, action) != state }

// Does as much of the action as there's room for.
inline fn Board.act(self, state: State, action: Action) -> State {
  slot = @slots[action.track]
  left = slot.field.get(state)
  if not action.verb.counts_down {
    return slot.field.set(state, min(left + action.amount, slot.size))
  }

  if state & slot.gate != 0 { state } else { slot.field.set(state, max(left - action.amount, 0)) }
}
