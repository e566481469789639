// Numbers states in the order that they're first seen, so that equal states get the same number.
// It's a hash table with open addressing, and most lookups touch one cache line.
import ./packing { State }

// In this state every storm has arrived, so it never needs a number.
const empty: State = 0
const initial_slots = 16

type Slot { state: State = empty, number: u32 = 0 }

// The number of slots is a power of two, and at least half of them are empty.
pub type Numbering { slots: List<Slot>, pub readonly states: List<State> }
  claim every slot in @slots { is_right(slot, @states) }

spec fn is_right(slot: Slot, states: [State]) -> Bool {
  slot.state == empty or states.get(slot.number) == slot.state
}

pub fn Numbering.new() -> Numbering {
  Numbering { slots: List.filled(initial_slots, Slot {}), states: [] }
}

// Returns the state's position in states, adding it if it's new.
pub inline fn Numbering.number(edit self, state: State) -> u32 {
  require state != empty

  // Two different states never get the same number.
  claim @states.get(result) == state
  claim @states == old @states or @states == old @states + [state]

  at = find_slot(@slots, state)
  if @slots[at].state == state { return @slots[at].number }

  number = u32.of(@states.size) else panic("the game has more than 2^32 positions")
  @slots[at] = Slot { state, number }
  @states.push(state)
  if @states.size > @slots.size / 2 { @grow() }
  number
}

// Starts to fetch the slot of a state that will soon be looked up.
pub inline fn Numbering.prefetch(self, state: State) { @slots.prefetch(home_slot(@slots, state)) }

fn Numbering.grow(edit self) {
  claim @states == old @states

  var larger = List.filled(2 * @slots.size, Slot {})
  for slot in @slots {
    if slot.state != empty { larger[find_slot(larger, slot.state)] = slot }
  }

  @slots = larger
}

// Returns the slot that holds the state, or else the empty one where it belongs.
inline fn find_slot(slots: [Slot], state: State) -> Int {
  var at = home_slot(slots, state)
  while slots[at].state != state and slots[at].state != empty { at = (at + 1) & (slots.size - 1) }
  at
}

// The hash's top bits keep their order when the table doubles, so growing writes from front to
// back.
inline fn home_slot(slots: [Slot], state: State) -> Int {
  golden_ratio = u64(0x9e37_79b9_7f4a_7c15)
  mixed = state *% golden_ratio
  Int(((mixed ^ (mixed >> 32)) *% golden_ratio).mul_high(u64(slots.size)))
}
