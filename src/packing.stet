// Keeps several small counts side by side in one word.

const word_bits = 64

pub type State = u64

// Where one count is kept. The mask has a 1 for each of its bits.
pub type Field { shift: Shift, pub readonly mask: u64 }
  claim is_run_from(@mask, @shift)

// The mask's bits are next to each other, and none is below shift.
spec fn is_run_from(mask: u64, shift: Shift) -> Bool {
  (mask >> shift) <<% shift == mask and (mask >> shift) & ((mask >> shift) +% 1) == 0
}

type Shift = Int where 0 <= it < word_bits

// Returns a field for each count, wide enough for its largest value, or none if a word can't hold
// them all.
pub fn lay_out(largest: [Int]) -> List<Field>? {
  require largest.all(count => count > 0)
  claim if result is some(fields) { fields.size == largest.size }

  // No two counts share a bit.
  claim if result is some(fields) { are_apart(fields) }

  var fields = List<Field>(), used = 0
  for count in largest {
    invariant 0 <= used <= word_bits and every field in fields { is_below(field.mask, used) }

    width = count.bit_width()
    if used + width > word_bits { return none }
    fields.push(Field { shift: used, mask: mask_for(used, width) })
    used += width
  }

  fields
}

pub spec fn are_apart(fields: [Field]) -> Bool {
  every i in 0..fields.size {
    every j in 0..fields.size { i == j or fields[i].mask & fields[j].mask == 0 }
  }
}

fn mask_for(shift: Shift, width: Int) -> u64 {
  require 0 < width < word_bits, shift + width <= word_bits
  claim is_run_from(result, shift) and is_below(result, shift + width)
  claim every lower: u64 {
    if is_below(lower, shift) { result & lower == 0 and is_below(lower, shift + width) }
  }

  ((u64(1) << width) - 1) << shift
}

spec fn is_below(mask: u64, bit: Int) -> Bool {
  bit >= word_bits or (bit >= 0 and mask >> bit == 0)
}

pub spec fn Field.count(self, state: State) -> Int { (state & @mask) >> @shift }

pub inline fn Field.get(self, state: State) -> Int {
  claim result == @count(state)

  Int((state & @mask) >> @shift)
}

pub inline fn Field.set(self, state: State, count: Int) -> State {
  require 0 <= count <= @mask >> @shift
  claim @count(result) == count
  claim result & ~@mask == state & ~@mask
  claim every other: Field {
    if other.mask & @mask == 0 { other.count(result) == other.count(state) }
  }

  after = (state & ~@mask) | (u64(count) << @shift)
  prove after & ~@mask == state & ~@mask
  proof others_are_kept(@mask, state, after)
  after
}

proof fn others_are_kept(mask: u64, before: State, after: State) {
  require after & ~mask == before & ~mask
  claim every other: Field {
    if other.mask & mask == 0 { other.count(after) == other.count(before) }
  }
}
