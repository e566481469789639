// Keeps several small counts side by side in one word.

const word_bits = 64

pub type State = u64

// Where one count is kept. The mask has a 1 for each of its bits.
pub type Field { shift: Shift, pub readonly mask: u64 }

type Shift = Int where 0 <= it < word_bits

// Returns a field for each count, wide enough for its largest value, or none if a word can't hold
// them all.
pub fn lay_out(largest: [Int]) -> List<Field>? {
  require largest.all(count => count > 0)

  var fields = List<Field>(), used = 0
  for count in largest {
    width = count.bit_width()
    if used + width > word_bits { return none }
    fields.push(Field { shift: used, mask: ((u64(1) << width) - 1) << used })
    used += width
  }

  fields
}

pub inline fn Field.get(self, state: State) -> Int { Int((state & @mask) >> @shift) }

pub inline fn Field.set(self, state: State, count: Int) -> State {
  require 0 <= count <= @mask >> @shift

  (state & ~@mask) | (u64(count) << @shift)
}
