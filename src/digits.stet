// How the long counts are written. A digit takes up only part of its word, which leaves room to add
// up all of a row's products before any carry.
import big { Nat }
import ./graph { part_size }
import ./turn { Ways }

// With digits below 2^53, a word can also add up one from each row of a part.
const most_bits = 52

pub type Base { pub readonly bits: Bits }
pub type Bits = Int where 1 <= it <= most_bits

// How a light graph carries. In a round, every carry moves just one place, all at once, so a digit
// can be a little over the base. It takes this many to make each small enough for another turn.
pub type Rounds { pub readonly base: Base, pub readonly count: Size }

pub spec fn Rounds.largest_digit(self) -> Int { largest_after_rounds(@base.bits, @count) }

spec fn largest_after_rounds(bits: Bits, rounds: Int) -> Int {
  claim result >= 0

  if rounds <= 0 { return u64.max_value() }
  (1 << bits) - 1 + (largest_after_rounds(bits, rounds - 1) >> bits)
}

// Uses the largest base in which digits can be multiplied by this many ways in all.
pub fn Rounds.for_ways(ways: u64) -> Rounds {
  // Neither a row's sum of products nor a part's total of its rows can overflow a word.
  claim result.largest_digit() * ways <= u64.max_value()
  claim result.largest_digit() * part_size <= u64.max_value()

  // One more bit is usually fine, as a digit is seldom much over the base.
  bits: Bits = min(63 - ways.bit_width(), most_bits)
  if bits < most_bits and ways.checked_mul(largest_after(u64.max_value(), bits + 1)) is not none {
    return Rounds { base: Base { bits: bits + 1 }, count: 1 }
  }

  var largest = u64.max_value(), rounds = 0
  while largest >= u64(2) << bits {
    invariant rounds >= 0 and largest == largest_after_rounds(bits, rounds)

    largest = largest_after(largest, bits)
    rounds += 1
  }

  Rounds { base: Base { bits }, count: rounds }
}

// Returns the base for a heavy graph, whose sums take two words and are carried all the way.
pub fn Base.for_heavy(rows: Size, ways_per_turn: Ways) -> Base {
  require rows <= 1 << 32

  // Even if every row sends all its ways to one place, the sum and its carry fit in an i128.
  claim (1 << result.bits) * rows * ways_per_turn <= 1 << 126

  has_room = i128(rows) * ways_per_turn <= i128(1) << (126 - most_bits)
  Base { bits: if has_room { most_bits } else { 126 - 32 - 63 } }
}

// Returns the most that a digit can be after a round of carrying, given the most before it.
fn largest_after(largest: u64, bits: Bits) -> u64 { (u64(1) << bits) - 1 + (largest >> bits) }

pub inline fn Base.mask(self) -> u64 { (u64(1) << @bits) - 1 }

// Returns a digit after one round of carrying, given it and the one below it before that round.
pub inline fn Base.carried(self, digit: u64, below: u64) -> u64 {
  // What stays and what goes up come to what was here and what came from below.
  claim result + (digit >> @bits) * (1 << @bits) == digit + (below >> @bits)
  claim every round: Size {
    if below <= largest_after_rounds(@bits, round) {
      result <= largest_after_rounds(@bits, round + 1)
    }
  }

  (digit & @mask()) +% (below >> @bits)
}

pub fn Base.digits_in(self, number: Nat) -> Int { number.bit_length().ceil_div(@bits) }

// Takes sums of digits, the lowest place first.
pub fn Base.number(self, places: Int, sum_at: fn(Int) -> i128) -> Nat {
  var limbs = List.filled((places * @bits + 128) / 64 + 2, u64(0)), carry: i128 = 0, place = 0
  while place < places or carry > 0 {
    if place < places { carry += sum_at(place) }
    (limb, shift) = (place * @bits / 64, place * @bits % 64)
    digit = u64.wrap(carry) & @mask()
    limbs[limb] |= digit <<% shift
    if shift > 0 { limbs[limb + 1] |= digit >> (64 - shift) }
    carry >>= @bits
    place += 1
  }

  Nat.from_limbs(limbs)
}
