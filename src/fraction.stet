// Exact fractions, which are rounded only to be printed. They aren't kept in lowest terms, so use
// compare and not ==.
import big { Nat }

// How a chance is printed if it would round to nothing.
pub const tiny = "<0.01%"

pub data Fraction { top: Nat, bottom: Nat } where not bottom.is_zero()

pub fn Fraction.of(top: Size, bottom: Size) -> Fraction {
  Fraction { top: Nat.from_u64(u64(top)), bottom: Nat.from_u64(u64(bottom)) }
}

// Returns a number that's negative, zero or positive as self is below, equal to or above other.
pub fn Fraction.compare(self, other: Fraction) -> Int {
  @top.mul(other.bottom).compare(other.top.mul(@bottom))
}

pub fn Fraction.distance(self, other: Fraction) -> Fraction {
  (mine, theirs) = (@top.mul(other.bottom), other.top.mul(@bottom))
  top = mine.to_integer().sub(theirs.to_integer()).magnitude
  Fraction { top, bottom: @bottom.mul(other.bottom) }
}

pub fn average(fractions: [Fraction]) -> Fraction {
  require fractions.size > 0

  var top = Nat.zero(), bottom = Nat.from_u64(1)
  for fraction in fractions {
    top = top.mul(fraction.bottom).add(fraction.top.mul(bottom))
    bottom = bottom.mul(fraction.bottom)
  }

  Fraction { top, bottom: bottom.mul(Nat.from_u64(u64(fractions.size))) }
}

// Rounds to the nearest, and a half goes up.
pub fn Fraction.decimal(self, places: Int) -> Text {
  require places > 0

  doubled = @top.mul(Nat.from_u64(2 * u64(10).pow(places))).add(@bottom)
  division = doubled.div_rem(@bottom.shl(1)) else panic("the bottom isn't zero")
  digits = division.quotient.decimal().pad_start(places + 1, '0')
  "{digits[..digits.size - places]}.{digits[digits.size - places..]}"
}

// Rounding never makes a chance look impossible or certain when it isn't.
pub fn Fraction.percent(self) -> Text {
  if @top.is_zero() { return "0%" }
  if @top == @bottom { return "100%" }

  match Fraction { top: @top.mul(Nat.from_u64(100)), bottom: @bottom }.decimal(2) {
    "0.00" => tiny
    "100.00" => ">99.99%"
    rounded => "{rounded}%"
  }
}
