// Exact fractions, which are rounded only to be printed. They aren't kept in lowest terms, so use
// compare and not ==.
import big { Nat }
import ./ratio { Ratio }

pub data Fraction { top: Nat, bottom: Nat } where not bottom.is_zero()

pub spec fn Fraction.value(self) -> Ratio { Ratio { top: @top.value(), bottom: @bottom.value() } }

pub fn Fraction.of(top: Int, bottom: Size) -> Fraction {
  require top >= 0
  claim result.value().top == top and result.value().bottom == bottom

  Fraction { top: Nat.from_u64(u64(top)), bottom: Nat.from_u64(u64(bottom)) }
}

// Returns a number that's negative, zero or positive as self is below, equal to or above other.
pub fn Fraction.compare(self, other: Fraction) -> Int {
  claim (result <= 0) == @value().is_at_most(other.value())
  claim (result >= 0) == other.value().is_at_most(@value())

  @top.mul(other.bottom).compare(other.top.mul(@bottom))
}

pub spec fn is_sorted<T>(items: [T], key: fn(T) -> read Fraction) -> Bool {
  every later in 0..items.size {
    every at in 0..later { key(items[at]).value().is_at_most(key(items[later]).value()) }
  }
}

// A stable sort, smallest first, that's quick for items that are nearly in order. std's sorts are
// only proved to give an order if the comparison is known to return, and one that multiplies
// numbers of any size isn't.
pub fn sort<T>(edit items: List<T>, key: fn(T) -> read Fraction) {
  claim is_permutation(items, old items) and is_sorted(items, key)

  unsorted = replace(edit items, [])
  for item in take unsorted { insert_in_order(edit items, item, key) }
}

// The item goes after any that are equal to it.
pub fn insert_in_order<T>(edit items: List<T>, take item: T, key: fn(T) -> read Fraction) {
  proved require is_sorted(items, key)
  claim is_sorted(items, key)

  proof ratio.always_in_order()
  place = items.partition_point(other => key(other).compare(key(item)) <= 0)
  prove every at in 0..place { key(items[at]).value().is_at_most(key(item).value()) }
  prove every at in place..items.size { key(item).value().is_at_most(key(items[at]).value()) }
  items.insert(place, item)
}

pub fn Fraction.distance(self, other: Fraction) -> Fraction {
  claim result.value() == @value().distance(other.value())

  (mine, theirs) = (@top.mul(other.bottom), other.top.mul(@bottom))
  top = mine.to_integer().sub(theirs.to_integer()).magnitude
  Fraction { top, bottom: @bottom.mul(other.bottom) }
}

pub fn average(fractions: [Fraction]) -> Fraction {
  require fractions.size > 0
  spec values = fractions.map(one => one.value())
  claim result.value() == ratio.mean(values)

  var top = Nat.zero(), bottom = Nat.from_u64(1)
  for done, fraction in fractions {
    invariant top.value() == ratio.total(values[..done]).top
      and bottom.value() == ratio.total(values[..done]).bottom

    top = top.mul(fraction.bottom).add(fraction.top.mul(bottom))
    bottom = bottom.mul(fraction.bottom)
  }

  Fraction { top, bottom: bottom.mul(Nat.from_u64(u64(fractions.size))) }
}

// A number that's been rounded for printing, in units of its last place.
pub data Rounded { units: Nat, places: Places }
pub type Places = Int where 1 <= it <= 4

pub fn Fraction.rounded(self, places: Places) -> Rounded {
  claim result.units.value() == @value().rounded(10.power(places)) and result.places == places

  doubled = @top.mul(Nat.from_u64(2 * u64(10).pow(places))).add(@bottom)
  division = doubled.div_rem(@bottom.shl(1)) else panic("the bottom isn't zero")
  Rounded { units: division.quotient, places }
}

pub fn Rounded.text(self) -> Text {
  digits = @units.decimal().pad_start(@places + 1, '0')
  "{digits[..digits.size - @places]}.{digits[digits.size - @places..]}"
}

pub fn Fraction.decimal(self, places: Places) -> Text { @rounded(places).text() }

// All that's printed of a chance. versus_one is negative, zero or positive, as compare's result is.
pub data Percentage { is_zero: Bool, versus_one: Int, hundredths: Nat }

pub fn Fraction.percentage(self) -> Percentage {
  claim result.is_zero == (@value().top == 0)
  claim result.versus_one == (@value().top - @value().bottom).sign()
  claim result.hundredths.value() == @value().rounded(10_000)

  Percentage {
    is_zero: @top.is_zero(),
    versus_one: @top.compare(@bottom),
    hundredths: @rounded(4).units,
  }
}

// Whether this is above zero, but would round to nothing.
pub fn Percentage.is_tiny(self) -> Bool { not @is_zero and @hundredths.is_zero() }

// Rounding never makes a chance look impossible or certain when it isn't.
pub fn Percentage.text(self) -> Text {
  if @is_zero { return "0%" }
  if @versus_one == 0 { return "100%" }

  match Rounded { units: @hundredths, places: 2 }.text() {
    "0.00" => "<0.01%"
    "100.00" => ">99.99%"
    rounded => "{rounded}%"
  }
}

pub fn Fraction.percent(self) -> Text { @percentage().text() }
