// What's known of a number while some games are still going. Both ends are exact.
part proofs/between

import ./fraction { Fraction, Places }
import ./ratio { Ratio }

// The number is at least low, and at most high.
pub data Bounds { low: Fraction, high: Fraction }

pub spec fn Bounds.holds(self, number: Ratio) -> Bool {
  @low.value().is_at_most(number) and number.is_at_most(@high.value())
}

// These two return the text that every number between the ends is printed as, if there's just one.
pub fn Bounds.percent(self) -> Text? {
  claim if result is not none { (@low.value().top == 0) == (@high.value().top == 0) }
  claim if result is some(text) {
    every number: Fraction {
      if @holds(number.value()) { number.percent() == text }
    }
  }

  proof same_percentage(self)
  low = @low.percentage()
  if low == @high.percentage() { low.text() } else { none }
}

pub fn Bounds.decimal(self, places: Places) -> Text? {
  claim if result is some(text) {
    every number: Fraction {
      if @holds(number.value()) { number.decimal(places) == text }
    }
  }

  proof same_rounded(self, places)
  low = @low.rounded(places)
  if low == @high.rounded(places) { low.text() } else { none }
}

pub fn Bounds.is_exact(self) -> Bool { @low.compare(@high) == 0 }

// Whether this number is less than the other, wherever each is between its ends.
pub fn Bounds.is_below(self, other: Bounds) -> Bool {
  claim result == @high.value().is_below(other.low.value())
  claim every number: Ratio {
    if result and other.holds(number) { @high.value().is_below(number) }
  }

  @high.compare(other.low) < 0
}

// Returns none if that depends on where the number is between its ends.
pub fn Bounds.is_at_most(self, most: Fraction) -> Bool? {
  claim if result is some(answer) {
    every number: Ratio {
      if @holds(number) { answer == number.is_at_most(most.value()) }
    }
  }

  if @high.compare(most) <= 0 { true } else if @low.compare(most) > 0 { false } else { none }
}

pub fn Bounds.width(self) -> Fraction { @high.distance(@low) }

pub fn Bounds.distance(self, point: Fraction) -> Bounds {
  claim every number: Ratio {
    if @holds(number) { result.holds(number.distance(point.value())) }
  }

  proof distances_between(self, point.value())
  (from_low, from_high) = (@low.distance(point), @high.distance(point))
  if point.compare(@low) <= 0 { return Bounds { low: from_low, high: from_high } }
  if point.compare(@high) >= 0 { return Bounds { low: from_high, high: from_low } }

  high = if from_low.compare(from_high) > 0 { from_low } else { from_high }
  Bounds { low: Fraction.of(0, 1), high }
}

pub fn average(all: [Bounds]) -> Bounds {
  require all.size > 0
  claim every numbers: List<Ratio> {
    if numbers.size == all.size and every at, one in all { one.holds(numbers[at]) } {
      result.holds(ratio.mean(numbers))
    }
  } by {
    ratio.mean_keeps_order(all.map(one => one.low.value()), numbers)
    ratio.mean_keeps_order(numbers, all.map(one => one.high.value()))
  }

  Bounds {
    low: fraction.average(all.map(one => one.low)),
    high: fraction.average(all.map(one => one.high)),
  }
}
