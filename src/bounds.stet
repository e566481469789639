// What's known of a number while some games are still going. Both ends are exact.
import ./fraction { Fraction }

// The number is at least low, and at most high.
pub data Bounds { low: Fraction, high: Fraction }

// Returns the text that every number between the ends is printed as, if there's just one.
pub fn Bounds.percent(self) -> Text? { if_same(@low.percent(), @high.percent()) }

pub fn Bounds.decimal(self, places: Int) -> Text? {
  require places > 0

  if_same(@low.decimal(places), @high.decimal(places))
}

fn if_same(take low: Text, high: Str) -> Text? {
  if low == high { low } else { none }
}
