fn between(low: Size, high: Size, bottom: Size) -> Bounds {
  Bounds { low: Fraction.of(low, bottom), high: Fraction.of(high, bottom) }
}

test "bounds have a text only if all that's between them prints the same" {
  expect between(123_350, 123_449, 1_000_000).percent() == "12.34%"
  expect between(123_449, 123_450, 1_000_000).percent() is none
  expect between(25, 34, 100).decimal(1) == "0.3"
  expect between(24, 25, 100).decimal(1) is none
}

test "what may yet be impossible or certain has no text" {
  expect between(0, 1, 1_000_000).percent() is none
  expect between(999_999, 1_000_000, 1_000_000).percent() is none
  expect between(0, 0, 1).percent() == "0%"
}

test "the distance of any number between the ends is within bounds" (three: [u8; 3], point: u8) {
  sorted = three.sorted()
  target = Fraction.of(point, 7)
  distance = Fraction.of(sorted[1], 7).distance(target)
  Bounds { low, high } = between(sorted[0], sorted[2], 7).distance(target)
  expect low.compare(distance) <= 0 and distance.compare(high) <= 0
}

test "bounds that touch aren't in a known order" {
  expect between(1, 2, 9).is_below(between(3, 4, 9))
  expect not between(1, 3, 9).is_below(between(3, 4, 9))
}
