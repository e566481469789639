fn between(low: Size, high: Size, bottom: Size) -> Bounds {
  Bounds { low: Fraction.of(low, bottom), high: Fraction.of(high, bottom) }
}

test "bounds have a text only if all that's between them prints the same" {
  expect between(123_350, 123_449, 1_000_000).percent() == "12.34%"
  expect between(123_449, 123_450, 1_000_000).percent() is none
  expect between(25, 34, 100).decimal(1) == "0.3"
  expect between(24, 25, 100).decimal(1) is none
}

test "what may yet be impossible or certain has no text" {
  expect between(0, 1, 1_000_000).percent() is none
  expect between(999_999, 1_000_000, 1_000_000).percent() is none
  expect between(0, 0, 1).percent() == "0%"
}
