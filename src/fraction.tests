test "fractions compare by their value" (a: u8, b: u8, c: u8, d: u8) {
  expect Fraction.of(a, Int(b) + 1).compare(Fraction.of(c, Int(d) + 1)).sign()
    == (Int(a) * (Int(d) + 1) - Int(c) * (Int(b) + 1)).sign()
}

test "distances and averages" {
  (third, half) = (Fraction.of(1, 3), Fraction.of(1, 2))
  expect third.distance(half).compare(Fraction.of(1, 6)) == 0
  expect half.distance(third).compare(Fraction.of(1, 6)) == 0
  expect average([third, half, Fraction.of(0, 7)]).compare(Fraction.of(5, 18)) == 0
}

test "a half rounds up" {
  expect Fraction.of(1, 4).decimal(1) == "0.3"
  expect Fraction.of(249, 1000).decimal(1) == "0.2"
  expect Fraction.of(1999, 200).decimal(2) == "10.00"
  expect Fraction.of(2, 3).percent() == "66.67%"
}

test "only what's impossible is 0%, and only what's certain is 100%" {
  expect [0, 1, 50, 999_949, 999_999, 1_000_000].map(top => Fraction.of(top, 1_000_000).percent())
    == ["0%", "<0.01%", "0.01%", "99.99%", ">99.99%", "100%"]
}

test "sorting keeps equal fractions in their order" (parts: List<(u8, u8)>) {
  var items =
    List.filled_by(parts.size, at => (Fraction.of(parts[at].0 % 4, 1 + parts[at].1 % 4), at))
  var expected = copy items
  expected.sort_with((a, b) => a.0.compare(b.0) < 0)
  sort(edit items, item => item.0)
  expect items == expected
}
