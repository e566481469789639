test "sums of digits are read lowest first" (sums: List<(u64, u32)>, ways: u32) {
  base = Rounds.for_ways(ways).base
  var expected = Nat.zero()
  for (sum, times) in reverse sums {
    expected = expected.shl(base.bits).add(Nat.from_u64(sum).mul(Nat.from_u64(times)))
  }

  expect base.number(sums.size, place => i128(sums[place].0) * sums[place].1) == expected
}

test "the largest digits times all of the ways fit in a word" {
  ways = (u64.max_value() >> each(3..63)) / 4 * each(2, 3, 4) + each(0, 3)
  Rounds { base, count } = Rounds.for_ways(ways)
  var largest = u64.max_value()
  for _ in 0..count { largest = base.mask() + (largest >> base.bits) }

  expect largest.checked_mul(ways) is not none and largest < 1 << 53
  expect count == 1 or ways >= 1 << 31
}
