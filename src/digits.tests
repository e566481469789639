test "sums of digits are read lowest first" (sums: List<(u64, u32)>, ways: u32) {
  base = Base.for_ways(ways)
  var expected = Nat.zero()
  for (sum, times) in reverse sums {
    expected = expected.shl(base.bits).add(Nat.from_u64(sum).mul(Nat.from_u64(times)))
  }

  expect base.number(sums.size, place => i128(sums[place].0) * sums[place].1) == expected
}

test "the largest digits times all of the ways fit in a word" {
  ways = u64.max_value() >> each(3..64)
  base = Base.for_ways(ways)
  expect (2 * base.mask() + 1).checked_mul(ways) is not none
  expect (base.rounds == 1) == (ways < 1 << 31)
}
