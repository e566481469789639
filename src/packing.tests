test "every count reads back, whatever is written beside it" (counts: List<(u16, u16)>) {
  largest = counts.map(((a, b)) => Int(max(max(a, b), 1)))
  fields = lay_out(largest) else {
    expect largest.sum(count => count.bit_width()) > 64
    return
  }

  var state: State = 0
  for i, field in fields { state = field.set(state, counts[i].0) }
  for i, field in reverse fields { state = field.set(state, counts[i].1) }
  for i, field in fields { expect field.get(state) == counts[i].1 }
}

test "the word can be filled to its last bit, and no further" {
  fields = lay_out(List.filled(16, 15)) else panic("16 fields of 4 bits fit")
  expect fields[15].set(0, 15) == 0xf000_0000_0000_0000
  expect fields[15].get(u64.max_value()) == 15
  expect lay_out(List.filled(16, 15) + [1]) is none
}
