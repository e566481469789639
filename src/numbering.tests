// The states come from a small range, so that many are repeated.
test "a state's number is its place among those seen so far" (bytes: List<u8>, shift: u8) {
  var numbering = Numbering.new(), seen = List<State>()
  for byte in bytes {
    state = (u64(byte) + 1) << (Int(shift) % 56)
    seen.push_unique(state)
    expect seen.find(state) == Int(numbering.number(state))
  }

  expect numbering.states == seen
}

test "numbers survive as the table grows" {
  var numbering = Numbering.new()
  for _ in 0..2 {
    for i in 0..5000 { expect numbering.number(u64(i) + 1) == i }
  }
}
