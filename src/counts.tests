const full_block: Block = [u32.max_value(); lanes]

fn plain_sum(counts: Counts, edges: [Edge]) -> Nat {
  var total = Nat.zero()
  for edge in edges.filter(edge => edge.from < counts.size) {
    row = counts.blocks[edge.from * counts.width..(edge.from + 1) * counts.width]
    total = total.add(to_nat(row).mul(Nat.from_u64(edge.ways)))
  }

  total
}

test "digits are read lowest first" {
  number = to_nat([[5, 1, 0, 0, 0, 0, 0, 0], [0, 0, 3, 0, 0, 0, 0, 0]])
  expect number == Nat.from_limbs([(1 << 32) + 5, 0, 0, 0, 0, 3])
}

test "sums agree with the library's big numbers" (blocks: [Block; 6], picks: List<(u8, u32)>) {
  counts = Counts { blocks: copy blocks[..], width: 2, size: 3 }
  edges = picks.map(((from, ways)) => Edge { from: from % 4, ways }).sorted_by(edge => edge.from)
  most_ways = max(edges.map(edge => edge.ways).max() else 1, 1)
  expect counts.sum_along(edges, 3, u32.max_value() / most_ways) == plain_sum(counts, edges)
}

test "the largest digits and the most ways don't overflow a lane" {
  counts = Counts { blocks: [full_block, full_block], width: 2, size: 1 }
  ways: u32 = each(1, 3, 0x1000_0000, 0x5555_5555, u32.max_value())
  edges = List.filled(part_size + 7, Edge { from: 0, ways })
  expect counts.sum_along(edges, 3, u32.max_value() / ways) == plain_sum(counts, edges)
}

test "adding up rows carries from one block to the next" {
  rows = List.filled_by(2 * 5, at => if at % 2 == 0 { full_block } else { zero_block })
  expect sum_rows(rows, 2) == to_nat([full_block]).mul(Nat.from_u64(5))
}
