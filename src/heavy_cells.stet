// The inner loop for a heavy graph. Its sums take two words each, so they don't go in vectors. Nor
// do they need rounds of carrying: each sky's carry goes up through all its digits, and then on to
// the next plane.
part of cells

// A row hands the next plane one carry for each sky, as the low and high halves of an i128.
const words_per_heavy_carry = 2

fn push_heavy(
  layout: Layout,
  graph: Graph,
  edges: Edges<Ways>,
  first: Size,
  pass: Pass,
  source: [u64],
  edit cells: [u64],
  edit carries: [u64],
  edit totals: [u64],
) {
  (base, skies, size) = (layout.base, layout.skies, layout.size)
  for at, row in graph.rows[first..].first_items(part_size) {
    if not pass.writes(row.first_turn, row.last_turn) { continue }

    var sums = [i128(0); widest_cell + most_skies]
    for run, shift in graph.shifts {
      keep = layout.keep[run * size..][..pass.digits * skies]
      edit to = sums[shift..shift + keep.size]
      for edge in edges.into(first + at, run) {
        from = source.chunk(edge.from, size)[..keep.size]
        ways = u64(edge.ways)
        for word, digit in from { to[word] += i128(digit & keep[word]) * ways }
      }
    }

    edit cell = cells.chunk(at, size)
    edit total = totals.chunk(row.exit_set, size)
    for sky in 0..skies {
      edit halves = carries.chunk(at * skies + sky, words_per_heavy_carry)
      var carry = if pass.is_lowest { i128(0) } else { (i128(halves[1]) << 64) + halves[0] }
      for digit in 0..layout.digits {
        word = digit * skies + sky
        carry += sums[word]
        cell[word] = u64.wrap(carry) & base.mask()
        total[word] += cell[word]
        carry >>= base.bits
      }

      (halves[0], halves[1]) = (u64.wrap(carry), u64(carry >> 64))
    }
  }
}
