// The inner loops for a light graph, whose sums each fit in a word, and are worked out in vectors.
part of cells

// Where a cell starts in its scratch space, just above the digits from the plane below.
const low = most_skies

// How far ahead to fetch. Planes are much larger than the cache.
const fetch_distance = 48
const rows_ahead = 3

// In each round of carrying, a row hands the next plane this many of its cell's words. They end
// with its top digit, as it was before that round.
inline fn words_per_round(skies: Width) -> Width {
  if skies == 1 { 1 } else { skies.round_up(lanes) }
}

// With one sky, a row has one run of edges. Its cell is one vector, and never leaves its register.
simd fn push_narrow(
  graph: Graph,
  edges: Edges<u32>,
  rounds: Rounds,
  first: Size,
  pass: Pass,
  source: [u64],
  edit cells: [u64],
  edit carries: [u64],
  edit totals: [u64],
) {
  simd512.enable()
  base = rounds.base
  for at, row in graph.rows[first..].first_items(part_size) {
    if not pass.writes(row.first_turn, row.last_turn) { continue }

    var sums = pull_narrow(edges.into(first + at, 0), source)
    for edit carry in carries.chunk(at, rounds.count) {
      incoming = if pass.is_lowest { 0 } else { carry }
      carry = sums[lanes - 1]
      below = [incoming, sums[0], sums[1], sums[2], sums[3], sums[4], sums[5], sums[6]]
      for lane in 0..lanes { sums[lane] = base.carried(sums[lane], below[lane]) }
    }

    edit cell = cells.chunk(at, lanes)
    for lane in 0..lanes { cell[lane] = sums[lane] }
    edit total = totals.chunk(row.exit_set, lanes)
    for lane in 0..lanes { total[lane] = total[lane] +% sums[lane] }
  }
}

inline fn pull_narrow(edges: [Edge<u32>], source: [u64]) -> [u64; lanes] {
  claim every lane in 0..lanes { is_exact(result[lane], products(edges, source, lanes, lane)) }

  var sums = [u64(0); lanes]
  for edge in edges {
    from = source.chunk(edge.from, lanes)
    for lane in 0..lanes { sums[lane] = sums[lane] +% from[lane] *% u64(edge.ways) }
  }

  sums
}

// The sum of one word of each edge's cell, times its ways.
spec fn products(edges: [Edge<u32>], source: [u64], size: Int, word: Int) -> Int {
  claim result >= 0

  edges.sum(edge => (source.get(edge.from * size + word) else 0) * edge.ways)
}

spec fn is_exact(word: u64, sum: Int) -> Bool { sum > u64.max_value() or word == sum }

// This is the bound that Rounds.for_ways leaves room for, so those sums do fit.
pub proof fn products_are_bounded(
  edges: [Edge<u32>],
  source: [u64],
  size: Int,
  word: Int,
  rounds: Rounds,
) {
  require every digit in source { digit <= rounds.largest_digit() }
  claim products(edges, source, size, word) <= rounds.largest_digit() * edges.sum(edge => edge.ways)

  if edges.size > 0 {
    products_are_bounded(edges[..edges.size - 1], source, size, word, rounds)
  }
}

simd fn push_wide(
  layout: Layout,
  graph: Graph,
  edges: Edges<u32>,
  rounds: Rounds,
  first: Size,
  pass: Pass,
  source: [u64],
  edit cells: [u64],
  edit carries: [u64],
  edit totals: [u64],
) {
  simd512.enable()
  (base, skies, size) = (rounds.base, layout.skies, layout.size)
  vectors = (pass.digits * skies).ceil_div(lanes)

  var sums = [u64(0); low + widest_cell + most_skies]
  handed = words_per_round(skies)
  top = low + layout.digits * skies - handed

  for at, row in graph.rows[first..].first_items(part_size) {
    if not pass.writes(row.first_turn, row.last_turn) { continue }

    for vector in 0..size / lanes { cells.prefetch((at + rows_ahead) * size + vector * lanes) }
    for vector in 0..handed / lanes {
      carries.prefetch((at + rows_ahead) * handed + vector * lanes)
    }

    for run, shift in graph.shifts {
      incoming = edges.into(first + at, run)
      ahead = edges.ahead(first + at, run, fetch_distance)
      edit to = sums[low + shift..]
      keep = layout.keep[run * size..]
      match vectors {
        0 => {}
        1 => pull<1>(edit to, incoming, ahead, source, size, keep)
        2 => pull<2>(edit to, incoming, ahead, source, size, keep)
        3 => pull<3>(edit to, incoming, ahead, source, size, keep)
        4 => pull<4>(edit to, incoming, ahead, source, size, keep)
        5 => pull<5>(edit to, incoming, ahead, source, size, keep)
        6 => pull<6>(edit to, incoming, ahead, source, size, keep)
        7 => pull<7>(edit to, incoming, ahead, source, size, keep)
        else => pull<8>(edit to, incoming, ahead, source, size, keep)
      }
    }

    for round in 0..rounds.count {
      edit carry = carries.chunk(at * rounds.count + round, handed)
      if not pass.is_lowest { copy_vectors(edit sums[low - handed..low], carry) }
      if not pass.is_highest { copy_vectors(edit carry, sums[top..top + handed]) }
      for vector in reverse 0..size / lanes {
        start = low + vector * lanes
        var digits = [u64(0); lanes]
        for lane in 0..lanes {
          digits[lane] = base.carried(sums[start + lane], sums[start - skies + lane])
        }

        for lane in 0..lanes { sums[start + lane] = digits[lane] }
      }
    }

    edit cell = cells.chunk(at, size)
    edit total = totals.chunk(row.exit_set, size)
    for vector in 0..size / lanes {
      edit digits = sums.chunk(low / lanes + vector, lanes)
      edit cell_part = cell.chunk(vector, lanes)
      edit total_part = total.chunk(vector, lanes)
      for lane in 0..lanes { cell_part[lane] = digits[lane] }
      for lane in 0..lanes { total_part[lane] = total_part[lane] +% digits[lane] }
      for lane in 0..lanes { digits[lane] = 0 }
    }
  }
}

// Adds the first n vectors of each edge's cell, times its ways, to the sums, where keep allows.
inline fn pull<n>(
  edit sums: [u64],
  edges: [Edge<u32>],
  ahead: [Edge<u32>],
  source: [u64],
  size: Width,
  keep: [u64],
) {
  require ahead.size == edges.size
  claim sums.size == (old sums).size and every at in 0..sums.size {
    if at >= n * lanes or keep[at] == 0 {
      sums[at] == (old sums)[at]
    } else {
      keep[at] != u64.max_value()
        or is_exact(sums[at], (old sums)[at] + products(edges, source, size, at))
    }
  }

  var pulled = [[u64(0); lanes]; n]
  for index, edge in edges {
    invariant every v in 0..n {
      every l in 0..lanes {
        is_exact(pulled[v][l], products(edges[..index], source, size, v * lanes + l))
      }
    }

    for vector in 0..n {
      source.prefetch(Int(ahead[index].from) * size + vector * lanes)
    }

    start = Int(edge.from) * size
    cell = source[start..start + n * lanes]
    for vector in 0..n {
      // The words before this one have the edge's share. Without these, the search is very slow.
      invariant has_pulled(pulled, vector * lanes, edges, index, source, size)

      for lane in 0..lanes {
        invariant has_pulled(pulled, vector * lanes + lane, edges, index, source, size)

        pulled[vector][lane] = pulled[vector][lane] +% cell[vector * lanes + lane] *% u64(edge.ways)
      }
    }
  }

  edit to = sums[..n * lanes]
  kept = keep[..n * lanes]
  for vector in 0..n {
    for lane in 0..lanes {
      at = vector * lanes + lane
      to[at] = to[at] +% (pulled[vector][lane] & kept[at])
    }
  }
}

spec fn has_pulled(
  pulled: [[u64; lanes]],
  words: Int,
  edges: [Edge<u32>],
  index: Int,
  source: [u64],
  size: Int,
) -> Bool {
  0 <= index < edges.size and every vector in 0..pulled.size {
    every lane in 0..lanes {
      word = vector * lanes + lane
      if word < words {
        is_exact(pulled[vector][lane], products(edges[..index + 1], source, size, word))
      } else {
        is_exact(pulled[vector][lane], products(edges[..index], source, size, word))
      }
    }
  }
}

// copy_from would be a call, which costs more than these few moves.
inline fn copy_vectors(edit to: [u64], from: [u64]) {
  for vector in 0..to.size / lanes {
    var words = [u64(0); lanes]
    source = from.chunk(vector, lanes)
    for lane in 0..lanes { words[lane] = source[lane] }
    edit target = to.chunk(vector, lanes)
    for lane in 0..lanes { target[lane] = words[lane] }
  }
}
