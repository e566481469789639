// The inner loops, which work out one plane of one part's rows.
//
// A row's digits in one plane are its cell. That has the lowest digit for each sky, then the next
// for each sky, and so on, and is padded to a whole number of vectors. Base leaves room for all the
// sums here, so none of them wraps.
import cpu/simd512
import ./digits { Base, Rounds }
import ./edges { Edge, Edges }
import ./graph { Graph, part_size }
import ./turn { Ways }
import ./weather { Weather, most_skies }

const lanes = 8
const widest_cell = most_skies

// Wider cells spread the cost of an edge, but fewer of them fit in the cache.
const best_cell = 48

// Where a cell starts in its scratch space, just above the digits from the plane below.
const low = most_skies

// How far ahead to fetch. Planes are much larger than the cache.
const fetch_distance = 48
const rows_ahead = 3

type Width = Int where 1 <= it <= widest_cell

pub type Layout {
  pub readonly base: Base,
  pub readonly skies: Width,
  pub readonly digits: Width,  // How many digits of each count a cell has.
  pub readonly size: Width,  // How many words it takes.
  pub readonly carry_words: Size,  // How much room a row needs for its carries between planes.
  keep: List<u64>,  // For each of the graph's shifts, a cell that masks its survivors.
}

pub fn Layout.new(graph: Graph, weather: Weather) -> Layout {
  skies = weather.row_skies
  var digits = if skies == 1 { lanes } else { max(best_cell / skies, 1) }
  for fewer in reverse (digits + 1) / 2..digits {
    if fewer * (digits * skies).round_up(lanes) > digits * (fewer * skies).round_up(lanes) {
      digits = fewer
    }
  }

  size = (digits * skies).round_up(lanes)
  keep = graph.shifts.flat_map(shift => List.filled_by(size, at => {
    if at < digits * skies and weather.survives(at % skies, shift) { u64.max_value() } else { 0 }
  }))

  (base, carry_words) = match graph.inflow {
    :light(_, rounds) => (rounds.base, rounds.count * words_per_round(skies))
    :heavy(_, heavy_base) => (heavy_base, skies * words_per_heavy_carry)
  }

  Layout { base, skies, digits, size, carry_words, keep }
}

// One plane's share of a turn. Only the first few digits of a cell can be above zero before it.
pub data Pass { turn: u32, is_lowest: Bool, is_highest: Bool, digits: Int }

// A row that's always zero by now can be left alone, once it's had a turn to clear its cells and
// another to clear the spare one.
pub inline fn Pass.writes(self, first_turn: u32, last_turn: u32) -> Bool {
  first_turn <= @turn and Int(@turn) <= Int(last_turn) + 2
}

// Works out a part's cells from the plane before the turn, and adds each to the total for its set
// of exits. carries has what the plane below hands up, and gets what this one does.
pub fn Layout.push_part(
  self,
  graph: Graph,
  part: Int,
  pass: Pass,
  source: [u64],
  edit cells: [u64],
  edit carries: [u64],
  edit totals: [u64],
) {
  first = part * part_size
  match graph.inflow {
    :light(edges, rounds) if @skies == 1 =>
      push_narrow(graph, edges, rounds, first, pass, source, edit cells, edit carries, edit totals)
    :light(edges, rounds) => push_wide(
      self,
      graph,
      edges,
      rounds,
      first,
      pass,
      source,
      edit cells,
      edit carries,
      edit totals,
    )
    :heavy(edges, _) =>
      push_heavy(self, graph, edges, first, pass, source, edit cells, edit carries, edit totals)
  }
}

// In each round of carrying, a row hands the next plane this many of its cell's words. They end
// with its top digit, as it was before that round.
inline fn words_per_round(skies: Width) -> Width {
  if skies == 1 { 1 } else { skies.round_up(lanes) }
}

// With one sky, a row has one run of edges. Its cell is one vector, and never leaves its register.
simd fn push_narrow(
  graph: Graph,
  edges: Edges<u32>,
  rounds: Rounds,
  first: Size,
  pass: Pass,
  source: [u64],
  edit cells: [u64],
  edit carries: [u64],
  edit totals: [u64],
) {
  simd512.enable()
  base = rounds.base
  for at, row in graph.rows[first..].first_items(part_size) {
    if not pass.writes(row.first_turn, row.last_turn) { continue }

    var sums = pull_narrow(edges.into(first + at, 0), source)
    for edit carry in carries.chunk(at, rounds.count) {
      incoming = if pass.is_lowest { 0 } else { carry }
      carry = sums[lanes - 1]
      below = [incoming, sums[0], sums[1], sums[2], sums[3], sums[4], sums[5], sums[6]]
      for lane in 0..lanes { sums[lane] = base.carried(sums[lane], below[lane]) }
    }

    edit cell = cells.chunk(at, lanes)
    for lane in 0..lanes { cell[lane] = sums[lane] }
    edit total = totals.chunk(row.exit_set, lanes)
    for lane in 0..lanes { total[lane] = total[lane] +% sums[lane] }
  }
}

inline fn pull_narrow(edges: [Edge<u32>], source: [u64]) -> [u64; lanes] {
  claim every lane in 0..lanes { is_exact(result[lane], products(edges, source, lanes, lane)) }

  var sums = [u64(0); lanes]
  for edge in edges {
    from = source.chunk(edge.from, lanes)
    for lane in 0..lanes { sums[lane] = sums[lane] +% from[lane] *% u64(edge.ways) }
  }

  sums
}

// The sum of one word of each edge's cell, times its ways.
spec fn products(edges: [Edge<u32>], source: [u64], size: Int, word: Int) -> Int {
  claim result >= 0

  edges.sum(edge => (source.get(edge.from * size + word) else 0) * edge.ways)
}

spec fn is_exact(word: u64, sum: Int) -> Bool { sum > u64.max_value() or word == sum }

// This is the bound that Rounds.for_ways leaves room for, so those sums do fit.
pub proof fn products_are_bounded(
  edges: [Edge<u32>],
  source: [u64],
  size: Int,
  word: Int,
  rounds: Rounds,
) {
  require every digit in source { digit <= rounds.largest_digit() }
  claim products(edges, source, size, word) <= rounds.largest_digit() * edges.sum(edge => edge.ways)

  if edges.size > 0 {
    products_are_bounded(edges[..edges.size - 1], source, size, word, rounds)
  }
}

simd fn push_wide(
  layout: Layout,
  graph: Graph,
  edges: Edges<u32>,
  rounds: Rounds,
  first: Size,
  pass: Pass,
  source: [u64],
  edit cells: [u64],
  edit carries: [u64],
  edit totals: [u64],
) {
  simd512.enable()
  (base, skies, size) = (rounds.base, layout.skies, layout.size)
  vectors = (pass.digits * skies).ceil_div(lanes)

  var sums = [u64(0); low + widest_cell + most_skies]
  handed = words_per_round(skies)
  top = low + layout.digits * skies - handed

  for at, row in graph.rows[first..].first_items(part_size) {
    if not pass.writes(row.first_turn, row.last_turn) { continue }

    for vector in 0..size / lanes { cells.prefetch((at + rows_ahead) * size + vector * lanes) }
    for vector in 0..handed / lanes {
      carries.prefetch((at + rows_ahead) * handed + vector * lanes)
    }

    for run, shift in graph.shifts {
      incoming = edges.into(first + at, run)
      ahead = edges.ahead(first + at, run, fetch_distance)
      edit to = sums[low + shift..]
      keep = layout.keep[run * size..]
      match vectors {
        0 => {}
        1 => pull<1>(edit to, incoming, ahead, source, size, keep)
        2 => pull<2>(edit to, incoming, ahead, source, size, keep)
        3 => pull<3>(edit to, incoming, ahead, source, size, keep)
        4 => pull<4>(edit to, incoming, ahead, source, size, keep)
        5 => pull<5>(edit to, incoming, ahead, source, size, keep)
        6 => pull<6>(edit to, incoming, ahead, source, size, keep)
        7 => pull<7>(edit to, incoming, ahead, source, size, keep)
        else => pull<8>(edit to, incoming, ahead, source, size, keep)
      }
    }

    for round in 0..rounds.count {
      edit carry = carries.chunk(at * rounds.count + round, handed)
      if not pass.is_lowest { copy_vectors(edit sums[low - handed..low], carry) }
      if not pass.is_highest { copy_vectors(edit carry, sums[top..top + handed]) }
      for vector in reverse 0..size / lanes {
        start = low + vector * lanes
        var digits = [u64(0); lanes]
        for lane in 0..lanes {
          digits[lane] = base.carried(sums[start + lane], sums[start - skies + lane])
        }

        for lane in 0..lanes { sums[start + lane] = digits[lane] }
      }
    }

    edit cell = cells.chunk(at, size)
    edit total = totals.chunk(row.exit_set, size)
    for vector in 0..size / lanes {
      edit digits = sums.chunk(low / lanes + vector, lanes)
      edit cell_part = cell.chunk(vector, lanes)
      edit total_part = total.chunk(vector, lanes)
      for lane in 0..lanes { cell_part[lane] = digits[lane] }
      for lane in 0..lanes { total_part[lane] = total_part[lane] +% digits[lane] }
      for lane in 0..lanes { digits[lane] = 0 }
    }
  }
}

// Adds the first n vectors of each edge's cell, times its ways, to the sums, where keep allows.
inline fn pull<n>(
  edit sums: [u64],
  edges: [Edge<u32>],
  ahead: [Edge<u32>],
  source: [u64],
  size: Width,
  keep: [u64],
) {
  require ahead.size == edges.size
  claim sums.size == (old sums).size and every at in 0..sums.size {
    if at >= n * lanes or keep[at] == 0 {
      sums[at] == (old sums)[at]
    } else {
      keep[at] != u64.max_value()
        or is_exact(sums[at], (old sums)[at] + products(edges, source, size, at))
    }
  }

  var pulled = [[u64(0); lanes]; n]
  for index, edge in edges {
    invariant every v in 0..n {
      every l in 0..lanes {
        is_exact(pulled[v][l], products(edges[..index], source, size, v * lanes + l))
      }
    }

    for vector in 0..n {
      source.prefetch(Int(ahead[index].from) * size + vector * lanes)
    }

    start = Int(edge.from) * size
    cell = source[start..start + n * lanes]
    for vector in 0..n {
      // The words before this one have the edge's share. Without these, the search is very slow.
      invariant has_pulled(pulled, vector * lanes, edges, index, source, size)

      for lane in 0..lanes {
        invariant has_pulled(pulled, vector * lanes + lane, edges, index, source, size)

        pulled[vector][lane] = pulled[vector][lane] +% cell[vector * lanes + lane] *% u64(edge.ways)
      }
    }
  }

  edit to = sums[..n * lanes]
  kept = keep[..n * lanes]
  for vector in 0..n {
    for lane in 0..lanes {
      at = vector * lanes + lane
      to[at] = to[at] +% (pulled[vector][lane] & kept[at])
    }
  }
}

spec fn has_pulled(
  pulled: [[u64; lanes]],
  words: Int,
  edges: [Edge<u32>],
  index: Int,
  source: [u64],
  size: Int,
) -> Bool {
  0 <= index < edges.size and every vector in 0..pulled.size {
    every lane in 0..lanes {
      word = vector * lanes + lane
      if word < words {
        is_exact(pulled[vector][lane], products(edges[..index + 1], source, size, word))
      } else {
        is_exact(pulled[vector][lane], products(edges[..index], source, size, word))
      }
    }
  }
}

// copy_from would be a call, which costs more than these few moves.
inline fn copy_vectors(edit to: [u64], from: [u64]) {
  for vector in 0..to.size / lanes {
    var words = [u64(0); lanes]
    source = from.chunk(vector, lanes)
    for lane in 0..lanes { words[lane] = source[lane] }
    edit target = to.chunk(vector, lanes)
    for lane in 0..lanes { target[lane] = words[lane] }
  }
}

// A row hands the next plane one carry for each sky, as the low and high halves of an i128.
const words_per_heavy_carry = 2

// A heavy graph's sums take two words each, so they don't go in vectors. Nor do they need rounds of
// carrying: each sky's carry goes up through all its digits, and then on to the next plane.
fn push_heavy(
  layout: Layout,
  graph: Graph,
  edges: Edges<Ways>,
  first: Size,
  pass: Pass,
  source: [u64],
  edit cells: [u64],
  edit carries: [u64],
  edit totals: [u64],
) {
  (base, skies, size) = (layout.base, layout.skies, layout.size)
  for at, row in graph.rows[first..].first_items(part_size) {
    if not pass.writes(row.first_turn, row.last_turn) { continue }

    var sums = [i128(0); widest_cell + most_skies]
    for run, shift in graph.shifts {
      keep = layout.keep[run * size..][..pass.digits * skies]
      edit to = sums[shift..shift + keep.size]
      for edge in edges.into(first + at, run) {
        from = source.chunk(edge.from, size)[..keep.size]
        for word, digit in from { to[word] += i128(digit & keep[word]) * edge.ways }
      }
    }

    edit cell = cells.chunk(at, size)
    edit total = totals.chunk(row.exit_set, size)
    for sky in 0..skies {
      edit halves = carries.chunk(at * skies + sky, words_per_heavy_carry)
      var carry = if pass.is_lowest { i128(0) } else { (i128(halves[1]) << 64) + halves[0] }
      for digit in 0..layout.digits {
        word = digit * skies + sky
        carry += sums[word]
        cell[word] = u64.wrap(carry) & base.mask()
        total[word] += cell[word]
        carry >>= base.bits
      }

      (halves[0], halves[1]) = (u64.wrap(carry), u64(carry >> 64))
    }
  }
}
