// For each position, the number of outcomes that are there now. These soon run to hundreds of bits,
// so all of them are kept in one list, at the same width, and are worked on a vector at a time.
import big { Nat }
import parallel
import ./graph { Edge, Graph }

const digit_bits = 32
const lanes = 8

// Part of a count, in base 2^32, lowest digit first. A digit times an edge's ways fits in a u64.
type Block = [u32; lanes]
const zero_block: Block = [0; lanes]

// How many positions or edges a thread takes at a time.
const part_size = 2048

// The count for position i is the width blocks from i * width on, for i below size. Any blocks
// after those are left over from an earlier turn.
pub type Counts { blocks: List<Block>, width: Size, size: Size }

// Before the first roll there's one outcome, and it's at the start.
pub fn Counts.start() -> Counts {
  Counts { blocks: [[1, 0, 0, 0, 0, 0, 0, 0]], width: 1, size: 1 }
}

// What one turn made of the outcomes that were unfinished before it.
pub data Flow { won: Nat, lost: Nat, unfinished: Nat }

// Replaces these counts with those one turn after before's, and adds up where the outcomes went. No
// count can be above whole.
pub fn Counts.follow(edit self, before: Counts, graph: Graph, turn: Size, whole: Nat) -> Flow {
  width = whole.bit_length().ceil_div(digit_bits * lanes)
  size = graph.reached_by(turn)
  (@width, @size) = (width, size)
  @blocks.grow_to(size * width, zero_block)

  // The ways of a run of this many edges add up to less than 2^32.
  run = Int(u32.max_value() / graph.ways_per_turn)

  bounds = List.filled_by(size.ceil_div(part_size) + 1, part => min(part * part_size, size) * width)
  totals = parallel.map_parts(edit @blocks, bounds, (part, edit rows) => {
    fill_rows(edit rows, width, part * part_size, graph, before, run)
    sum_rows(rows, width)
  })

  Flow {
    won: before.sum_along(graph.wins, width, run),
    lost: before.sum_along(graph.losses, width, run),
    unfinished: sum(totals),
  }
}

// Each position pulls its count from those that lead to it, so no two threads write to one place.
simd fn fill_rows(
  edit rows: [Block],
  width: Size,
  first: Int,
  graph: Graph,
  before: Counts,
  run: Int,
) {
  for index in 0..rows.size / width {
    edit row = rows[index * width..(index + 1) * width]
    row.fill(zero_block)
    add_along(edit row, graph.edges_into(first + index), before, run)
  }
}

// Returns the sum of each edge's ways times the count that it comes from.
fn Counts.sum_along(self, edges: [Edge], width: Size, run: Int) -> Nat {
  live = edges[..edges.partition_point(edge => edge.from < @size)]
  sum(parallel.map(live.chunks(part_size).list(), part => @sum_part(part, width, run)))
}

simd fn Counts.sum_part(self, edges: [Edge], width: Size, run: Int) -> Nat {
  var row = List.filled(width, zero_block)
  add_along(edit row, edges, self, run)
  to_nat(row)
}

inline fn add_along(edit row: [Block], edges: [Edge], before: Counts, run: Int) {
  for start in 0..edges.size by run { add_run(edit row, edges[start..].first_items(run), before) }
}

// Adds each edge's ways times the count that it comes from to row. The ways add up to less than
// 2^32, so a lane has room for all its products, the row's digit and a carry, and never wraps.
inline fn add_run(edit row: [Block], edges: [Edge], before: Counts) {
  var carry: u64 = 0
  for place, edit block in row {
    var sums = [u64(0); lanes]
    if place < before.width {
      for edge in edges {
        if edge.from >= before.size { break }  // This and the rest haven't been reached yet.
        source = before.blocks[Int(edge.from) * before.width + place]
        for lane in 0..lanes {
          sums[lane] = sums[lane] +% u64(source[lane]) * u64(edge.ways)
        }
      }
    }

    for lane in 0..lanes {
      digit = sums[lane] + block[lane] + carry
      block[lane] = u32.wrap(digit)
      carry = digit >> digit_bits
    }
  }

  if carry != 0 { panic("a count is larger than the whole") }
}

// A part has far fewer than 2^32 rows, so a lane never wraps.
simd fn sum_rows(rows: [Block], width: Size) -> Nat {
  var total = List.filled(width, zero_block), carry: u64 = 0
  for place, edit block in total {
    var sums = [u64(0); lanes]
    for at in place..rows.size by width {
      for lane in 0..lanes { sums[lane] = sums[lane] +% u64(rows[at][lane]) }
    }

    for lane in 0..lanes {
      digit = sums[lane] + carry
      block[lane] = u32.wrap(digit)
      carry = digit >> digit_bits
    }
  }

  if carry != 0 { panic("the counts add up to more than the whole") }
  to_nat(total)
}

fn to_nat(row: [Block]) -> Nat {
  var limbs = List<u64>()
  for block in row {
    for lane in 0..lanes by 2 {
      limbs.push(u64(block[lane]) | (u64(block[lane + 1]) << digit_bits))
    }
  }

  Nat.from_limbs(limbs)
}

fn sum(numbers: [Nat]) -> Nat {
  var total = Nat.zero()
  for number in numbers { total = total.add(number) }
  total
}
