// For each row, the number of outcomes that are there now.
//
// These soon run to hundreds of bits. They're kept in planes, each of which has a few digits of
// every count, and a turn works through one plane at a time. That keeps what's being read in the
// cache, and needs only one spare plane to write to.
import big { Nat }
import parallel
import cpu/simd512
import ./board { Status }
import ./digits { Base }
import ./graph { Graph, Part, forever, part_size }

// A row's digits in one plane are its cell, which is one vector.
const lanes = 8

pub type Counts {
  base: Base,
  planes: List<List<u64>>,  // The lowest digits come first.
  spare: List<u64>,
  carries: List<u64>,  // For each row and round, the top digit of the last plane.
  turn: Int,
  pub readonly census: Census,
}

// How many outcomes are unfinished, and how many ways they have to win and lose on the next turn.
pub data Census { unfinished: Nat, winning: Nat, losing: Nat }

// A census of one plane, before any carrying. It has a cell for each Status.
type Sums = [[i128; lanes]; 3]
const no_sums: Sums = [[0; lanes]; 3]

// Before the first roll there's one outcome, and it's at the start.
pub fn Counts.start(graph: Graph) -> Counts {
  base = Base.for_ways(graph.most_ways_in)
  var plane = empty_plane(graph)
  plane[graph.start * lanes] = 1

  part = graph.parts[graph.start / part_size]
  var totals = List.filled(part.exit_sets.size * lanes, u64(0))
  totals[Int(graph.rows[graph.start].exit_set) * lanes] = 1

  Counts {
    base,
    planes: [plane],
    spare: empty_plane(graph),
    carries: List.filled(graph.rows.size * base.rounds, 0),
    turn: 0,
    census: Census.of(base, [weigh(part, totals)]),
  }
}

fn empty_plane(graph: Graph) -> List<u64> { List.filled(graph.rows.size * lanes, 0) }

// Roughly how many vectors the next turn has to add up.
pub fn Counts.effort(self, graph: Graph) -> Int {
  (graph.edges.size + graph.rows.size) * @planes.size
}

pub fn Counts.add_turn(edit self, graph: Graph) {
  @turn += 1
  most = @census.unfinished.mul(Nat.from_u64(graph.ways_per_turn))
  while @planes.size * lanes < @base.digits_in(most) { @planes.push(empty_plane(graph)) }

  sums = List.filled_by(@planes.size, plane => @push_plane(graph, plane))
  @census = Census.of(@base, sums)
}

fn Counts.push_plane(edit self, graph: Graph, plane: Int) -> Sums {
  pass = Pass { base: @base, turn: u32(min(@turn, forever)), is_lowest: plane == 0 }
  source = @planes[plane][..]
  edit cells = @spare[..]
  edit carries = @carries[..]
  var by_part = List.filled(graph.parts.size, no_sums)
  parallel.each_index(graph.parts.size, at => {
    part = graph.parts[at]
    if pass.writes(part.first_turn, part.last_turn) {
      var totals = List.filled(part.exit_sets.size * lanes, u64(0))
      push_rows(
        edit cells.chunk_up_to(at, part_size * lanes),
        edit carries.chunk_up_to(at, part_size * pass.base.rounds),
        edit totals,
        source,
        graph,
        at * part_size,
        pass,
      )
      by_part[at] = weigh(part, totals)
    }
  })

  swap(edit @spare, edit @planes[plane])
  var sums = no_sums
  for part in by_part {
    for status in 0..3 {
      for lane in 0..lanes { sums[status][lane] += part[status][lane] }
    }
  }

  sums
}

type Pass { base: Base, turn: u32, is_lowest: Bool }

// A row that's always zero by now can be left alone, once it's had a turn to clear its cells and
// another to clear the spare one.
inline fn Pass.writes(self, first_turn: u32, last_turn: u32) -> Bool {
  first_turn <= @turn and Int(@turn) <= Int(last_turn) + 2
}

// Works out the cells of one part's rows, and adds each to the total for its set of exits. Base
// leaves room for these sums, so none of them wraps.
simd fn push_rows(
  edit cells: [u64],
  edit carries: [u64],
  edit totals: [u64],
  source: [u64],
  graph: Graph,
  first: Size,
  pass: Pass,
) {
  simd512.enable()
  (bits, mask, rounds) = (pass.base.bits, pass.base.mask(), pass.base.rounds)
  for at, row in graph.rows[first..].first_items(part_size) {
    if not pass.writes(row.first_turn, row.last_turn) { continue }

    var sums = [u64(0); lanes]
    for edge in graph.edges_into(first + at) {
      from = source.chunk(edge.from, lanes)
      for lane in 0..lanes { sums[lane] = sums[lane] +% from[lane] *% u64(edge.ways) }
    }

    for edit carry in carries.chunk(at, rounds) {
      incoming = if pass.is_lowest { 0 } else { carry }
      carry = sums[lanes - 1]
      below = [incoming, sums[0], sums[1], sums[2], sums[3], sums[4], sums[5], sums[6]]
      for lane in 0..lanes { sums[lane] = (sums[lane] & mask) +% (below[lane] >> bits) }
    }

    edit cell = cells.chunk(at, lanes)
    for lane in 0..lanes { cell[lane] = sums[lane] }
    edit total = totals.chunk(row.exit_set, lanes)
    for lane in 0..lanes { total[lane] = total[lane] +% sums[lane] }
  }
}

fn weigh(part: Part, totals: [u64]) -> Sums {
  var sums = no_sums
  for set, exits in part.exit_sets {
    for lane, total in totals.chunk(set, lanes) {
      sums[Int(Status.playing)][lane] += total
      for exit in exits { sums[Int(exit.status)][lane] += i128(total) * exit.ways }
    }
  }

  sums
}

fn Census.of(base: Base, planes: [Sums]) -> Census {
  numbers = List.filled_by(3, status => {
    base.number(planes.size * lanes, place => planes[place / lanes][status][place % lanes])
  })

  Census {
    unfinished: numbers[Int(Status.playing)],
    winning: numbers[Int(Status.won)],
    losing: numbers[Int(Status.lost)],
  }
}
