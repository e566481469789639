// For each row, the number of outcomes that are there now.
//
// These soon run to hundreds of bits. They're kept in planes, each of which has a few digits of
// every count, and a turn works through one plane at a time. That keeps what's being read in the
// cache, and needs only one spare plane to write to.
import big { Nat }
import parallel
import ./cells { Layout, Pass }
import ./graph { Graph, Part, forever, part_size }
import ./weather { Weather }

pub type Counts {
  layout: Layout,
  planes: List<List<u64>>,  // The lowest digits come first.
  spare: List<u64>,
  carries: List<u64>,
  turn: Int,
  pub readonly census: Census,
}

// For each kind of exit and each sky, how many ways the outcomes have to leave like that on the
// next turn. Kind 0 has the outcomes themselves.
pub type Census { by_kind: List<List<Nat>> }

pub fn Census.count(self, kind: Int, sky: Int) -> read Nat { @by_kind[kind][sky] }

fn Census.total(self) -> Nat {
  var total = Nat.zero()
  for count in @by_kind[0] { total = total.add(count) }
  total
}

// A census of one plane, before any carrying. It has a cell for each kind.
type Sums = List<i128>

// Before the first roll there's one outcome, and it's at the start.
pub fn Counts.start(graph: Graph, weather: Weather) -> Counts {
  layout = Layout.new(graph, weather)
  var plane = empty_plane(graph, layout)
  plane[graph.start * layout.size] = 1

  part = graph.parts[graph.start / part_size]
  var totals = List.filled(part.exit_sets.size * layout.size, u64(0))
  totals[graph.rows[graph.start].exit_set * layout.size] = 1

  Counts {
    planes: [plane],
    spare: empty_plane(graph, layout),
    carries: List.filled(graph.rows.size * layout.carry_words, 0),
    turn: 0,
    census: Census.of(graph, layout, [weigh(graph, part, totals, layout.size)]),
    layout,
  }
}

fn empty_plane(graph: Graph, layout: Layout) -> List<u64> {
  List.filled(graph.rows.size * layout.size, 0)
}

// Roughly how many words the next turn has to add up.
pub fn Counts.effort(self, graph: Graph) -> Int {
  (graph.edge_count() + graph.rows.size) * @planes.size * @layout.size
}

pub fn Counts.add_turn(edit self, graph: Graph) {
  @turn += 1

  // No count is more than the total.
  total = @census.total()
  digits_before = @layout.base.digits_in(total)
  digits_after = @layout.base.digits_in(total.mul(Nat.from_u64(u64(graph.ways_per_turn))))
  while @planes.size * @layout.digits < digits_after { @planes.push(empty_plane(graph, @layout)) }

  sums = List.filled_by(@planes.size, plane => {
    @push_plane(graph, plane, Pass {
      turn: u32(min(@turn, forever)),
      is_lowest: plane == 0,
      is_highest: plane == @planes.size - 1,
      digits: (digits_before - plane * @layout.digits).clamp(0, @layout.digits),
    })
  })

  @census = Census.of(graph, @layout, sums)
}

fn Counts.push_plane(edit self, graph: Graph, plane: Int, pass: Pass) -> Sums {
  layout = @layout
  (part_cells, part_carries) = (part_size * layout.size, part_size * layout.carry_words)
  source = @planes[plane][..]
  edit cells = @spare[..]
  edit carries = @carries[..]
  var by_part = List.filled(graph.parts.size, Sums())
  parallel.each_index(graph.parts.size, at => {
    part = graph.parts[at]
    if pass.writes(part.first_turn, part.last_turn) {
      var totals = List.filled(part.exit_sets.size * layout.size, u64(0))
      layout.push_part(
        graph,
        at,
        pass,
        source,
        edit cells.chunk_up_to(at, part_cells),
        edit carries.chunk_up_to(at, part_carries),
        edit totals,
      )
      by_part[at] = weigh(graph, part, totals, layout.size)
    }
  })

  var sums = List.filled(graph.kinds() * layout.size, i128(0))
  for part in by_part {
    for at, sum in part { sums[at] += sum }
  }

  swap(edit @spare, edit @planes[plane])
  sums
}

// totals has a cell for each of the part's sets of exits.
fn weigh(graph: Graph, part: Part, totals: [u64], cell_size: Size) -> Sums {
  var sums = List.filled(graph.kinds() * cell_size, i128(0))
  for set, exits in part.exit_sets {
    for at, total in totals.chunk(set, cell_size) {
      sums[at] += total
      for (kind, ways) in exits { sums[kind * cell_size + at] += i128(total) * ways }
    }
  }

  sums
}

fn Census.of(graph: Graph, layout: Layout, planes: [Sums]) -> Census {
  (digits, skies) = (layout.digits, layout.skies)
  by_kind = List.filled_by(graph.kinds(), kind => List.filled_by(skies, sky => {
    layout.base.number(planes.size * digits, place => {
      planes[place / digits][kind * layout.size + place % digits * skies + sky]
    })
  }))

  Census { by_kind }
}
