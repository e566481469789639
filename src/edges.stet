// The edges that lead into each of a graph's rows. Only this module knows where they're kept.
import ./exploring { Survey }
import ./turn { Ways }
import ./weather { Sky, most_skies }

// So many of a turn's ways lead here from the row with this number.
pub data Edge<W> { from: u32, ways: W }

// A row has a run of edges for each of the graph's shifts, in their order.
pub type Edges<W> {
  all: List<Edge<W>>,  // Row 0's runs, then row 1's, and so on.
  starts: List<Int>,   // Where each run starts, and where the last one ends.
  runs_per_row: Int,
}

// How a graph numbers a survey's rows. Each list undoes the other.
pub data RowOrder { rows: List<u32>, places: List<u32> }

// Turns each link around, by a counting sort. It fills each run from the back, so its edges stay in
// order of from. to_edge_ways is given each link's ways.
pub fn from_links<W: Plain>(
  survey: Survey,
  order: RowOrder,
  shifts: [Sky],
  to_edge_ways: fn(Ways) -> W,
) -> Edges<W> {
  var run_of = [0; most_skies]
  for run, shift in shifts { run_of[shift] = run }

  var starts = List.filled(order.rows.size * shifts.size + 1, 0)
  for at, link in survey.links {
    starts[run_index(order.places[link.to], run_of[survey.shifts[at]], shifts.size)] += 1
  }

  for index in 1..starts.size { starts[index] += starts[index - 1] }

  var all = List.filled(survey.links.size, Edge { from: 0, ways: to_edge_ways(0) })
  for place, row in reverse order.rows {
    link_shifts = survey.shifts_from(row)
    for at, link in survey.links_from(row) {
      edit start = starts[run_index(order.places[link.to], run_of[link_shifts[at]], shifts.size)]
      start -= 1
      all[start] = Edge { from: u32(place), ways: to_edge_ways(link.ways) }
    }
  }

  Edges { all, starts, runs_per_row: shifts.size }
}

inline fn run_index(row: Int, run: Int, runs_per_row: Int) -> Int { row * runs_per_row + run }

pub fn Edges.count(self) -> Size { @all.size }

pub inline fn Edges.into(self, row: Int, run: Int) -> [Edge<W>] {
  index = run_index(row, run, @runs_per_row)
  @all[@starts[index]..@starts[index + 1]]
}

// Returns as many edges as the run has, from up to this far after its start.
pub inline fn Edges.ahead(self, row: Int, run: Int, distance: Size) -> [Edge<W>] {
  size = @into(row, run).size
  later = min(@starts[run_index(row, run, @runs_per_row)] + distance, @all.size - size)
  @all[later..later + size]
}

// Returns the largest sum of the edges' ways into one row.
pub fn most_ways_in(edges: Edges<u32>) -> u64 {
  var most: u64 = 0
  for row in 0..(edges.starts.size - 1) / edges.runs_per_row {
    var ways = 0
    for run in 0..edges.runs_per_row { ways += edges.into(row, run).sum(edge => Int(edge.ways)) }
    most = max(most, u64(ways))
  }

  most
}
