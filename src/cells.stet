// Works out one plane of one part's rows.
//
// A row's digits in one plane are its cell. That has the lowest digit for each sky, then the next
// for each sky, and so on, and is padded to a whole number of vectors. The graph's base leaves room
// for all the sums, so none of them wraps.
part light_cells, heavy_cells

import cpu/simd512
import ./digits { Base, Rounds }
import ./edges { Edge, Edges }
import ./graph { Graph, part_size }
import ./turn { Ways }
import ./weather { Weather, most_skies }

const lanes = 8
const widest_cell = most_skies

// Wider cells spread the cost of an edge, but fewer of them fit in the cache.
const best_cell = 48

type Width = Int where 1 <= it <= widest_cell

pub type Layout {
  pub readonly base: Base,
  pub readonly skies: Width,
  pub readonly digits: Width,  // How many digits of each count a cell has.
  pub readonly size: Width,  // How many words it takes.
  pub readonly carry_words: Size,  // How much room a row needs for its carries between planes.
  keep: List<u64>,  // For each of the graph's shifts, a cell that masks its survivors.
}

pub fn Layout.new(graph: Graph, weather: Weather) -> Layout {
  skies = weather.row_skies
  var digits = if skies == 1 { lanes } else { max(best_cell / skies, 1) }
  for fewer in reverse (digits + 1) / 2..digits {
    if fewer * (digits * skies).round_up(lanes) > digits * (fewer * skies).round_up(lanes) {
      digits = fewer
    }
  }

  size = (digits * skies).round_up(lanes)
  keep = graph.shifts.flat_map(shift => List.filled_by(size, at => {
    if at < digits * skies and weather.survives(at % skies, shift) { u64.max_value() } else { 0 }
  }))

  (base, carry_words) = match graph.inflow {
    :light(_, rounds) => (rounds.base, rounds.count * words_per_round(skies))
    :heavy(_, heavy_base) => (heavy_base, skies * words_per_heavy_carry)
  }

  Layout { base, skies, digits, size, carry_words, keep }
}

// One plane's share of a turn. Only the first few digits of a cell can be above zero before it.
pub data Pass { turn: u32, is_lowest: Bool, is_highest: Bool, digits: Int }

// A row that's always zero by now can be left alone, once it's had a turn to clear its cells and
// another to clear the spare one.
pub inline fn Pass.writes(self, first_turn: u32, last_turn: u32) -> Bool {
  first_turn <= @turn and Int(@turn) <= Int(last_turn) + 2
}

// Works out a part's cells from the plane before the turn, and adds each to the total for its set
// of exits. carries has what the plane below hands up, and gets what this one does.
pub fn Layout.push_part(
  self,
  graph: Graph,
  part: Int,
  pass: Pass,
  source: [u64],
  edit cells: [u64],
  edit carries: [u64],
  edit totals: [u64],
) {
  first = part * part_size
  match graph.inflow {
    :light(edges, rounds) if @skies == 1 =>
      push_narrow(graph, edges, rounds, first, pass, source, edit cells, edit carries, edit totals)
    :light(edges, rounds) => push_wide(
      self,
      graph,
      edges,
      rounds,
      first,
      pass,
      source,
      edit cells,
      edit carries,
      edit totals,
    )
    :heavy(edges, _) =>
      push_heavy(self, graph, edges, first, pass, source, edit cells, edit carries, edit totals)
  }
}
