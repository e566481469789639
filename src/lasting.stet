// Works out how long a game can go on, without counting any outcomes.
import ./edges { Edges }
import ./graph { Graph }
import ./weather { Weather }

// Returns the most turns after which some game is still unfinished, or none if one can go on for
// ever. A graph ends at the turns that were explored, so from there on the true answer may be more.
pub fn most_turns(graph: Graph, weather: Weather) -> Int? {
  match graph.inflow {
    :light(light, _) => most_turns_along(light, graph, weather)
    :heavy(heavy, _) => most_turns_along(heavy, graph, weather)
  }
}

fn most_turns_along<W>(edges: Edges<W>, graph: Graph, weather: Weather) -> Int? {
  order = try last_rows_first(edges, graph.rows.size)

  // For each sky and row, the most turns that a game can go on from there. The rolls can come in
  // any order, so the storm faces are left until last.
  var most =
    most_storm_faces(weather)[..weather.row_skies].map(turns => List.filled(graph.rows.size, turns))

  // A shift leads to a later sky, which is already done. Shift 0 stays in this one, so it comes
  // last.
  for sky in reverse 0..weather.row_skies {
    for run, shift in reverse graph.shifts {
      if not weather.survives(sky, shift) { continue }
      for row in order {
        turns = most[sky + shift][row] + 1
        for edge in edges.into(row, run) { most[sky][edge.from] = max(most[sky][edge.from], turns) }
      }
    }
  }

  most[0][graph.start]
}

// Returns how many storm faces in a row can be survived from each sky.
fn most_storm_faces(weather: Weather) -> List<Int> {
  var most = List.filled(weather.skies, 0)
  for sky in reverse 0..weather.skies {
    for gust in weather.gusts {
      if gust.shift is some(shift) and weather.survives(sky, shift) {
        most[sky] = max(most[sky], most[sky + shift] + 1)
      }
    }
  }

  most
}

// Puts each row after all those that it leads to with no shift. Returns none if such moves go
// around a circle. No circle has a shift, since a storm that's set apart never goes back.
fn last_rows_first<W>(edges: Edges<W>, rows: Size) -> List<Int>? {
  var waiting = List.filled(rows, 0)
  for row in 0..waiting.size {
    for edge in edges.into(row, 0) { waiting[edge.from] += 1 }
  }

  var order = List<Int>(), ready = List<Int>()
  for row, edges_out in waiting {
    if edges_out == 0 { ready.push(row) }
  }

  while ready.pop() is some(row) {
    order.push(row)
    for edge in edges.into(row, 0) {
      waiting[edge.from] -= 1
      if waiting[edge.from] == 0 { ready.push(edge.from) }
    }
  }

  if order.size == waiting.size { order } else { none }
}
