import random
import ./exploring { Exit, Link, SurveyRow, Survey }
import ./setups { rules_for }
import ./turn { Ways }

// Makes a graph from each row's links. What's left of a row's ways win if it's even, or else lose.
fn graph_of(links: [List<Link>], ways_per_turn: Ways) -> Graph {
  var survey = Survey { exit_sets: [], unit: 1 }
  for row, out in links {
    (first_link, end_link) = (survey.links.size, survey.links.size + out.size)
    survey.states.push(u64(links.size - row))
    survey.rows.push(SurveyRow { first_turn: 0, exit_set: u32(row), first_link, end_link })
    survey.links.extend(out)
    survey.shifts.grow_by(out.size, 0)

    ways = ways_per_turn - out.sum(link => link.ways)
    survey.exit_sets.push([
      Exit { status: if row % 2 == 0 { :won } else { :lost }, shift: 0, ways },
    ])
  }

  Graph.new(survey, ways_per_turn)
}

fn expect_agreement(links: [List<Link>], ways_per_turn: Ways, turns: Int) {
  graph = graph_of(links, ways_per_turn)
  var counts = Counts.start(graph, Weather.plain()), plain = List.filled(links.size, Nat.zero())
  plain[0] = Nat.from_u64(1)
  for _ in 0..turns {
    var next = List.filled(links.size, Nat.zero()), all = Nat.zero()
    var ending = List.filled(2, Nat.zero())
    for row, count in plain {
      all = all.add(count)
      left = ways_per_turn - links[row].sum(link => link.ways)
      ending[row % 2] = ending[row % 2].add(count.mul(Nat.from_u64(u64(left))))
      for link in links[row] {
        next[link.to] = next[link.to].add(count.mul(Nat.from_u64(u64(link.ways))))
      }
    }

    expect counts.census.by_kind == [[all], [ending[0]], [ending[1]]]
    counts.add_turn(graph)
    plain = next
  }
}

test "counts agree with the library's big numbers" (picks: [[(u8, Ways); 2]; 4], shift: u8) {
  most = each(Int(u32.max_value()), Int.max_value()) >> Int(shift % 31)
  links = picks.map(out => out.map(((to, ways)) => Link { to: to % 4, ways: ways % (most / 2) }))
  expect_agreement(links, most, 40)
}

// Every row sends nearly all of its ways to the first, and one to the next.
test "the most ways into one row don't overflow a lane" {
  ways = each(3, 0x1000_0000, 0x5555_5555, 0xffff_ffff, 1 << 32, Int.max_value())
  links = List.filled_by(9, row => {
    [Link { to: 0, ways: ways - 2 }, Link { to: u32((row + 1) % 9), ways: 1 }].list()
  })

  expect_agreement(links, ways, 60)
}

test "a row is left at zero after its last turn, in every plane" {
  most = each(0xffff_ffff, Int.max_value())
  ways = most / 2
  links = List.filled_by(50, row => {
    [row + 1, row + 2].filter(to => to < 50).map(to => Link { to: u32(to), ways })
  })

  expect_agreement(links, most, 55)
}

// With the most ways, this many rows need smaller digits.
test "the rows of several parts are added up" {
  (rows, most) = (part_size + 7, each(0xffff_ffff, Int.max_value()))
  links = List.filled_by(rows, row => {
    List.filled_by(4, at => Link { to: u32((4 * row + at + 1) % rows), ways: most / 4 })
  })

  expect_agreement(links, most, 10)
}

// The weather for one storm that the rows' faces move, so that a sky is how far it has come.
fn weather_of(skies: Int) -> Weather {
  text = "pile cones 1\nstorm rain {skies}\nface advance rain\nface advance rain and gather cones"
  weather.set_apart(rules_for(text), :random).0
}

// Each row has three links, which may have shifts. The first goes around a circle of all the rows.
fn stormy_survey(rows: Int, skies: Int, most_ways: Int, edit rng: random.Rng) -> Survey {
  var survey = Survey { exit_sets: [], unit: 1 }
  for row in 0..rows {
    survey.states.push(u64(row + 1))
    survey.rows.push(SurveyRow {
      first_turn: 0,
      exit_set: u32(row),
      first_link: 3 * row,
      end_link: 3 * row + 3,
    })

    var exits = List<Exit>()
    for (to, shift) in [
      ((row + 1) % rows, 0),
      (0, 1 % skies),
      (rng.below(rows), rng.below(skies)),
    ] {
      ways = most_ways - rng.below(most_ways / 4)
      survey.links.push(Link { to: u32(to), ways })
      survey.shifts.push(u8(shift))
      if shift > 0 {
        exits.push(Exit { status: :playing, shift: u8(shift), ways })
      }
    }

    survey.exit_sets.push(exits)
  }

  survey
}

fn Counts.at(self, row: Int, sky: Int) -> Nat {
  Layout { base, skies, digits, size, .. } = @layout
  var count = Nat.zero()
  for plane in reverse @planes {
    for digit in reverse 0..digits {
      count = count.shl(base.bits).add(Nat.from_u64(plane[row * size + digit * skies + sky]))
    }
  }

  count
}

// The fewest ways need one round of carrying, the next need several, and the most are heavy.
test "every row's count is right under each sky, for every width of cell" {
  set_time_limit(120s)
  (rows, skies, most_ways) = (4, each(1..=64), each(1 << 20, 0x5555_5555, Int.max_value() / 3))
  var rng = random.new(u64(skies))
  survey = stormy_survey(rows, skies, most_ways, edit rng)
  graph = Graph.new(survey, 3 * most_ways)
  var counts = Counts.start(graph, weather_of(skies))
  expect counts.layout.skies == skies
  expect (graph.inflow is :light(_, rounds) and rounds.count > 1) == (most_ways == 0x5555_5555)
  expect (graph.inflow is :light(_, _)) == (most_ways <= 0x5555_5555)

  nothing = List.filled(rows, List.filled(skies, Nat.zero()))
  var plain = copy nothing
  plain[0][0] = Nat.from_u64(1)
  while counts.planes.size < 3 or counts.turn < 20 {
    var next = copy nothing
    for row in 0..rows {
      for at, link in survey.links_from(row) {
        shift = Int(survey.shifts_from(row)[at])
        for sky in 0..skies - shift {
          edit there = next[link.to][sky + shift]
          there = there.add(plain[row][sky].mul(Nat.from_u64(u64(link.ways))))
        }
      }
    }

    plain = next
    counts.add_turn(graph)
    expect List.filled_by(rows, row => List.filled_by(skies, sky => counts.at(row, sky))) == plain
  }
}
