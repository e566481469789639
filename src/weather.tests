import ./board { Board }
import ./setups { rules_for }

fn weather_for(faces: Str, habit: Habit) -> (Board, Weather) {
  rules = rules_for("pile cones 2\nstorm wind 3\nstorm rain 4\n{faces}")
  (rules.board, set_apart(rules, habit).0)
}

fn skies(faces: Str, habit: Habit) -> Int { weather_for(faces, habit).1.skies }

test "storms that only advance are set apart" {
  expect skies("face advance any", :random) == 12
  expect skies("face advance any\nface calm wind", :random) == 4
  expect skies("face gather cones and advance rain\nface advance wind", :random) == 3
  expect skies("face gather cones then advance rain\nface advance wind", :random) == 3
  expect skies("storm hail 16\nface advance any", :random) == 64
}

test "storms aren't set apart for children who weigh them in a choice" {
  habit = each(Habit.greedy, Habit.careful)
  expect skies("face advance rain\nface gather cones or rest then advance wind", habit) == 12
  expect skies("face advance rain\nface gather cones or advance wind", habit) == 1
}

test "rows have no counts for a storm that only storm faces move" {
  (_, weather) = weather_for(
    "face advance any\nface gather cones and advance wind\nface advance 4 rain",
    :random,
  )
  expect weather.skies == 12 and weather.row_skies == 3
  expect weather.gusts
    == [Gust { shift: 1, ways: 1 }, Gust { shift: 3, ways: 1 }, Gust { shift: none, ways: 2 }]
  expect weather_for("face advance rain or rest", :random).1.gusts.is_empty()
}

test "a shift adds to the sky, unless it brings a storm in" {
  (board, weather) = weather_for("face advance any", :random)
  [wind, rain] = board.storms else panic("there are two storms")
  (wind_now, rain_now, wind_move, rain_move) = (each(0..3), each(0..4), each(0..3), each(0..4))
  now = rain.set(wind.set(board.start, 3 - wind_now), 4 - rain_now)
  shift = weather.sky_of(rain.set(wind.set(board.start, 3 - wind_move), 4 - rain_move))
  expect weather.cleared(now) == board.start

  after = weather.after(u64(1) << weather.sky_of(now), shift)
  if wind_now + wind_move >= 3 or rain_now + rain_move >= 4 {
    expect after == 0
  } else {
    later = rain.set(wind.set(now, 3 - wind_now - wind_move), 4 - rain_now - rain_move)
    expect after == u64(1) << weather.sky_of(later)
  }
}

// Returns every list of up to so many sizes whose product is at most this.
fn storm_sizes(storms: Int, most: Int) -> List<List<Int>> {
  var all: List<List<Int>> = [[]]
  if storms == 0 { return all }
  for size in 2..=most {
    all.append(storm_sizes(storms - 1, most / size).map(rest => [size] + rest))
  }

  all
}

// No more than six storms fit in 64 skies. The first is moved by the rows' faces too, which can
// put it ahead of a longer one.
test "a shift adds to the sky for every sky and shift of all the storms that can be set apart" {
  set_time_limit(120s)
  for sizes in storm_sizes(6, most_skies).filter(sizes => not sizes.is_empty()) {
    var text = "pile cones 1\nface advance any\nface advance s0 and gather cones\n"
    for at, size in sizes { text.add("storm s{at} {size}\n") }
    rules = rules_for(text)
    (weather, storms) = (set_apart(rules, :random).0, rules.board.storms)

    var states: List<State> = [rules.board.start]
    for at, storm in storms {
      states =
        states.flat_map(state => List.filled_by(sizes[at], left => storm.set(state, left + 1)))
    }

    states.sort_by(state => weather.sky_of(state))
    expect states.map(state => Int(weather.sky_of(state)))
      == List.filled_by(weather.skies, at => at)

    for sky, now in states {
      var worse: u64 = 0
      for shift, moved in states {
        left =
          List.filled_by(sizes.size, at => storms[at].get(now) + storms[at].get(moved) - sizes[at])
        expect weather.survives(sky, shift) == left.all(distance => distance > 0)
        if weather.survives(sky, shift) {
          expect storms.map(storm => storm.get(states[sky + shift])) == left
          worse |= u64(1) << (sky + shift)
        }
      }

      expect weather.or_worse(u64(1) << sky) == worse
    }
  }
}
