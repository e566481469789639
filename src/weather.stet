// Sets apart the storms that only ever advance, and that no choice depends on.
//
// However far those have come, a turn moves the rest of the board in the same way. So the moves are
// worked out once, with them at their start, and a row keeps a count for each way that they can
// stand. Each of those is a sky. Skies are numbered from 0, in such a way that a turn which takes
// sky 0 to sky n adds n to any other sky, unless it brings a storm in. That n is the turn's step.
import ./board { Board }
import ./game { Choice, Decision, Face }
import ./habits { Habit }
import ./packing { Field, State }

// A set of skies is one word, with a bit for each.
pub const most_skies = 64
pub type Sky = Int where 0 <= it < most_skies

// Each step that this storm takes adds stride to the sky.
type Storm { field: Field, size: Int, stride: Int }

pub type Weather {
  storms: List<Storm>,
  mask: u64,     // Those storms' bits in a state.
  start: State,  // What those bits are at the start.
  pub readonly skies: Int,
  survivors: List<u64>,  // For each step, the skies from which it brings no storm in.
}

// Sets no storm apart, so there's just one sky.
pub fn Weather.plain() -> Weather {
  Weather { storms: [], mask: 0, start: 0, skies: 1, survivors: [1] }
}

pub fn Weather.new(board: Board, faces: [Face], habit: Habit) -> Weather {
  decisions = faces.flat_map(face => face.decisions)
  if habit is not :random and decisions.any(has_storm_to_weigh) { return Weather.plain() }

  choices = decisions.flat_map(decision => decision.choices)
  fields = board.fields()
  var weather = Weather.plain()
  for track in List.filled_by(fields.size, at => at).sorted_by(at => -fields[at].get(board.start)) {
    size = fields[track].get(board.start)
    if weather.skies * size <= most_skies and is_worth_setting_apart(track, choices) {
      weather.storms.push(Storm { field: fields[track], size, stride: weather.skies })
      weather.mask |= fields[track].mask
      weather.skies *= size
    }
  }

  weather.start = board.start & weather.mask
  weather.survivors = List.filled_by(weather.skies, step => weather.find_survivors(step))
  weather
}

// Greedy and careful children look at the storms when they make such a decision.
fn has_storm_to_weigh(decision: Decision) -> Bool {
  decision.choices.size > 1
    and decision.choices.any(choice => choice.actions.any(action => action.verb.kind is :storm))
}

// A storm that can be calmed can't be set apart. One that never advances by itself could be, but
// would leave most of each row's skies empty.
fn is_worth_setting_apart(track: Int, choices: [Choice]) -> Bool {
  not choices.any(
    choice => choice.actions.any(action => action.track == track and action.verb is :calm)
  )
    and choices.any(
      choice => only_advances(choice) and choice.actions.any(action => action.track == track)
    )
}

fn only_advances(choice: Choice) -> Bool {
  not choice.actions.is_empty() and choice.actions.all(action => action.verb is :advance)
}

fn Weather.find_survivors(self, step: Int) -> u64 {
  var survivors: u64 = 0
  for sky in 0..@skies {
    if @storms.all(storm => storm.steps_in(sky) + storm.steps_in(step) < storm.size) {
      survivors |= u64(1) << sky
    }
  }

  survivors
}

fn Storm.steps_in(self, sky: Int) -> Int { sky / @stride % @size }

// No storm may have arrived in this state.
pub inline fn Weather.sky_of(self, state: State) -> Sky {
  if state & @mask == @start { return 0 }
  @storms.sum(storm => (storm.size - storm.field.get(state)) * storm.stride)
}

// Puts the storms that are set apart back at their start.
pub inline fn Weather.cleared(self, state: State) -> State { (state & ~@mask) | @start }

pub fn Weather.survives(self, sky: Sky, step: Sky) -> Bool { (@survivors[step] >> sky) & 1 == 1 }

// Returns the skies that a step makes of these, leaving out those in which a storm arrives.
pub inline fn Weather.after(self, skies: u64, step: Sky) -> u64 {
  (skies & @survivors[step]) << step
}
