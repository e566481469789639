// Sets apart the storms that only ever advance, and that no choice depends on.
//
// However far those have come, a turn moves the rest of the board in the same way. So the moves are
// worked out once, with them at their start, and a row keeps a count for each way that they can
// stand. Each of those is a sky. Skies are numbered from 0, in such a way that a turn which takes
// sky 0 to sky n adds n to any other sky, unless it brings a storm in. That n is the turn's shift.
import ./game { Choice, Decision, Face, Verb }
import ./habits { Habit }
import ./packing { Field, State }
import ./turn { Move, Rules, Scratch, Ways }

// A set of skies is one word, with a bit for each.
pub const most_skies = 64
pub type Sky = Int where 0 <= it < most_skies

// Each time that this storm advances by one, it adds stride to the sky.
type Storm { field: Field, size: Int, stride: Int }

// So many of a turn's ways make this shift, or with none, bring a storm in from any sky.
pub data Gust { shift: Sky?, ways: Ways }

// A storm face does nothing but advance these storms. It does the same to every row, so the rows
// needn't be pushed through it, and have counts only for the skies that the other faces can make.
pub type Weather {
  storms: List<Storm> = [],
  mask: u64 = 0,     // Those storms' bits in a state.
  start: State = 0,  // What those bits are at the start.
  pub readonly skies: Int = 1,
  pub readonly row_skies: Int = 1,  // How many of the skies a row has counts for.
  pub readonly gusts: List<Gust> = [],  // What the storm faces do.
  survivors: List<u64> = [1],  // For each shift, the skies from which it brings no storm in.
}

// Sets no storm apart, so there's just one sky.
pub fn Weather.plain() -> Weather { Weather {} }

// Returns the weather, and the rules without the storm faces.
pub fn set_apart(rules: Rules, habit: Habit) -> (Weather, Rules) {
  (fields, start) = (rules.board.fields(), rules.board.start)
  tracks = pick_storms(fields.map(field => field.get(start)), rules.faces, habit)
  storm_rules = rules.keeping(face => is_storm_face(face, tracks))
  row_rules = rules.keeping(face => not is_storm_face(face, tracks))

  // The storms that only storm faces move come last, which keeps the rows' skies lowest.
  row_choices = choices_on(row_rules.faces)
  var weather = Weather {}
  for track in tracks.sorted_by(track => not row_choices.any(choice => moves(choice, track))) {
    size = fields[track].get(start)
    weather.storms.push(Storm { field: fields[track], size, stride: weather.skies })
    weather.mask |= fields[track].mask
    weather.skies *= size
    if row_choices.any(choice => moves(choice, track)) { weather.row_skies = weather.skies }
  }

  weather.start = start & weather.mask
  weather.survivors = List.filled_by(weather.skies, shift => weather.find_survivors(shift))

  var blown = List<Move>(), scratch = Scratch.new()
  storm_rules.play(habit, start, edit blown, edit scratch)
  weather.gusts = blown.map(move => {
    is_lost = rules.board.status(move.state) is :lost
    Gust { shift: if is_lost { none } else { weather.sky_of(move.state) }, ways: move.ways }
  })

  (weather, row_rules)
}

// Takes each track's size, and returns the storms to set apart, the longest first.
fn pick_storms(sizes: [Int], faces: [Face], habit: Habit) -> List<Int> {
  // Only storms are set apart, and nothing on the die can send one of them back.
  claim every track in result {
    can_do(faces, :advance, track) and not can_do(faces, :calm, track)
  }

  // None is if a child who looks at the storms has a choice that moves any storm.
  claim if habit is not :random and not result.is_empty() {
    every face in faces {
      every decision in face.decisions {
        decision.choices.size <= 1 or every choice in decision.choices {
          every action in choice.actions { action.verb is not :advance | :calm }
        }
      }
    }
  }

  if habit is not :random and faces.any(face => face.decisions.any(has_storm_to_weigh)) {
    return []
  }

  choices = choices_on(faces)
  var picked = List<Int>(), skies = 1
  for track in List.filled_by(sizes.size, at => at).sorted_by(at => -sizes[at]) {
    invariant every storm in picked {
      can_do(faces, :advance, storm) and not can_do(faces, :calm, storm)
    }

    if choices.any(choice => calms(choice, track)) { continue }

    // A storm that only advances along with the jobs would leave most of each row's skies empty.
    if skies * sizes[track] <= most_skies and faces.any(face => advances_by_itself(face, track)) {
      picked.push(track)
      skies *= sizes[track]
    }
  }

  picked
}

spec fn can_do(faces: [Face], verb: Verb, track: Int) -> Bool {
  any face in faces {
    any decision in face.decisions {
      any choice in decision.choices {
        any action in choice.actions { action.verb == verb and action.track == track }
      }
    }
  }
}

fn choices_on(faces: [Face]) -> List<Choice> {
  claim every face in faces {
    every decision in face.decisions {
      every choice in decision.choices { result.has(choice) }
    }
  }

  faces.flat_map(face => face.decisions.flat_map(decision => decision.choices))
}

fn moves(choice: Choice, track: Int) -> Bool { choice.actions.any(action => action.track == track) }

fn is_storm_face(face: Face, tracks: [Int]) -> Bool {
  // The rows aren't pushed through such a face, so it mustn't be able to move anything else.
  claim every verb: Verb, track: Int {
    if result and can_do([face], verb, track) { verb is :advance and tracks.has(track) }
  }

  face.decisions.all(decision => decision.choices.all(choice => {
    only_advances(choice) and choice.actions.all(action => tracks.has(action.track))
  }))
}

// Greedy and careful children look at the storms when they make such a decision.
fn has_storm_to_weigh(decision: Decision) -> Bool {
  decision.choices.size > 1
    and decision.choices.any(choice => choice.actions.any(action => action.verb.kind is :storm))
}

fn calms(choice: Choice, track: Int) -> Bool {
  choice.actions.any(action => action.track == track and action.verb is :calm)
}

// Whether a whole turn can advance this storm without trying to move a job.
fn advances_by_itself(face: Face, track: Int) -> Bool {
  face.decisions.all(decision => {
    decision.choices.any(choice => choice.actions.is_empty() or only_advances(choice))
  }) and choices_on([face]).any(choice => only_advances(choice) and moves(choice, track))
}

fn only_advances(choice: Choice) -> Bool {
  not choice.actions.is_empty() and choice.actions.all(action => action.verb is :advance)
}

fn Weather.find_survivors(self, shift: Int) -> u64 {
  var survivors: u64 = 0
  for sky in 0..@skies {
    if @storms.all(storm => storm.advances_in(sky) + storm.advances_in(shift) < storm.size) {
      survivors |= u64(1) << sky
    }
  }

  survivors
}

fn Storm.advances_in(self, sky: Int) -> Int { sky / @stride % @size }

// No storm may have arrived in this state.
pub inline fn Weather.sky_of(self, state: State) -> Sky {
  if state & @mask == @start { return 0 }
  @storms.sum(storm => (storm.size - storm.field.get(state)) * storm.stride)
}

// Puts the storms that are set apart back at their start.
pub inline fn Weather.cleared(self, state: State) -> State { (state & ~@mask) | @start }

pub fn Weather.survives(self, sky: Sky, shift: Sky) -> Bool { (@survivors[shift] >> sky) & 1 == 1 }

// Returns the skies that a shift makes of these, leaving out those in which a storm arrives.
pub inline fn Weather.after(self, skies: u64, shift: Sky) -> u64 {
  (skies & @survivors[shift]) << shift
}

// Adds every sky in which no storm is farther off than it is in one of these.
pub fn Weather.or_worse(self, skies: u64) -> u64 {
  var worse: u64 = 0
  while skies & ~worse != 0 {
    sky = (skies & ~worse).trailing_zeros()
    worse |= @survivors[sky] << sky
  }

  worse
}
