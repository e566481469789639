// Puts the rolls of the storm faces back among the rolls that the rows are pushed through.
//
// Say that n of the first t rolls are storm faces. They can fall in any of C(t, n) places, and the
// rows stand as they do after the other t - n. All that's left to ask of the n is how many of their
// ways bring a storm in, which depends only on the sky. Each of them moves a storm, so n is small.
import big { Nat }
import ./counts { Census }
import ./graph { Graph }
import ./turn { Ways }
import ./weather { Sky, Weather }

// One of a census's numbers counts so many times.
type Term { kind: Int, sky: Sky, times: Nat }

// What a census adds to each total, if it's been mixed with a certain number of storm faces.
type Mix { unfinished: List<Term> = [], winning: List<Term> = [], losing: List<Term> = [] }

// Each of these has an item for each n, from 0.
pub type Interleaving {
  mixes: List<Mix>,
  places: List<Nat>,       // C(t, n)
  censuses: List<Census>,  // The rows after t - n rolls.
}

// unit is how many of the rules' ways make one of the graph's.
pub fn Interleaving.new(
  weather: Weather,
  unit: Ways,
  graph: Graph,
  take start: Census,
) -> Interleaving {
  // For each sky, the ways for n storm faces to be survived, and for the next after them not to be.
  var safe = List.filled(weather.skies, Nat.from_u64(1))
  var fatal = List.filled_by(weather.skies, sky => {
    deadly =
      weather.gusts.filter(gust => not (gust.shift is some(shift) and weather.survives(sky, shift)))
    Nat.from_u64(u64(deadly.sum(gust => gust.ways / unit)))
  })

  var mixes = List<Mix>()
  while not safe[0].is_zero() {
    mixes.push(Mix.new(weather, graph, safe, fatal))
    (safe, fatal) = (one_face_earlier(weather, unit, safe), one_face_earlier(weather, unit, fatal))
  }

  Interleaving { mixes, places: [Nat.from_u64(1)], censuses: [start] }
}

// Takes the ways for something to happen from each sky, and returns the ways for it to happen after
// one more storm face.
fn one_face_earlier(weather: Weather, unit: Ways, ways: [Nat]) -> List<Nat> {
  List.filled_by(weather.skies, sky => {
    var total = Nat.zero()
    for gust in weather.gusts {
      if gust.shift is some(shift) and weather.survives(sky, shift) {
        total = total.add(ways[sky + shift].mul(Nat.from_u64(u64(gust.ways / unit))))
      }
    }

    total
  })
}

fn Mix.new(weather: Weather, graph: Graph, safe: [Nat], fatal: [Nat]) -> Mix {
  var mix = Mix {}
  for sky in 0..weather.row_skies {
    mix.unfinished.push(Term { kind: 0, sky, times: safe[sky] })
    mix.losing.push(Term { kind: 0, sky, times: fatal[sky] })

    for kind in 1..graph.kinds() {
      (status, shift) = graph.meaning(kind)
      survives = status is not :lost and weather.survives(sky, shift)
      safe_after = if survives { safe[sky + shift] } else { Nat.zero() }
      caught = safe[sky].checked_sub(safe_after) else panic("a nearer storm is never safer")
      mix.losing.push(Term { kind, sky, times: caught })
      if status is :won { mix.winning.push(Term { kind, sky, times: safe_after }) }
    }
  }

  mix.unfinished.retain(term => not term.times.is_zero())
  mix.winning.retain(term => not term.times.is_zero())
  mix.losing.retain(term => not term.times.is_zero())
  mix
}

// Takes the census after one more roll of the rows.
pub fn Interleaving.add_turn(edit self, take census: Census) {
  @censuses.insert(0, census)
  @censuses.truncate(@mixes.size)
  @places.grow_to(@censuses.size, Nat.zero())
  for n in reverse 1..@places.size { @places[n] = @places[n].add(@places[n - 1]) }
}

// How many outcomes are unfinished now, and how many ways they have to win and lose on the next
// turn.
pub fn Interleaving.unfinished(self) -> Nat { @total(mix => mix.unfinished[..]) }
pub fn Interleaving.winning(self) -> Nat { @total(mix => mix.winning[..]) }
pub fn Interleaving.losing(self) -> Nat { @total(mix => mix.losing[..]) }

fn Interleaving.total(self, terms_of: fn(Mix) -> [Term]) -> Nat {
  var total = Nat.zero()
  for n, census in @censuses {
    var sum = Nat.zero()
    for term in terms_of(@mixes[n]) {
      count = census.count(term.kind, term.sky)
      if not count.is_zero() { sum = sum.add(count.mul(term.times)) }
    }

    total = total.add(sum.mul(@places[n]))
  }

  total
}
