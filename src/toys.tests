// Made-up games for the tests. A Toy shares nothing with the real Game, and reaches the real code
// only as the text that a teacher would write.
import random

// A storm that can't change, and a choice that's never open. With these, a game plays as it did,
// but its storm face isn't the last with an advance, and so can be redrawn.
pub const idle_wind = "storm wind 1 using sticks\n"
pub const idle_advance = " or calm wind and advance wind"

pub table Sort | down: Str | up: Str {
  pile         | "gather"  | "spill"
  path         | "walk"    | "slip"
  storm        | "advance" | "calm"
}

pub data Thing { name: Text, sort: Sort, made_of: Text = "chalk", after: Int? = none }

// How much is left of each thing.
pub type Left = List<Int>

// change is negative to gather, walk or advance. With is_any, the track only gives the sort.
pub data Act { track: Int, change: Int, is_any: Bool = false }
pub type Option = List<Act>
pub type Side = List<List<Option>>

pub data Toy {
  things: List<Thing>,
  sizes: Left,
  die: List<Side>,
  have: Map<Text, Int> = Map(),  // What the teachers say that they own.

  // Most sides have up to two decisions among up to six choices, and 60 splits evenly among those.
  ways_per_side: Int = 60 * 60,
}

pub fn Toy.text(self) -> Text {
  var text = ""
  for track, thing in @things {
    after = thing.after.map(path => " after {@things[path].name}") else ""
    text.add("{thing.sort.name} {thing.name} {@sizes[track]} using {thing.made_of}{after}\n")
  }

  for side in @die { text.add("face {@side_text(side)}\n") }
  for objects, count in @have { text.add("have {count} {objects}\n") }
  text
}

pub fn Toy.side_text(self, side: Side) -> Text {
  side.map(options => options.map(option => @option_text(option)).join(" or ")).join(" then ")
}

fn Toy.option_text(self, option: Option) -> Text {
  if option.is_empty() { return "rest" }
  option
    .map(act => {
      name = if act.is_any { "any" } else { @things[act.track].name }
      "{@verb(act)} {act.change.abs()} {name}"
    })
    .join(" and ")
}

pub fn Toy.verb(self, act: Act) -> Text {
  sort = @things[act.track].sort
  if act.change < 0 { sort.down } else { sort.up }
}

// Returns the option once for each name that could stand in place of its any.
pub fn Toy.spelled_out(self, option: Option) -> List<Option> {
  at = option.find_where(act => act.is_any) else return [option]
  @all(@things[option[at].track].sort).map(track => {
    var named = copy option
    named[at] = Act { track, change: option[at].change }
    named
  })
}

// Returns the positions of the things of one sort.
pub fn Toy.all(self, sort: Sort) -> List<Int> {
  List.filled_by(@things.size, at => Int(at)).filter(at => @things[at].sort == sort)
}

// Returns how many of these objects it takes to set the game up.
pub fn Toy.uses(self, objects: Str) -> Int {
  var count = 0
  for track, thing in @things {
    if thing.made_of == objects { count += @sizes[track] }
  }

  count
}

// The first four things are the jobs, and the last two are storms.
pub fn random_toy(seed: u64) -> Toy {
  things: List<Thing> = [
    Thing { name: "bridge", sort: :path },
    Thing { name: "cones", sort: :pile },
    Thing { name: "nuts", sort: :pile },
    Thing { name: "moss", sort: :pile, after: 0 },
    Thing { name: "rain", sort: :storm },
    Thing { name: "wind", sort: :storm },
  ]

  var rng = random.new(seed)
  sizes = [2, 3, 2, 2, 4, 3].map(most => 1 + rng.below(most))
  var die = List<Side>()
  for _ in 0..1 + rng.below(4) {
    die.push(List.filled_by(1 + rng.below(2), _ => random_options(edit rng, things.size)))
  }

  for edit side in die {
    for edit options in side {
      if rng.below(2) == 0 { put_any_in(edit options[0], edit rng) }
    }
  }

  // Without this, few games could be won.
  die.push([List.filled_by(4, track => [Act { track, change: -2 }])])
  Toy { things, sizes, die }
}

fn random_options(edit rng: random.Rng, tracks: Int) -> List<Option> {
  List.filled_by(1 + rng.below(4), _ => {
    List.filled_by([0, 1, 1, 1, 2, 3][rng.below(6)], _ => random_act(edit rng, tracks))
  })
}

fn random_act(edit rng: random.Rng, tracks: Int) -> Act {
  Act { track: rng.below(tracks), change: [-1, -1, -1, -2, 1, 2][rng.below(6)] }
}

fn put_any_in(edit option: Option, edit rng: random.Rng) {
  if not option.is_empty() { option[rng.below(option.size)].is_any = true }
}

// Returns a game of any shape, with at most this many unfinished positions. The piles are often
// alike or nearly so, and the storms can often be set apart.
pub fn varied_toy(seed: u64, most_positions: Int) -> Toy {
  var rng = random.new(seed), toy = random_things(edit rng)
  while toy.positions() > most_positions { toy = random_things(edit rng) }

  (piles, paths, storms) = (toy.all(:pile), toy.all(:path), toy.all(:storm))
  toy.die.push([(piles + paths).map(track => [Act { track, change: -1 }].list())])
  toy.die.push([[[Act { track: storms[0], change: -1 }]]])
  for _ in 0..1 + rng.below(3) { toy.die.append(toy.random_sides(edit rng)) }
  rng.shuffle(edit toy.die)

  for objects in ["cones", "stones"] {
    if toy.uses(objects) > 0 and rng.below(3) > 0 {
      toy.have[objects] = toy.uses(objects) + rng.below(2)
    }
  }

  toy
}

fn Toy.positions(self) -> Int {
  var count = 1
  for track, thing in @things { count *= @sizes[track] + Int(thing.sort is not :storm) }
  count
}

// The paths come first, so that anything can be after one.
fn random_things(edit rng: random.Rng) -> Toy {
  var toy = Toy { things: [], sizes: [], die: [] }
  paths = [0, 0, 1, 1, 2][rng.below(5)]
  var sorts = List.filled(1 + rng.below(4), Sort.pile)
    + List.filled([1, 1, 2, 2, 3][rng.below(5)], Sort.storm)
  rng.shuffle(edit sorts)

  usual_size = 1 + rng.below(2)
  for track, sort in List.filled(paths, Sort.path) + sorts {
    gates = if sort is :storm { 0 } else { min(track, paths) }
    toy.things.push(Thing {
      name: "{sort.name}{track}",
      sort,
      made_of: ["chalk", "cones", "stones"][rng.below(3)],
      after: if gates > 0 and rng.below(3) == 0 { rng.below(gates) } else { none },
    })

    is_usual = sort is :pile and rng.below(3) > 0
    toy.sizes.push(if is_usual { usual_size } else { 1 + rng.below(3) })
  }

  toy
}

// Returns one side, or a few that belong together.
fn Toy.random_sides(self, edit rng: random.Rng) -> List<Side> {
  (piles, storms) = (@all(:pile), @all(:storm))
  advance = Act { track: storms[rng.below(storms.size)], change: [-1, -1, -2][rng.below(3)] }
  calm = Act { ..advance, change: 1 }
  gather_any = piles.map(track => [Act { track, change: -1 }].list())
  spill_any = piles.map(track => [Act { track, change: 1 }].list())
  match rng.below(22) {
    0 => gather_any.map(option => [[option].list()].list())
    1 => [[gather_any, gather_any]]
    2 => [[gather_any.map(option => option + option + [advance]) + [List<Act>()]]]
    3 => [[spill_any + [[advance].list()]]]
    4 => [[gather_any, [[advance]]]]
    5 => [[[[advance]], gather_any]]
    6 => [[storms.map(track => [Act { track, change: -1 }].list())]]
    7 => [[[[advance]]]]
    8 => [[[[calm]]]]
    9 => [[[[]]]]
    10 => [[spill_any]]
    11 => [[[gather_any[0]]]]
    12 => [[[storms.map(track => Act { track, change: -1 })]]]
    13 => [[[[advance]], [[Act { track: storms[0], change: -1 }]]]]
    14..=17 => @sides_with_any(edit rng)
    18 | 19 => gather_any.map(option => [[option + [advance]].list()].list())
    else => [List.filled_by(1 + rng.below(2), _ => random_options(edit rng, @things.size))]
  }
}

// Returns a side that has an any, with or without an or, and at times its spelled-out form too.
fn Toy.sides_with_any(self, edit rng: random.Rng) -> List<Side> {
  var option = List.filled_by(1 + rng.below(3), _ => random_act(edit rng, @things.size))
  put_any_in(edit option, edit rng)
  others = List.filled_by(rng.below(2), _ => {
    List.filled_by(rng.below(2), _ => random_act(edit rng, @things.size))
  })

  var sides: List<Side> = [[others + [option]]]
  if rng.below(2) == 0 { sides.push([@spelled_out(option) + others]) }
  sides
}

// Returns a game in which at least two piles are equal.
pub fn toy_with_equal_piles(seed: u64, most_positions: Int) -> Toy {
  var rng = random.new(seed)
  loop {
    toy = varied_toy(u64(rng.below(Int.max_value())), most_positions)
    sizes = toy.all(:pile).map(at => toy.sizes[at])
    if Set.of(sizes).size < sizes.size { return toy }
  }
}

// Returns a game with sides of up to 37 choices, whose turns go far more than 2^32 ways.
pub fn toy_with_many_ways(seed: u64, most_positions: Int) -> Toy {
  var rng = random.new(seed), toy = varied_toy(seed, most_positions)
  for choices in [13, 17, 19, 23, 29, 31, 37] {
    options = List.filled_by(2, _ => [random_act(edit rng, toy.things.size)].list())
    toy.die.push([options + List.filled(choices - options.size, Option())])
  }

  toy.ways_per_side = 5_342_931_457_063_200  // Every number up to 37 goes into this.
  toy
}
