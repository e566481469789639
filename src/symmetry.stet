// Finds piles that differ only in name. Swapping two of them turns a position into one that plays
// in just the same way, since the habits treat all piles alike. So such positions can share one
// count, which is the sum of theirs.
import ./game { Choice, Game }
import ./packing { Field, State }

// All that affects how a game with given kinds of track is played. The order of faces doesn't, and
// nor does the order of a decision's choices, so both are sorted.
type Shape { sizes: List<Int>, faces: List<List<List<ChoiceShape>>> }

// Whether it's forced, and each action's verb, track and amount, and whether it's an "any".
type ChoiceShape = (Bool, List<(Int, Int, Int, Bool)>)

fn Shape.of(game: Game) -> Shape { Shape.swapping(game, 0, 0) }

// Returns the shape that the game would have if these two tracks swapped names.
fn Shape.swapping(game: Game, a: Int, b: Int) -> Shape {
  var sizes = game.tracks.map(track => Int(track.size))
  sizes.swap(a, b)
  faces = game.faces.map(face => {
    face.decisions.map(decision => decision.choices.map(choice => shape_of(choice, a, b)).sorted())
  })

  Shape { sizes, faces: faces.sorted() }
}

fn shape_of(choice: Choice, a: Int, b: Int) -> ChoiceShape {
  actions = List.filled_by(choice.actions.size, at => {
    action = choice.actions[at]
    track = if action.track == a { b } else if action.track == b { a } else { Int(action.track) }
    (Int(action.verb), track, Int(action.amount), choice.any_at == at)
  })

  (choice.is_forced, actions)
}

// Returns each set of two or more piles that can be swapped without changing the game.
fn alike_piles(game: Game) -> List<List<Int>> {
  claim are_separate(result)
  claim every group in result {
    every at in group { is_pile_like(game, group[0], at) }
  }

  shape = Shape.of(game)
  var groups = List<List<Int>>()
  for at, track in game.tracks {
    invariant are_separate(groups)
    invariant every group in groups {
      group.size > 0
        and every member in group { member < at and is_pile_like(game, group[0], member) }
    }

    if track.kind is not :pile { continue }
    home = groups.find_where(group => {
      other = game.tracks[group[0]]
      other.size == track.size
        and other.after == track.after
        and Shape.swapping(game, group[0], at) == shape
    })

    if home is some(found) { groups[found].push(at) } else { groups.push([at]) }
  }

  groups.filter(group => group.size > 1)
}

spec fn is_pile_like(game: Game, first: Int, other: Int) -> Bool {
  game.tracks.get(first) is some(a)
    and game.tracks.get(other) is some(b)
    and b.kind is :pile
    and a.size == b.size
    and a.after == b.after
}

// No track is in two groups, or twice in one.
spec fn are_separate(groups: [List<Int>]) -> Bool {
  every g, group in groups {
    every h, other in groups {
      every i, a in group {
        every j, b in other { a != b or (g == h and i == j) }
      }
    }
  }
}

pub type Symmetry { groups: List<List<Field>> }
  claim every group in @groups { packing.are_apart(group) }
  claim every g, group in @groups {
    every h, other in @groups {
      g == h or every field in other { is_outside(field, group) }
    }
  }

spec fn is_outside(field: Field, group: [Field]) -> Bool {
  every member in group { field.mask & member.mask == 0 }
}

spec fn counts(group: [Field], state: State) -> [Int] { group.map(field => field.count(state)) }

// fields has one for each of the game's tracks.
pub fn Symmetry.new(game: Game, fields: [Field]) -> Symmetry {
  proved require packing.are_apart(fields)

  Symmetry { groups: alike_piles(game).map(group => group.map(track => fields[track])) }
}

pub fn Symmetry.is_none(self) -> Bool { @groups.is_empty() }

// Returns the state that stands for all of its mirror images. It has each group's largest pile
// first.
pub inline fn Symmetry.sorted(self, state: State) -> State {
  // It only reorders the piles within each group, and leaves every other track alone.
  claim every group in @groups { is_permutation(counts(group, result), counts(group, state)) }
  claim every field: Field {
    if every group in @groups { is_outside(field, group) } {
      field.count(result) == field.count(state)
    }
  }

  var now = state
  for done, group in @groups {
    // The groups that are done have been reordered, and the rest are untouched.
    invariant every g, one in @groups {
      if g < done {
        is_permutation(counts(one, now), counts(one, state))
      } else {
        counts(one, now) == counts(one, state)
      }
    }

    spec before = now
    now = largest_first(group, now)
    prove every g, one in @groups { g == done or counts(one, now) == counts(one, before) }
  }

  now
}

inline fn largest_first(group: [Field], state: State) -> State {
  proved require packing.are_apart(group)
  claim is_reordering(group, state, result)

  var now = state
  for end in 1..group.size {
    for at in reverse 0..end {
      (first, second) = (group[at].get(now), group[at + 1].get(now))
      if first >= second { break }
      spec before = counts(group, now)
      now = group[at + 1].set(group[at].set(now, second), first)
      prove counts(group, now) == before.with_item_at(at, second).with_item_at(at + 1, first)
    }
  }

  now
}

spec fn is_reordering(group: [Field], before: State, after: State) -> Bool {
  is_permutation(counts(group, after), counts(group, before)) and every field: Field {
    if is_outside(field, group) { field.count(after) == field.count(before) }
  }
}

// Returns how many states a sorted one stands for.
pub fn Symmetry.images(self, state: State) -> u64 {
  var images: i128 = 1
  for group in @groups {
    var equals = 1
    for at in 1..group.size {
      equals = if group[at].get(state) == group[at - 1].get(state) { equals + 1 } else { 1 }
      images = images * (at + 1) / equals
    }
  }

  u64(images)
}

// Takes changed versions of a game. For each, returns the position of an earlier one that's the
// same but for the names of its piles, or else its own. A match that's missed only costs time.
pub fn find_twins(original: Game, games: [Game]) -> List<Int> {
  groups = alike_piles(original)
  var twins = List<Int>(), known = Map<Shape, Int>()
  for at, game in games {
    var twin = at
    for group in groups {
      for next in 1..group.size {
        if twin == at {
          twin = known.get(Shape.swapping(game, group[next - 1], group[next])) else at
        }
      }
    }

    // It takes more than one swap to turn one set's change into another's.
    var shape = Shape.of(game)
    if game.faces == original.faces { shape.sort_sizes(groups) }
    twins.push(known.get_or_insert(shape, twin))
  }

  twins
}

// Piles that the die treats alike can trade sizes in any way, and it's still the same game.
fn Shape.sort_sizes(edit self, groups: [List<Int>]) {
  for group in groups {
    sorted = group.map(at => @sizes[at]).sorted()
    for place, at in group { @sizes[at] = sorted[place] }
  }
}
