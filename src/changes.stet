// The changes that the teachers could make with what they have. Each alters one piece, or one in
// each pile of a set. change_rules.stet defines the terms that the claims use.
part change_rules

import ./game { Amount, Choice, Face, Game, Track, max_amount }
import ./sets { Sets, is_still_even }

// Each number is the position of a track, or in redraw of a face. A list has one track, or all the
// piles of a set.
pub type Change =
  | remove(List<Size>)
  | add(List<Size>)
  | move(from: Size, to: Size)
  | redraw(face: Size, like: Size)

// A change and the words for it. The report has no other way to name a change, and only this module
// can make one, so these claims hold for every change that's printed.
pub type Suggestion {
  pub readonly change: Change,
  pub readonly words: Text,
  original: ProofOnly<Game>,
  sets: ProofOnly<Sets>,
}
  claim may_be_made(@change, @original, @sets)
  claim resizes_sets_evenly(@change, @original, @sets)

// game is what the change makes of the original.
pub data Candidate { suggestion: Suggestion, game: Game }

pub fn candidates(original: Game, sets: Sets = Sets {}) -> List<Candidate> {
  // The game that's counted differs from the original just as the change says.
  claim every candidate in result {
    is_made_by(candidate.suggestion.change, original, candidate.game)
  }

  // No suggestion needs more of anything than the teachers have, or changes what they have.
  claim every candidate in result { can_be_set_up(candidate.game.tracks, original.owned) }
  claim every candidate in result { identical(candidate.game.owned, original.owned) }

  claim every candidate in result { storm_stays_on_die(original.faces, candidate.game.faces) }

  // Piles that began equal stay so.
  claim if is_still_even(sets.described, original.tracks) {
    every candidate in result { is_still_even(sets.described, candidate.game.tracks) }
  }

  // Each is a suggestion for this game, and its words are for its own change.
  claim every candidate in result {
    identical(candidate.suggestion.original, original)
      and identical(candidate.suggestion.sets, sets)
      and candidate.suggestion.words == candidate.suggestion.change.describe(original)
  }

  // The teachers may make each, and none that they may make is left out.
  claim every candidate in result { may_be_made(candidate.suggestion.change, original, sets) }
  claim every change: Change {
    if may_be_made(change, original, sets) {
      any candidate in result { candidate.suggestion.change == change }
    }
  }

  var found = List<Candidate>()
  all = all_changes(original, sets)
  for done, change in all {
    invariant every earlier in all[..done] {
      if may_be_made(earlier, original, sets) {
        any candidate in found { candidate.suggestion.change == earlier }
      }
    }

    changed = apply(original, change) else continue
    if not has_enough(changed.tracks, original.owned) { continue }
    if can_advance(original.faces) and not can_advance(changed.faces) { continue }

    words = change.describe(original)
    suggestion = Suggestion {
      change,
      words,
      original: proof_only(original),
      sets: proof_only(sets),
    }

    found.push(Candidate { suggestion, game: changed })
  }

  found
}

fn has_enough(tracks: [Track], owned: Map<Text, Int>) -> Bool {
  claim result == can_be_set_up(tracks, owned)

  tracks.all(track => {
    objects = track.objects else return true
    owned.get(objects) is some(count) and game.needed(tracks, objects) <= count
  })
}

fn can_advance(faces: [Face]) -> Bool {
  claim result == has_advance(faces)

  faces.any(face => face.decisions.any(decision => {
    decision.choices.any(choice => choice.actions.any(action => action.verb is :advance))
  }))
}

// Those that need no more objects come first, so that they win a tie.
fn all_changes(original: Game, sets: Sets) -> List<Change> {
  claim every change: Change { result.has(change) == is_one_change(change, original, sets) }

  resizable = groups(original, sets)
  removals = resizable.map(group => Change.remove(group))
  additions = resizable.map(group => Change.add(group))
  removals + moves(original, sets) + redraws(different_faces(original)) + additions
}

// Returns each set, in its first pile's place, and each other track alone.
fn groups(original: Game, sets: Sets) -> List<List<Size>> {
  claim every group: List<Size> { result.has(group) == is_group(group, original, sets) }

  var found = List<List<Size>>()
  for track in 0..original.tracks.size {
    group = sets.group(original, track)
    if group.first() == track { found.push(group) }
  }

  found
}

fn moves(original: Game, sets: Sets) -> List<Change> {
  claim every change: Change {
    result.has(change) == (change is :move(from, to) and can_move(original, sets, from, to))
  }

  var changes = List<Change>()
  for from, source in original.tracks {
    for to, target in original.tracks {
      invariant every change: Change {
        changes.has(change)
          == (change is :move(a, b)
            and can_move(original, sets, a, b)
            and (a < from or (a == from and b < to)))
      }

      if not sets.is_alone(original, from) or not sets.is_alone(original, to) { continue }
      if from != to and source.objects is not none and source.objects == target.objects {
        changes.push(:move(from, to))
      }
    }
  }

  changes
}

fn redraws(faces: [Size]) -> List<Change> {
  claim every change: Change {
    result.has(change)
      == (change is :redraw(face, like) and face != like and faces.has(face) and faces.has(like))
  }

  faces.flat_map(face => faces.filter(like => like != face).map(like => Change.redraw(face, like)))
}

// Faces that do the same thing would give the same changes, so only the first of them is returned.
fn different_faces(original: Game) -> List<Size> {
  claim every at: Size { result.has(at) == is_first_of_its_kind(original.faces, at) }

  var different = List<Size>()
  for index, face in original.faces {
    if not original.faces[..index].any(earlier => does_the_same(earlier, face)) {
      different.push(index)
    }
  }

  different
}

// The order of a decision's choices makes no difference to any child.
fn does_the_same(a: Face, b: Face) -> Bool {
  claim result == is_alike(a, b)

  a.decisions.size == b.decisions.size and every at, decision in a.decisions {
    has_same_choices(decision.choices, b.decisions[at].choices)
  }
}

fn has_same_choices(a: [Choice], b: [Choice]) -> Bool {
  claim result == is_permutation(a, b)

  (a + b).all(choice => a.count(other => other == choice) == b.count(other => other == choice))
}

// Returns none if a track would be left empty, or be too long.
fn apply(original: Game, change: Change) -> Game? {
  claim if result is some(changed) { is_made_by(change, original, changed) }
  claim if result is some(changed) {
    identical(changed.faces, faces_after(change, original.faces))
  }

  claim if result is some(changed) { identical(changed.owned, original.owned) }
  claim every sets: Sets {
    if is_one_change(change, original, sets) and is_within_means(change, original) {
      result is not none
    }
  }

  var tracks = original.tracks, faces = original.faces
  match change {
    :remove(group) => tracks = try resize(tracks, group, -1)
    :add(group) => tracks = try resize(tracks, group, 1)
    :move(from, to) => {
      tracks[from].size = try Amount.of(tracks[from].size - 1)
      tracks[to].size = try Amount.of(tracks[to].size + 1)
    }
    :redraw(face, like) => faces[face] = original.faces[like]
  }

  Game { tracks, faces, owned: original.owned }
}

fn resize(take tracks: List<Track>, group: [Size], by: Int) -> List<Track>? {
  for at in 0..tracks.size {
    if group.has(at) { tracks[at].size = try Amount.of(tracks[at].size + by) }
  }

  tracks
}

fn Change.describe(self, original: Game) -> Text {
  tracks = original.tracks
  match self {
    :remove(group) => "take a {tracks[group[0]].kind.piece} from {resized(tracks, group, -1)}"
    :add(group) => "add a {tracks[group[0]].kind.piece} to {resized(tracks, group, 1)}"
    :move(from, to) => "move one from {resized(tracks, [from], -1)} to {resized(tracks, [to], 1)}"
    :redraw(face, like) => "redraw face {face + 1} as '{original.faces[like].text}'"
  }
}

// The group's tracks are all one size.
fn resized(tracks: [Track], group: [Size], by: Int) -> Text {
  last = tracks[group[group.size - 1]]
  others = group[..group.size - 1].map(at => tracks[at].name)
  names = if others.is_empty() { last.name } else { "each of {others.join(", ")} and {last.name}" }
  "{names} ({last.size} to {last.size + by})"
}
