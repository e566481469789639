// The one-piece changes that the teachers could make with what they have.
import ./game { Amount, Choice, Face, Game, Track, max_amount }

// Each number is the position of a track, or in redraw of a face.
pub type Change =
  | remove(Size)
  | add(Size)
  | move(from: Size, to: Size)
  | redraw(face: Size, like: Size)

// A change and the words for it. The report has no other way to name a change, and only this module
// can make one, so these claims hold for every change that's printed.
pub type Suggestion {
  pub readonly change: Change,
  pub readonly words: Text,
  original: ProofOnly<Game>,
}
  claim is_one_piece(@change, @original) and is_within_means(@change, @original)

// game is what the change makes of the original.
pub data Candidate { suggestion: Suggestion, game: Game }

pub fn candidates(original: Game) -> List<Candidate> {
  // The game that's counted differs from the original just as the change says.
  claim every candidate in result {
    is_made_by(candidate.suggestion.change, original, candidate.game)
  }

  // No suggestion needs more of anything than the teachers have, or changes what they have.
  claim every candidate in result { can_be_set_up(candidate.game.tracks, original.owned) }
  claim every candidate in result { identical(candidate.game.owned, original.owned) }

  // Each is a suggestion for this game, and its words are for its own change.
  claim every candidate in result {
    identical(candidate.suggestion.original, original)
      and candidate.suggestion.words == candidate.suggestion.change.describe(original)
  }

  // Each is a one-piece change, and none that the teachers could make is left out.
  claim every candidate in result { is_one_piece(candidate.suggestion.change, original) }
  claim every change: Change {
    if is_one_piece(change, original) and is_within_means(change, original) {
      any candidate in result { candidate.suggestion.change == change }
    }
  }

  var found = List<Candidate>()
  for change in all_changes(original) {
    changed = apply(original, change) else continue
    if has_enough(changed.tracks, original.owned) {
      words = change.describe(original)
      suggestion = Suggestion { change, words, original: proof_only(original) }
      found.push(Candidate { suggestion, game: changed })
    }
  }

  found
}

pub spec fn can_be_set_up(tracks: [Track], owned: Map<Text, Int>) -> Bool {
  every track in tracks {
    if track.objects is some(objects) {
      tracks.sum(other => if other.objects == objects { other.size } else { 0 })
        <= (owned.get(objects) else 0)
    }
  }
}

pub spec fn is_made_by(change: Change, before: Game, after: Game) -> Bool {
  after.tracks.size == before.tracks.size
    and (every at, track in after.tracks {
      track == Track { ..before.tracks[at], size: track.size }
        and track.size == before.tracks[at].size + growth(change, at)
    })
    and after.faces.size == before.faces.size
    and every at, face in after.faces {
      before.faces.get(if change is :redraw(redrawn, like) and at == redrawn { like } else { at })
        == face
    }
}

pub spec fn is_one_piece(change: Change, game: Game) -> Bool {
  match change {
    :remove(track) | :add(track) => track < game.tracks.size
    :move(from, to) => can_move(game.tracks, from, to)
    :redraw(face, like) => face != like
      and is_first_of_its_kind(game.faces, face)
      and is_first_of_its_kind(game.faces, like)
  }
}

spec fn can_move(tracks: [Track], from: Int, to: Int) -> Bool {
  from != to
    and tracks.get(from) is some(source)
    and tracks.get(to) is some(target)
    and source.objects is not none
    and source.objects == target.objects
}

spec fn is_first_of_its_kind(faces: [Face], at: Int) -> Bool {
  0 <= at < faces.size and every earlier in 0..at { not is_alike(faces[earlier], faces[at]) }
}

spec fn is_alike(a: Face, b: Face) -> Bool {
  a.decisions.size == b.decisions.size and every at, decision in a.decisions {
    is_permutation(decision.choices, b.decisions[at].choices)
  }
}

// The change leaves no track empty or too long, and there are enough objects for it.
spec fn is_within_means(change: Change, game: Game) -> Bool {
  every at, track in game.tracks {
    1 <= track.size + growth(change, at) <= max_amount
      and if track.objects is some(objects) {
        needed_after(change, game.tracks, objects) <= (game.owned.get(objects) else 0)
      }
  }
}

spec fn needed_after(change: Change, tracks: [Track], objects: Str) -> Int {
  range_list(0, tracks.size).sum(at => {
    if tracks.get(at) is some(track) and track.objects == objects {
      track.size + growth(change, at)
    } else {
      0
    }
  })
}

spec fn growth(change: Change, at: Int) -> Int {
  match change {
    :remove(track) => -Int(at == track)
    :add(track) => Int(at == track)
    :move(from, to) => Int(at == to) - Int(at == from)
    :redraw(_, _) => 0
  }
}

fn has_enough(tracks: [Track], owned: Map<Text, Int>) -> Bool {
  claim result == can_be_set_up(tracks, owned)

  tracks.all(track => {
    objects = track.objects else return true
    owned.get(objects) is some(count) and game.needed(tracks, objects) <= count
  })
}

// Those that need no more objects come first, so that they win a tie.
fn all_changes(original: Game) -> List<Change> {
  claim every change: Change { result.has(change) == is_one_piece(change, original) }

  tracks = original.tracks
  removals = List.filled_by(tracks.size, track => Change.remove(track))
  additions = List.filled_by(tracks.size, track => Change.add(track))
  prove every track in 0..tracks.size {
    removals[track] == :remove(track) and additions[track] == :add(track)
  }

  prove every track: Size { removals.has(:remove(track)) == (track < tracks.size) }

  removals + moves(tracks) + redraws(different_faces(original)) + additions
}

fn moves(tracks: [Track]) -> List<Change> {
  claim every change: Change {
    result.has(change) == (change is :move(from, to) and can_move(tracks, from, to))
  }

  var changes = List<Change>()
  for from, source in tracks {
    for to, target in tracks {
      invariant every change: Change {
        changes.has(change)
          == (change is :move(a, b)
            and can_move(tracks, a, b)
            and (a < from or (a == from and b < to)))
      }

      if from != to and source.objects is not none and source.objects == target.objects {
        changes.push(:move(from, to))
      }
    }
  }

  changes
}

fn redraws(faces: [Size]) -> List<Change> {
  claim every change: Change {
    result.has(change)
      == (change is :redraw(face, like) and face != like and faces.has(face) and faces.has(like))
  }

  faces.flat_map(face => faces.filter(like => like != face).map(like => Change.redraw(face, like)))
}

// Faces that do the same thing would give the same changes, so only the first of them is returned.
fn different_faces(original: Game) -> List<Size> {
  claim every at: Size { result.has(at) == is_first_of_its_kind(original.faces, at) }

  var different = List<Size>()
  for index, face in original.faces {
    if not original.faces[..index].any(earlier => does_the_same(earlier, face)) {
      different.push(index)
    }
  }

  different
}

// The order of a decision's choices makes no difference to any child.
fn does_the_same(a: Face, b: Face) -> Bool {
  claim result == is_alike(a, b)

  a.decisions.size == b.decisions.size and every at, decision in a.decisions {
    has_same_choices(decision.choices, b.decisions[at].choices)
  }
}

fn has_same_choices(a: [Choice], b: [Choice]) -> Bool {
  claim result == is_permutation(a, b)

  (a + b).all(choice => a.count(other => other == choice) == b.count(other => other == choice))
}

// Returns none if a track would be left empty, or be too long.
fn apply(original: Game, change: Change) -> Game? {
  claim if result is some(changed) { is_made_by(change, original, changed) }
  claim if result is some(changed) { identical(changed.owned, original.owned) }
  claim if is_one_piece(change, original) and is_within_means(change, original) {
    result is not none
  }

  var tracks = original.tracks, faces = original.faces
  match change {
    :remove(track) => tracks[track].size = try Amount.of(tracks[track].size - 1)
    :add(track) => tracks[track].size = try Amount.of(tracks[track].size + 1)
    :move(from, to) => {
      tracks[from].size = try Amount.of(tracks[from].size - 1)
      tracks[to].size = try Amount.of(tracks[to].size + 1)
    }
    :redraw(face, like) => faces[face] = original.faces[like]
  }

  Game { tracks, faces, owned: original.owned }
}

fn Change.describe(self, original: Game) -> Text {
  tracks = original.tracks
  match self {
    :remove(at) => "take a {tracks[at].kind.piece} from {resized(tracks[at], -1)}"
    :add(at) => "add a {tracks[at].kind.piece} to {resized(tracks[at], 1)}"
    :move(from, to) => "move one from {resized(tracks[from], -1)} to {resized(tracks[to], 1)}"
    :redraw(face, like) => "redraw face {face + 1} as '{original.faces[like].text}'"
  }
}

fn resized(track: Track, by: Int) -> Text { "{track.name} ({track.size} to {track.size + by})" }
