// The one-piece changes that the teachers could make with what they have.
import ./game { Amount, Choice, Face, Game, Track }

// Each number is the position of a track, or in redraw of a face.
pub type Change =
  | remove(Size)
  | add(Size)
  | move(from: Size, to: Size)
  | redraw(face: Size, like: Size)

// game is what the change makes of the original.
pub data Candidate { change: Change, game: Game }

pub fn candidates(original: Game) -> List<Candidate> {
  // The game that's counted has the sizes that the change says.
  claim every candidate in result {
    is_made_by(candidate.change, original.tracks, candidate.game.tracks)
  }

  // No suggestion needs more of anything than the teachers have.
  claim every candidate in result { can_be_set_up(candidate.game.tracks, original.owned) }

  var found = List<Candidate>()
  for change in all_changes(original) {
    changed = apply(original, change) else continue
    if has_enough(changed.tracks, original.owned) {
      found.push(Candidate { change, game: changed })
    }
  }

  found
}

spec fn can_be_set_up(tracks: [Track], owned: Map<Text, Int>) -> Bool {
  every track in tracks {
    if track.objects is some(objects) {
      tracks.sum(other => if other.objects == objects { other.size } else { 0 })
        <= (owned.get(objects) else 0)
    }
  }
}

spec fn is_made_by(change: Change, before: [Track], after: [Track]) -> Bool {
  after.size == before.size and every at in 0..before.size {
    after[at].objects == before[at].objects
      and after[at].size == before[at].size + growth(change, at)
  }
}

spec fn growth(change: Change, at: Int) -> Int {
  match change {
    :remove(track) => -Int(at == track)
    :add(track) => Int(at == track)
    :move(from, to) => Int(at == to) - Int(at == from)
    :redraw(_, _) => 0
  }
}

fn has_enough(tracks: [Track], owned: Map<Text, Int>) -> Bool {
  claim result == can_be_set_up(tracks, owned)

  tracks.all(track => {
    objects = track.objects else return true
    owned.get(objects) is some(count) and game.needed(tracks, objects) <= count
  })
}

// Those that need no more objects come first, so that they win a tie.
fn all_changes(original: Game) -> List<Change> {
  tracks = original.tracks
  var changes = List.filled_by(tracks.size, track => Change.remove(track))
  for from, source in tracks {
    for to, target in tracks {
      if from != to and source.objects is not none and source.objects == target.objects {
        changes.push(:move(from, to))
      }
    }
  }

  different = different_faces(original)
  for face in different {
    for like in different {
      if face != like { changes.push(:redraw(face, like)) }
    }
  }

  changes + List.filled_by(tracks.size, track => Change.add(track))
}

// Faces that do the same thing would give the same changes, so only the first of them is returned.
fn different_faces(original: Game) -> List<Size> {
  var different = List<Size>()
  for index, face in original.faces {
    if not original.faces[..index].any(earlier => does_the_same(earlier, face)) {
      different.push(index)
    }
  }

  different
}

// The order of a decision's choices makes no difference to any child.
fn does_the_same(a: Face, b: Face) -> Bool {
  a.decisions.size == b.decisions.size and every at, decision in a.decisions {
    has_same_choices(decision.choices, b.decisions[at].choices)
  }
}

fn has_same_choices(a: [Choice], b: [Choice]) -> Bool {
  a.size == b.size and a.all(choice => {
    a.count(other => other == choice) == b.count(other => other == choice)
  })
}

// Returns none if a track would be left empty, or be too long.
fn apply(original: Game, change: Change) -> Game? {
  claim if result is some(changed) { is_made_by(change, original.tracks, changed.tracks) }

  var tracks = original.tracks, faces = original.faces
  match change {
    :remove(track) => tracks[track].size = try Amount.of(tracks[track].size - 1)
    :add(track) => tracks[track].size = try Amount.of(tracks[track].size + 1)
    :move(from, to) => {
      tracks[from].size = try Amount.of(tracks[from].size - 1)
      tracks[to].size = try Amount.of(tracks[to].size + 1)
    }
    :redraw(face, like) => faces[face] = original.faces[like]
  }

  Game { tracks, faces, owned: original.owned }
}

pub fn Change.describe(self, original: Game) -> Text {
  tracks = original.tracks
  match self {
    :remove(at) => "take a {tracks[at].kind.piece} from {resized(tracks[at], -1)}"
    :add(at) => "add a {tracks[at].kind.piece} to {resized(tracks[at], 1)}"
    :move(from, to) => "move one from {resized(tracks[from], -1)} to {resized(tracks[to], 1)}"
    :redraw(face, like) => "redraw face {face + 1} as '{original.faces[like].text}'"
  }
}

fn resized(track: Track, by: Int) -> Text { "{track.name} ({track.size} to {track.size + by})" }
