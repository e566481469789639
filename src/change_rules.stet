// What a change may be, and what it does. changes.stet is proved against these, and never runs
// them.
part of changes

// The teachers may make a change just if it keeps to these three rules.
spec fn may_be_made(change: Change, game: Game, sets: Sets) -> Bool {
  is_one_change(change, game, sets)
    and is_within_means(change, game)
    and storm_stays_on_die(game.faces, faces_after(change, game.faces))
}

pub spec fn is_one_change(change: Change, game: Game, sets: Sets) -> Bool {
  match change {
    :remove(group) | :add(group) => is_group(group, game, sets)
    :move(from, to) => can_move(game, sets, from, to)
    :redraw(face, like) => face != like
      and is_first_of_its_kind(game.faces, face)
      and is_first_of_its_kind(game.faces, like)
  }
}

spec fn is_group(group: [Size], game: Game, sets: Sets) -> Bool {
  group.first() is some(first) and first < game.tracks.size and group == sets.group(game, first)
}

spec fn can_move(game: Game, sets: Sets, from: Int, to: Int) -> Bool {
  from != to
    and game.tracks.get(from) is some(source)
    and game.tracks.get(to) is some(target)
    and source.objects is not none
    and source.objects == target.objects
    and not sets.is_in_one(game, from)
    and not sets.is_in_one(game, to)
}

spec fn is_first_of_its_kind(faces: [Face], at: Int) -> Bool {
  0 <= at < faces.size and every earlier in 0..at { not is_alike(faces[earlier], faces[at]) }
}

spec fn is_alike(a: Face, b: Face) -> Bool {
  a.decisions.size == b.decisions.size and every at, decision in a.decisions {
    is_permutation(decision.choices, b.decisions[at].choices)
  }
}

// The change leaves no track empty or too long, and there are enough objects for it.
spec fn is_within_means(change: Change, game: Game) -> Bool {
  every at, track in game.tracks {
    1 <= track.size + growth(change, at) <= max_amount
      and if track.objects is some(objects) {
        needed_after(change, game.tracks, objects) <= (game.owned.get(objects) else 0)
      }
  }
}

spec fn needed_after(change: Change, tracks: [Track], objects: Str) -> Int {
  range_list(0, tracks.size).sum(at => {
    if tracks.get(at) is some(track) and track.objects == objects {
      track.size + growth(change, at)
    } else {
      0
    }
  })
}

// A die that had an advance still has one.
pub spec fn storm_stays_on_die(before: [Face], after: [Face]) -> Bool {
  not has_advance(before) or has_advance(after)
}

spec fn faces_after(change: Change, faces: [Face]) -> [Face] {
  if change is :redraw(face, like) and face < faces.size and like < faces.size {
    faces.with_item_at(face, faces[like])
  } else {
    faces
  }
}

spec fn has_advance(faces: [Face]) -> Bool {
  any face in faces {
    any decision in face.decisions {
      any choice in decision.choices {
        any action in choice.actions { action.verb is :advance }
      }
    }
  }
}

pub spec fn can_be_set_up(tracks: [Track], owned: Map<Text, Int>) -> Bool {
  every track in tracks {
    if track.objects is some(objects) {
      tracks.sum(other => if other.objects == objects { other.size } else { 0 })
        <= (owned.get(objects) else 0)
    }
  }
}

spec fn resizes_sets_evenly(change: Change, game: Game, sets: Sets) -> Bool {
  every a in 0..game.tracks.size {
    every b in 0..game.tracks.size {
      not sets.joins(a, b) or growth(change, a) == growth(change, b)
    }
  }
}

pub spec fn is_made_by(change: Change, before: Game, after: Game) -> Bool {
  after.tracks.size == before.tracks.size
    and (every at, track in after.tracks {
      track == Track { ..before.tracks[at], size: track.size }
        and track.size == before.tracks[at].size + growth(change, at)
    })
    and after.faces.size == before.faces.size
    and every at, face in after.faces {
      before.faces.get(if change is :redraw(redrawn, like) and at == redrawn { like } else { at })
        == face
    }
}

spec fn growth(change: Change, at: Int) -> Int {
  match change {
    :remove(group) => -Int(group.any(track => track == at))
    :add(group) => Int(group.any(track => track == at))
    :move(from, to) => Int(at == to) - Int(at == from)
    :redraw(_, _) => 0
  }
}
