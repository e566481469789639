// The limits that the teachers can put on changes.
import ./bounds { Bounds }
import ./changes { Change, is_made_by, is_one_change }
import ./fraction { Fraction }
import ./game { Game }
import ./ratio { Ratio }
import ./sets { Sets }

// The tracks that keep their sizes, by position, and whether the die keeps its faces.
pub data Keep { tracks: List<Size> = [], die: Bool = false }

pub spec fn Keep.is_kept(self, before: Game, after: Game) -> Bool {
  (every at in @tracks { after.tracks.get(at) == before.tracks.get(at) })
    and (not @die or after.faces == before.faces)
}

pub fn Keep.allows(self, change: Change) -> Bool {
  // A change is ruled out just when it would alter something that's kept.
  claim every before: Game, after: Game, sets: Sets {
    if is_one_change(change, before, sets) and is_made_by(change, before, after) {
      result == @is_kept(before, after)
    }
  }

  match change {
    :remove(group) | :add(group) => not group.any(track => @tracks.has(track))
    :move(from, to) => not @tracks.has(from) and not @tracks.has(to)
    :redraw(_, _) => not @die
  }
}

// What a changed game's average length is held to. standing is that of the game as it stands.
pub data Cap { longest: Fraction, standing: Bounds }

// The changed game isn't too long, or is strictly shorter than the game as it stands.
pub spec fn is_allowed(changed: Ratio, standing: Ratio, longest: Ratio) -> Bool {
  changed.is_at_most(longest) or changed.is_below(standing)
}

// Returns none if the bounds are too wide to tell.
pub fn Cap.allows(self, length: Bounds) -> Bool? {
  claim if result is some(answer) {
    every changed: Ratio, standing: Ratio {
      if length.holds(changed) and @standing.holds(standing) {
        answer == is_allowed(changed, standing, @longest.value())
      }
    }
  }

  claim if length.is_exact() and @standing.is_exact() { result is not none }

  proof ratio.always_in_order()
  fits = length.is_at_most(@longest)
  if fits == true or length.is_below(@standing) { return true }
  if fits == false and @standing.high.compare(length.low) <= 0 { false } else { none }
}
