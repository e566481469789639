// The limits that the teachers can put on changes.
import ./bounds { Bounds }
import ./changes { Change }
import ./fraction { Fraction }

// The tracks that keep their sizes, by position, and whether the die keeps its faces.
pub data Keep { tracks: List<Size> = [], die: Bool = false }

pub fn Keep.allows(self, change: Change) -> Bool {
  match change {
    :remove(track) | :add(track) => not @tracks.has(track)
    :move(from, to) => not @tracks.has(from) and not @tracks.has(to)
    :redraw(_, _) => not @die
  }
}

// What a changed game's average length is held to. standing is that of the game as it stands.
pub data Cap { longest: Fraction, standing: Bounds }

// Returns none if the bounds are too wide to tell.
pub fn Cap.allows(self, length: Bounds) -> Bool? {
  fits = length.is_at_most(@longest)
  if fits == true or length.is_below(@standing) { return true }
  if fits == false and @standing.high.compare(length.low) <= 0 { false } else { none }
}
